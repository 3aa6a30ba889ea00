import test_tabs
import server/scenarios
import ./account { signed_in }
import ./main { play }

test "a new studio has no puppets" with scenarios, test_tabs {
  play(() => {
    expect signed_in("admin").open_tab("/").is_visible("No puppets yet")
  })
}
