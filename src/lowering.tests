// Logging a whole count that's lower than the animator's own.
import test_tabs { BrowserTab, css }
import server/scenarios
import ./adding_frames { counts_of, film_first_shot }
import ./correcting { tally_of }
import ./main { play }

// Returns the question that's asked, if there is one.
fn log_on(tab: BrowserTab, frames: Int) -> List<Text> {
  tab.type("Actual frames", "{frames}")
  tab.click("Log frames")
  tab.texts(css("dialog.confirm p"))
}

fn question(own: Int, frames: Int) -> Text {
  "Your count of this shot is {own}, and {frames} would replace it. Extra frames go under “Add frames”."
}

test "a lower whole count is asked about, and only saved if that's accepted"
    with scenarios, test_tabs {
  play(() => {
    (crew, film) = film_first_shot()
    id = film.shots[0]
    tab = crew.ann.open_tab("/shots/{id}")
    expect log_on(tab, 24) == [question(200, 24)]
    tab.click("Cancel")
    expect tab.is_visible("200 frames counted") and tab.value("Actual frames") == "24"
    expect counts_of(crew, id) == ["ann 200"] and crew.wear(film.fox) == [200, 400]

    expect log_on(tab, 199) == [question(200, 199)]
    tab.click("Lower my count")
    expect tab.is_visible("Logged 199 frames.") and tab.value("Actual frames") == ""
    expect counts_of(crew, id) == ["ann 199"] and crew.wear(film.fox) == [199, 399]
  })
}

test "a count isn't asked about if it's the same, higher, or only below someone else's"
    with scenarios, test_tabs {
  play(() => {
    (crew, film) = film_first_shot()
    id = film.shots[0]
    (ann, bo) = (crew.ann.open_tab("/shots/{id}"), crew.bo.open_tab("/shots/{id}"))
    for frames in [200, 210] {
      expect log_on(ann, frames).is_empty() and ann.is_visible("Logged {frames} frames.")
    }

    expect log_on(bo, 24).is_empty() and counts_of(crew, id) == ["ann 210", "bo 24"]
    expect tally_of(crew, id).frames == 210 and tally_of(crew, id).is_disputed
    expect log_on(bo, 20) == [question(24, 20)]
  })
}
