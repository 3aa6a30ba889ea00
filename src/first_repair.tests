// Follows "A first repair" in README.md, with a paragraph for each of its steps.
import test_tabs { css, role }
import server/scenarios
import ./helpers/accounts { signed_in }
import ./helpers/readings { breaks }
import ./main { play }

test "an admin gets from an empty studio to a recorded repair, as README.md shows"
    with scenarios, test_tabs {
  play(() => {
    tab = signed_in("admin").open_tab("/")
    tab.click("Puppets")
    tab.click("New puppet")
    tab.type("Name", "Fox")
    tab.click("Add puppet")

    tab.type("New part", "Tail")
    tab.type("Frames it can stand", "600")
    tab.click("Add part")

    tab.click("Schedule")
    for (code, frames) in [("010", "400"), ("020", "300")] {
      tab.click("New shot")
      tab.type("Shot number", code)
      tab.type("Planned frames", frames)
      tab.type("Puppets in the shot", "Fox")
      tab.click(role(:option, "Fox"))
      tab.click("Add shot")
    }

    expect breaks(tab) == ["Repair before 020", "Fox: Tail"]
    tab.click("Repairs")
    expect tab.texts(css(".part-name, .status")) == ["Fox: Tail", "After 010"]

    tab.click("Schedule")
    tab.click(css(".slate", text: "010"))
    tab.type("Actual frames", "420")
    tab.click("Log frames")

    tab.click("Repairs")
    expect tab.texts(css(".number, .status, li button")) == ["420 / 600", "Free now", "Record"]
    tab.click("Record a repair of Fox: Tail")
    expect tab.texts(css("option")) == ["After shot 010, so it's fresh"]
    tab.click("Record repair")

    expect tab.is_visible("No repairs are called")
    tab.click("Puppets")
    expect tab.texts(css(".wear-meter .number")) == ["0 / 600"]
  })
}
