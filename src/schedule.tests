import test_tabs { BrowserTab, css }
import server/scenarios { becomes_true }
import ./crew { hire, logging, starting }
import ./main { play }

// Each break that has repairs, followed by its parts.
pub fn breaks(tab: BrowserTab) -> List<Text> {
  tab.texts(css(".repair-break strong, .repair-break a"))
}

test "the schedule shows each repair in its break, and flags the long shot"
    with scenarios, test_tabs {
  play(() => {
    crew = hire()
    tab = crew.ann.open_tab("/")
    expect tab.is_visible("No shots to come")
    _ = crew.add_film()
    tab.reload()
    expect tab.texts(css(".slate")) == ["010", "020", "030", "040"]
    expect tab.texts(css(".cast")) == ["Fox", "Owl", "Fox and Owl", "Fox"]
    expect tab.texts(css(".frames")) == ["300 frames", "150 frames", "250 frames", "200 frames"]
    expect breaks(tab)
      == ["Repair before 020", "Owl: Wing", "Repair before 030", "Fox: Tail", "Owl: Wing"]
    expect tab.texts(css(".flag"))
      == ["Too long. Owl: Wing stands only 200 frames, even when fresh."]
    expect tab.texts(css(".stats dd")) == ["4", "900", "3", "1"]
  })
}

test "a shot that runs short moves a repair, on a screen that's already open"
    with scenarios, test_tabs {
  play(() => {
    crew = hire()
    film = crew.add_film()
    tab = crew.workshop.open_tab("/")
    _ = crew.ann.send(logging(film.shots[0], [film.fox], 150))
    expect becomes_true(15s, () => tab.texts(css(".slate")) == ["020", "030", "040"])
    expect breaks(tab)[2..] == ["Repair before 030", "Owl: Wing", "Repair before 040", "Fox: Tail"]
  })
}

test "a shot that was started without its repair is at risk, and gets no call"
    with scenarios, test_tabs {
  play(() => {
    crew = hire()
    crew.ann.send(starting(crew.add_film().shots[1], at_risk: ["Owl: Wing"]))
    tab = crew.workshop.open_tab("/")
    expect tab.texts(css(".on-set .slate")) == ["020"] and breaks(tab)[0] == "Repair before 030"
    expect tab.texts(css(".on-set .flag"))
      == ["At risk. Owl: Wing will go 10 frames over its allowance."]
  })
}
