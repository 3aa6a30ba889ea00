import test_tabs { BrowserTab, css, role }
import server/scenarios { becomes_true, wait }
import ./helpers/crew { hire, logging, starting }
import ./helpers/films { add_film, add_fox_and_shot }
import ./helpers/readings { breaks }
import ./main { play }

test "the schedule shows each repair in its break, and flags the long shot"
    with scenarios, test_tabs {
  play(() => {
    crew = hire()
    tab = crew.ann.open_tab("/")
    expect tab.is_visible("No shots to come")
    _ = add_film(crew)
    tab.reload()
    expect tab.texts(css(".slate")) == ["010", "020", "030", "040"]
    expect tab.texts(css(".cast")) == ["Fox", "Owl", "Fox and Owl", "Fox"]
    expect tab.texts(css(".frames")) == ["300 frames", "150 frames", "250 frames", "200 frames"]
    expect breaks(tab)
      == ["Repair before 020", "Owl: Wing", "Repair before 030", "Fox: Tail", "Owl: Wing"]
    expect tab.texts(css(".flag"))
      == ["Too long. Owl: Wing can stand only 200 frames, even when fresh."]
    expect tab.texts(css(".stats dd")) == ["4", "900", "3", "1"]
  })
}

test "a shot that runs short moves a repair, on a screen that's already open"
    with scenarios, test_tabs {
  play(() => {
    crew = hire()
    film = add_film(crew)
    tab = crew.workshop.open_tab("/")
    _ = crew.ann.send(logging(film.shots[0], [film.fox], 150))
    expect becomes_true(15s, () => tab.texts(css(".slate")) == ["020", "030", "040"])
    expect breaks(tab)[2..] == ["Repair before 030", "Owl: Wing", "Repair before 040", "Fox: Tail"]
  })
}

test "a shot that was started without its repair is at risk, and gets no call"
    with scenarios, test_tabs {
  play(() => {
    crew = hire()
    film = add_film(crew)
    crew.ann.send(starting(film.shots[1], [film.owl], at_risk: ["Owl: Wing"]))
    tab = crew.workshop.open_tab("/")
    expect tab.texts(css(".on-set .slate")) == ["020"] and breaks(tab)[0] == "Repair before 030"
    expect tab.texts(css(".on-set .flag"))
      == ["At risk. Owl: Wing will go 10 frames over its allowance."]
  })
}

test "a producer adds a shot, and is told if its number is taken" with scenarios, test_tabs {
  play(() => {
    crew = hire()
    _ = add_fox_and_shot(crew)
    tab = crew.begin_new_shot("010", 401)
    tab.type("Puppets in the shot", "fo")
    tab.click(role(:option, "Fox"))
    tab.press_in("Shot number", "enter")
    expect tab.is_visible("There's already a shot 010.")
    tab.type("Shot number", "020")
    tab.click("Add shot")
    expect breaks(tab) == ["Repair before 020", "Fox: Tail"]
  })
}

test "a producer moves a shot, which shows at once, and the repairs follow"
    with scenarios, test_tabs {
  play(() => {
    crew = hire()
    _ = add_film(crew)
    tab = crew.producer.open_tab("/")
    tab.set_network(:late_request(3s))
    tab.press_in("Move shot 030", "space")
    for key in ["up", "up", "space"] { tab.press(key) }
    expect tab.texts(css(".slate")) == ["030", "010", "020", "040"]
    wait(15s)
    expect breaks(tab) == [
      "Repair before 030", "Owl: Wing", "Repair before 010", "Fox: Tail", "Repair before 020",
      "Owl: Wing",
    ]
  })
}
