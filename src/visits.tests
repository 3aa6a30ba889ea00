import calls { Edit }
import test_tabs { BrowserTab, css }
import server/scenarios { becomes_true, wait }
import ./call_sheet
import ./helpers/accounts { signed_in }
import ./helpers/crew { Crew, hire, logging, starting }
import ./helpers/films { add_fox_film, add_owls_long_shots, film_first_shot }
import ./helpers/readings { breaks, called, planned }
import ./main { play }
import ./rows { ShotPlan }
import ./schedule
import ./shots

// The visits and repairs that the calls would take.
fn by_calls(crew: Crew) -> (Int, Int) {
  shown = crew.ann.send(Server.visits.sheet())
  (shown.called_visits, shown.called_repairs)
}

test "the fox has two visits where its calls take three" with scenarios {
  play(() => {
    crew = hire()
    _ = add_fox_film(crew)
    expect planned(crew) == [
      "Fox before 020, after 010: Tail 500 due, Neck 400 early",
      "Fox before 050, after 040: Tail 600 due, Neck 600 early",
    ]
    expect by_calls(crew) == (3, 3)
    expect called(crew) == ["Tail before 020", "Neck before 040", "Tail before 050"]
  })
}

test "a margin moves the visits, and not the calls" with scenarios {
  play(() => {
    crew = hire()
    _ = add_fox_film(crew)
    sheet = crew.ann.send(Server.call_sheet.current())
    crew.set_margin(10)
    expect planned(crew) == [
      "Fox before 020, after 010: Tail 520 due",
      "Fox before 040, after 030: Tail 440 due, Neck 860 due",
      "Fox before 060, after 050: Tail 440 due",
    ]
    expect crew.ann.send(Server.call_sheet.current()) == sheet and by_calls(crew) == (3, 3)
  })
}

test "a shot on set comes first, with the margin and with no visit before it" with scenarios {
  play(() => {
    crew = hire()
    film = add_fox_film(crew)
    crew.ann.send(starting(film.shots[1], [film.fox]))
    expect planned(crew) == [
      "Fox before 010, after 020: Tail 500 due, Neck 400 early",
      "Fox before 050, after 040: Tail 600 due, Neck 600 early",
    ]
    crew.set_margin(10)
    expect planned(crew)[0] == "Fox before 010, after 020: Tail 520 due"
  })
}

test "two puppets are planned apart, and share a break in the order of their names" with scenarios {
  play(() => {
    crew = hire()
    owl = crew.add_puppet("Owl")
    crew.add_part(owl, "Wing", 300)
    film = add_fox_film(crew)
    for id in film.shots[..2] {
      was = crew.producer.send(Server.schedule.sheet(id)).shot.plan
      change = Edit.of(was, ShotPlan { ..was, cast: [owl, film.fox] })
      _ = crew.producer.send(Server.shots.update(id, change))
    }

    expect planned(crew) == [
      "Fox before 020, after 010: Tail 500 due, Neck 400 early",
      "Owl before 020, after 010: Wing 200 due",
      "Fox before 050, after 040: Tail 600 due, Neck 600 early",
    ]
    expect by_calls(crew) == (4, 4)
  })
}

test "a shot that's tight or too long has a visit on either side" with scenarios {
  play(() => {
    crew = hire()
    _ = add_owls_long_shots(crew)
    (margin, wear) = each((Margin(10), [500, 501, 552]), (Margin(0), [454, 455, 501]))
    crew.set_margin(margin)
    expect planned(crew) == [
      "Owl before 120, after 110: Wing {wear[0]} due",
      "Owl before 130, after 120: Wing {wear[1]} due",
      "Owl before 140, after 130: Wing {wear[2]} due",
    ]
  })
}

fn cards(tab: BrowserTab) -> List<Text> {
  tab.texts(css(".visit :is(h2, .slate, .status, .part-name, .badge, .number)"))
}

test "the sheet shows each visit beside the calls' totals, and follows the log"
    with scenarios, test_tabs {
  play(() => {
    crew = hire()
    tab = crew.ann.open_tab("/visits")
    expect tab.is_visible("No visits are planned") and not tab.is_visible("Set the margin")
    film = add_fox_film(crew)
    tab.reload()
    expect tab.texts(css(".stats dd"))
      == ["2", "The calls take 3", "4", "The calls take 3", "0%", "The calls have none"]
    expect cards(tab) == [
      "Fox, before", "020", "After 010", "Tail", "Due", "500 / 600", "Neck", "Early", "400 / 900",
      "Fox, before", "050", "After 040", "Tail", "Due", "600 / 600", "Neck", "Early", "600 / 900",
    ]

    _ = crew.bo.send(logging(film.shots[0], [film.fox], 200))
    expect becomes_true(15s, () => tab.texts(css(".status")) == ["Free now", "After 040"])
  })
}

test "a producer sets the margin on the sheet, and is told of one that won't do"
    with scenarios, test_tabs {
  play(() => {
    crew = hire()
    _ = add_fox_film(crew)
    tab = crew.producer.open_tab("/visits")
    tab.click("Set the margin")
    for (typed, wanted) in [
      ("101", "percentage from 0 to 100"),
      ("-1", "percentage from 0 to 100"),
      ("2.5", "number"),
    ] {
      tab.type("Margin in percent", typed)
      tab.click("Save")
      expect tab.texts(css(".field-error")) == ["Enter a whole {wanted}."]
    }

    tab.type("Margin in percent", "10")
    tab.click("Save")
    expect tab.texts(css(".slate")) == ["020", "040", "060"] and not tab.is_visible("Save")
    expect crew.workshop.open_tab("/visits").is_visible("10%")
  })
}

test "the schedule shows visits in place of calls, and they move as a producer reorders"
    with scenarios, test_tabs {
  play(() => {
    crew = hire()
    film = add_fox_film(crew)
    crew.add_shot("080", [film.fox], 100)
    tab = crew.producer.open_tab("/")
    with_calls = breaks(tab)
    tab.click("Show visits")
    expect breaks(tab) == [
      "Visit before 020", "Fox: Tail", "Fox: Neck (early)", "Visit before 050", "Fox: Tail",
      "Fox: Neck (early)", "Visit before 080", "Fox: Tail",
    ]
    expect tab.texts(css(".stats dd")) == ["8", "1,500", "3", "0"]
    tab.click("Show calls")
    expect breaks(tab) == with_calls

    tab.click("Show visits")
    tab.reload()
    tab.press_in("Move shot 080", "space")
    for _ in 0..7 { tab.press("up") }
    tab.press("space")
    wait(15s)
    expect breaks(tab) == [
      "Visit before 020", "Fox: Tail", "Fox: Neck (early)", "Visit before 050", "Fox: Tail",
      "Fox: Neck (early)",
    ]
  })
}

test "a puppet's screen shows its next visit, if it has one" with scenarios, test_tabs {
  play(() => {
    crew = hire()
    tab = crew.ann.open_tab("/puppets/{add_fox_film(crew).fox}")
    expect cards(tab) == [
      "Next visit, before", "020", "After 010", "Tail", "Due", "500 / 600", "Neck", "Early",
      "400 / 900",
    ]

    owl = crew.add_puppet("Owl")
    crew.add_part(owl, "Wing", 300, worn: 300)
    tab.visit("/puppets/{owl}")
    expect cards(tab).is_empty() and tab.is_visible("No visit is planned.")
  })
}

test "a puppet's next visit gives the margin, which its parts' cards don't allow for"
    with scenarios, test_tabs {
  play(() => {
    (crew, film) = film_first_shot()
    tab = crew.ann.open_tab("/puppets/{film.fox}")
    expect cards(tab)[1] == "040" and tab.texts(css(".visit > p")).is_empty()

    crew.set_margin(10)
    wait(15s)
    expect cards(tab) == [
      "Next visit, before", "030", "After 020", "Tail", "Due", "420 / 600", "Neck", "Early",
      "620 / 900",
    ]
    expect tab.texts(css(".next-repair")) == ["Repair before 040", "Repair before 040"]
    expect tab.texts(css(".visit > p"))
      == ["This visit allows 10% for overruns. The parts' cards below don't allow for it."]
  })
}

test "the sheet prints with its visits and its margin, and with no buttons"
    with scenarios, test_tabs {
  play(() => {
    crew = hire()
    film = add_fox_film(crew)
    _ = crew.ann.send(logging(film.shots[0], [film.fox], 200))
    tab = signed_in("admin").open_tab("/visits")
    (on_screen, buttons) = (cards(tab), css("main button"))
    expect tab.texts(buttons) == ["Record a visit", "Set the margin", "Print", "Record"]
    tab.set_printing(true)
    expect tab.texts(buttons).is_empty() and cards(tab) == on_screen and tab.is_visible("0%")
  })
}
