import calls { Seen }
import tasks
import test_tabs { BrowserTab, css, role }
import server/scenarios { becomes_true, kill, start, wait }
import ./helpers/accounts { invited }
import ./helpers/crew { Crew, hire, logging, starting, visiting }
import ./helpers/films { FoxFilm, film_until_first_visit }
import ./helpers/readings { planned }
import ./main { play }
import ./parts

fn repaired(crew: Crew, film: FoxFilm) -> List<Text> {
  crew.ann.send(Server.repairs.of_puppet(film.fox)).map(it => it.part)
}

test "a visit gives each part an ordinary repair, which can be taken back alone" with scenarios {
  play(() => {
    (crew, film) = film_until_first_visit()
    later = "Fox before 050, after 040: Tail 600 due, Neck 600 early"
    expect planned(crew) == ["Fox before 020, free now: Tail 500 due, Neck 400 early", later]
    crew.workshop.send(visiting(film.fox, [film.tail, film.neck], 1, note: "New wire"))
    expect crew.wear(film.fox) == [0, 0, 200] and planned(crew) == [later]
    history = crew.ann.send(Server.repairs.of_puppet(film.fox))
    expect history.map(it => "{it.part} after {it.after_shot else ""}, {it.mender}: {it.note}")
      == ["Tail after 010, wen: New wire", "Neck after 010, wen: New wire"]

    crew.workshop.send(Server.repairs.take_back(Seen.of(history[1])))
    expect crew.wear(film.fox) == [0, 400, 200]
    expect planned(crew) == [
      "Fox before 040, after 030: Tail 400 early, Neck 800 due",
      "Fox before 070, after 060: Tail 600 due",
    ]
  })
}

test "a visit that's recorded late leaves the wear of the shots since" with scenarios {
  play(() => {
    (crew, film) = film_until_first_visit()
    _ = crew.ann.send(logging(film.shots[1], [film.fox], 210))
    breaks = crew.workshop.send(Server.visit_repairs.choices(film.fox)).breaks
    expect breaks.map(it => it.after_shot else "none") == ["020", "010", "none"]
    crew.workshop.send(visiting(film.fox, [film.tail, film.neck], breaks[1].number))
    expect crew.wear(film.fox) == [210, 210, 410]
    expect planned(crew) == [
      "Fox before 040, after 030: Tail 410 due, Neck 410 early",
      "Fox before 070, after 060: Tail 600 due",
    ]
  })
}

test "only the workshop records a visit, of at least one part, and each part once" with scenarios {
  play(() => {
    (crew, film) = film_until_first_visit()
    for person in [copy crew.producer, copy crew.ann] {
      expect person.send(visiting(film.fox, [film.tail], 1)) fails e and e.kind is :forbidden
    }

    expect crew.workshop.send(visiting(film.fox, [], 1)) fails e
      and e.message.starts_with("Nothing is ticked.")
    expect crew.workshop.send(visiting(film.fox, [film.tail, film.tail], 1)) fails e
      and e.message == "A part can only be in a visit once."
    expect crew.workshop.send(visiting(film.fox, [film.tail], 2)) fails e
      and e.message.contains("a break that has already come")
    expect repaired(crew, film).is_empty()
  })
}

test "a visit that's refused names each part that's in the way, and saves none" with scenarios {
  play(() => {
    (crew, film) = film_until_first_visit()
    wing = crew.add_part(crew.add_puppet("Owl"), "Wing", 300, worn: 10)
    expect crew.workshop.send(visiting(film.fox, [film.tail, wing], 0)) fails e
      and e.message == "Nothing was saved. Wing is another puppet's part."

    crew.workshop.send(Server.repairs.record(film.neck, 1, ""))
    expect crew.workshop.send(visiting(film.fox, [film.tail, film.neck, film.spine], 0)) fails e
      and e.message
        == "Nothing was saved. Neck already has a repair in that break or a later one. Spine had no wear before its first shot."
    expect repaired(crew, film) == ["Neck"]
  })
}

test "two people record visits that share a part, and only one visit is saved" with scenarios {
  play(() => {
    (crew, film) = film_until_first_visit()
    menders = [copy crew.workshop, invited("wyn", :workshop).0]
    recordings = [
      visiting(film.fox, [film.tail, film.neck], 1),
      visiting(film.fox, [film.spine, film.neck], 1),
    ]
    simulate(only: [], () => {
      replies = tasks.map_index(2, i => menders[i].post_call(recordings[i]))
      winner = replies.find_where(reply => reply.status() == 200) else panic("neither was saved")
      expect replies[1 - winner].contains("Neck already has a repair")
      expect crew.wear(film.fox) == if winner == 0 { [0, 0, 200] } else { [500, 0, 0] }
    })
  })
}

test "after a crash or a failed disk, a visit is saved whole or not at all, and never twice"
    with scenarios {
  play(() => {
    (crew, film) = film_until_first_visit()
    recording = visiting(film.fox, [film.tail, film.neck], 1)
    _ = simulate(() => crew.workshop.post_call(recording))
    kill()
    start([])
    saved = repaired(crew, film)
    expect saved.is_empty() or saved == ["Tail", "Neck"]
    again = crew.workshop.post_call(visiting(film.fox, [film.tail, film.neck], 1))
    expect (again.status() == 200) == saved.is_empty()
    expect repaired(crew, film) == ["Tail", "Neck"]
  })
}

fn ticks(tab: BrowserTab) -> List<Text> {
  tab.texts(css(".used-part label"))
    .map(name => if tab.is_checked(name) { "{name} ✓" } else { name })
}

test "the workshop records a free visit from the sheet, and a lost reply doesn't save it twice"
    with scenarios, test_tabs {
  play(() => {
    (crew, film) = film_until_first_visit()
    for person in [copy crew.producer, copy crew.ann] {
      for address in ["/visits", "/puppets/{film.fox}"] {
        expect not person.open_tab(address).screen().contains("Record")
      }
    }

    tab = crew.workshop.open_tab("/visits")
    tab.click("Record the visit of Fox")
    expect ticks(tab) == ["Tail ✓", "Neck ✓", "Spine"]
    expect tab.texts(css(".used-part .number")) == ["500 / 600", "400 / 900", "200 / 2,000"]
    expect tab.texts(css("option"))
      == ["After shot 010, so they're fresh", "Before its first shot, with 200 frames since"]
    tab.type("What was done", "New wire")
    tab.set_network(:lost_reply(1))
    tab.click("Record visit")
    expect becomes_true(30s, () => tab.is_visible("The visit is recorded."))
    expect tab.texts(css(".slate")) == ["050"] and crew.wear(film.fox) == [0, 0, 200]
    expect crew.ann.send(Server.repairs.of_puppet(film.fox)).map(it => it.note)
      == ["New wire", "New wire"]
  })
}

test "a visit's form names a part that someone else has repaired, and is saved without it"
    with scenarios, test_tabs {
  play(() => {
    (crew, film) = film_until_first_visit()
    tab = crew.workshop.open_tab("/puppets/{film.fox}")
    tab.click("Record a visit")
    invited("wyn", :workshop).0.send(Server.repairs.record(film.neck, 1, ""))
    wait(5s)
    tab.click("Record visit")
    expect tab.texts(css(".form-error"))
      == ["Nothing was saved. Neck already has a repair in that break or a later one."]
    expect crew.wear(film.fox) == [500, 0, 200]

    for name in ["Neck", "Tail"] { tab.click(role(:checkbox, name)) }
    tab.click("Record visit")
    expect tab.is_visible("Nothing is ticked. Tick each part that was repaired.")
    tab.click(role(:checkbox, "Tail"))
    tab.click("Record visit")
    expect repaired(crew, film) == ["Tail", "Neck"] and not tab.is_visible("Record visit")
  })
}

test "an open form names a part that's removed, and doesn't clear a shot that's logged"
    with scenarios, test_tabs {
  play(() => {
    (crew, film) = film_until_first_visit()
    crew.ann.send(starting(film.shots[1], [film.fox], at_risk: ["Fox: Tail"]))
    tab = crew.workshop.open_tab("/puppets/{film.fox}")
    tab.click("Record a visit")
    expect tab.screen().contains("all of shot 020 will count against the fresh parts")
    _ = crew.ann.send(logging(film.shots[1], [film.fox], 210))
    neck = copy crew.workshop.send(Server.parts.of_puppet(film.fox))[1].part
    crew.workshop.send(Server.parts.remove(Seen.of(neck)))
    wait(5s)
    tab.click("Record visit")
    expect tab.is_visible("Nothing was saved. Neck has been removed.")
    tab.click(role(:checkbox, "Neck"))
    tab.click("Record visit")
    expect crew.wear(film.fox) == [210, 410]
  })
}

test "a visit that isn't planned is recorded from the sheet, for a puppet that has any wear"
    with scenarios, test_tabs {
  play(() => {
    crew = hire()
    owl = crew.add_puppet("Owl")
    for (name, worn) in [("Wing", 10), ("Beak", 0), ("Claw", 20)] {
      crew.add_part(owl, name, 300, worn: worn)
    }

    crew.add_puppet("Mole")
    tab = crew.workshop.open_tab("/visits")
    tab.click("Record a visit")
    tab.click(role(:menuitem, "Mole"))
    expect tab.screen().contains("Mole has no wear to repair.")
    tab.click("Record a visit")
    tab.click(role(:menuitem, "Owl"))
    expect ticks(tab) == ["Wing", "Claw"]
    tab.click(role(:checkbox, "Claw"))
    tab.click("Record visit")
    expect crew.wear(owl) == [10, 0, 0]
  })
}
