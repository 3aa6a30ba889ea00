import tasks
import test_tabs { css }
import server/scenarios { becomes_true }
import ./helpers/accounts { invited }
import ./helpers/crew { hire, logging, starting }
import ./helpers/films { add_film, film_first_shot }
import ./helpers/readings { called }
import ./main { play }
import ./parts
import ./counts

test "a repair that's recorded late leaves the wear of the shots since" with scenarios {
  play(() => {
    crew = hire()
    film = add_film(crew)
    _ = crew.ann.send(logging(film.shots[3], [film.fox], 210))
    _ = crew.ann.send(logging(film.shots[1], [film.owl], 150))
    _ = crew.ann.send(logging(film.shots[0], [film.fox], 320))
    breaks = crew.workshop.send(Server.repairs.choices(film.tail)).breaks
    expect breaks.map(it => it.wear_since) == [0, 320, 530] and breaks[1].after_shot == "040"

    crew.workshop.send(Server.repairs.record(film.tail, breaks[1].number, ""))
    expect crew.wear(film.fox) == [320, 530]
    expect crew.ann.send(Server.repairs.of_puppet(film.fox))[0].after_shot == "040"
    expect crew.workshop.send(Server.repairs.choices(film.tail)).breaks == breaks[..1]
  })
}

test "a second count of a shot doesn't put its wear on a part that was repaired since"
    with scenarios {
  play(() => {
    crew = hire()
    film = add_film(crew)
    _ = crew.ann.send(logging(film.shots[0], [film.fox], 300))
    crew.workshop.send(Server.repairs.record(film.tail, 1, ""))
    _ = crew.bo.send(logging(film.shots[0], [film.fox], 310))
    expect crew.wear(film.fox) == [0, 310]
  })
}

test "a repair that's recorded during a shot falls before it" with scenarios {
  play(() => {
    crew = hire()
    film = add_film(crew)
    crew.ann.send(starting(film.shots[0], [film.fox]))
    expect crew.workshop.send(Server.repairs.choices(film.tail)).shot_on_set == "010"
    crew.workshop.send(Server.repairs.record(film.tail, 0, ""))
    _ = crew.ann.send(logging(film.shots[0], [film.fox], 300))
    expect crew.wear(film.fox) == [300, 300]
  })
}

test "a repair can't be put in a break that the puppet hasn't had" with scenarios {
  play(() => {
    crew = hire()
    film = add_film(crew)
    _ = crew.ann.send(logging(film.shots[1], [film.owl], 150))
    for number in [-1, 1, 2] {
      expect crew.workshop.send(Server.repairs.record(film.tail, number, "")) fails e
        and e.kind is :invalid
    }
  })
}

test "a part that has never been worn can't be repaired" with scenarios {
  play(() => {
    crew = hire()
    tail = crew.add_part(crew.add_puppet("Fox"), "Tail", 500)
    expect crew.workshop.send(Server.repairs.record(tail, 0, "")) fails e and e.kind is :invalid
  })
}

test "the workshop isn't told that a repair is recorded, when a reopened shot took the wear away"
    with scenarios {
  play(() => {
    crew = hire()
    fox = crew.add_puppet("Fox")
    tail = crew.add_part(fox, "Tail", 500)
    tally = crew.ann.send(logging(crew.add_shot("010", [fox], 100), [fox], 100))
    crew.producer.send(Server.counts.reopen(Seen.of(tally)))
    expect crew.workshop.send(Server.repairs.choices(tail)) fails e
      and e.message.starts_with("Tail has no wear to repair.")
  })
}

test "two people record one repair at once, and the second is told" with scenarios {
  play(() => {
    crew = hire()
    recording = Server.repairs.record(add_film(crew).tail, 0, "")
    menders = [copy crew.workshop, invited("wyn", :workshop).0]
    simulate(only: [], () => {
      replies = tasks.map_index(2, i => menders[i].post_call(recording))
      expect replies.count(reply => reply.status() == 200) == 1
      expect replies.any(reply => reply.contains("has already been recorded"))
    })
  })
}

test "a part's repairs are removed with it" with scenarios {
  play(() => {
    crew = hire()
    film = add_film(crew)
    crew.workshop.send(Server.repairs.record(film.wing, 0, ""))
    wing = copy crew.workshop.send(Server.parts.of_puppet(film.owl))[0].part
    crew.workshop.send(Server.parts.remove(Seen.of(wing)))
    expect crew.ann.send(Server.repairs.of_puppet(film.owl)).is_empty()
  })
}

test "a repair is recorded while a shot is being logged, and then taken back"
    with scenarios, test_tabs {
  play(() => {
    crew = hire()
    film = add_film(crew)
    _ = crew.ann.send(logging(film.shots[0], [film.fox], 300))
    tab = crew.workshop.open_tab("/puppets/{film.fox}")
    tab.click("Record a repair of Tail")
    expect tab.texts(css("option"))
      == ["After shot 010, so it's fresh", "Before its first shot, with 300 frames since"]
    tab.type("What was done", "New wire")
    _ = crew.ann.send(logging(film.shots[3], [film.fox], 40))
    expect becomes_true(15s, () => tab.texts(css(".part-card .number"))[0] == "440 / 500")
    tab.click("Record repair")
    expect tab.texts(css(".wear-meter .number")) == ["40 / 500", "340 / 2,000"]
    expect tab.texts(css("tbody td"))[..4] == ["Tail", "010", "New wire", "wen"]

    tab.click("Take back the repair of Tail")
    tab.click("Take back")
    expect tab.texts(css(".part-card .number"))[0] == "440 / 500"
  })
}

test "a repair is recorded as before the puppet's first shot, while its second is on set"
    with scenarios, test_tabs {
  play(() => {
    (crew, film) = film_first_shot()
    crew.ann.send(starting(film.shots[1], [film.fox]))
    tab = crew.workshop.open_tab("/puppets/{film.fox}")
    tab.click("Record a repair of Neck")
    expect tab.screen().contains("all of shot 020 will count against the fresh part.")
    tab.type("When was it repaired?", "Before its first shot, with 200 frames since")
    tab.click("Record repair")
    expect crew.wear(film.fox) == [200, 200] and called(crew) == ["Tail before 040"]
    expect tab.texts(css("thead th"))[..2] == ["Part", "After shot"]
    expect tab.texts(css("tbody td"))[..2] == ["Neck", "Before any"]
  })
}
