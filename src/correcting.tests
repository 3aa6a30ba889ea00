// Correcting a finished shot, in a small film that's worked out by hand.
import calls { Seen }
import tasks
import test_tabs { css }
import server/scenarios { stored_rows, wait }
import ./counts { Tally }
import ./finished
import ./helpers/accounts { signed_in }
import ./helpers/crew { Crew, hire, logging }
import ./helpers/films { film_two_shots }
import ./helpers/readings { called, tally_of }
import ./main { play }
import ./repairs
import ./schedule

fn repaired_after(crew: Crew, puppet_id: Str) -> List<Text?> {
  crew.workshop.send(Server.repairs.of_puppet(puppet_id)).map(it => it.after_shot)
}

test "a corrected shot stays before the repair and the shot that followed it" with scenarios {
  play(() => {
    (crew, film) = film_two_shots()
    crew.workshop.send(Server.repairs.record(film.tail, 1, ""))
    crew.correct(film.shots[0], "011", [film.fox], title: "Forest")
    expect crew.wear(film.fox) == [400]
    expect called(crew) == ["Tail before 030"] and repaired_after(crew, film.fox) == ["011"]

    log = crew.ann.send(Server.finished.list()).sorted_by(it => it.logged_at)
    expect log.map(it => (it.code, it.title)) == [("011", "Forest"), ("020", "")]
  })
}

test "a repair that's recorded after a correction leaves the wear of the shots since"
    with scenarios {
  play(() => {
    (crew, film) = film_two_shots()
    crew.correct(film.shots[0], "010", [film.fox], title: "Forest")
    expect crew.wear(film.fox) == [700]

    breaks = crew.workshop.send(Server.repairs.choices(film.tail)).breaks
    chosen = breaks.first_where(it => it.after_shot == "010") else panic("it isn't offered")
    crew.workshop.send(Server.repairs.record(film.tail, chosen.number, ""))
    expect crew.wear(film.fox) == [400]
    expect called(crew) == ["Tail before 030"]
  })
}

test "a shot's wear moves to the puppet that it's corrected to, and back" with scenarios {
  play(() => {
    (crew, film) = film_two_shots()
    crew.workshop.send(Server.repairs.record(film.tail, 1, ""))
    crew.correct(film.shots[1], "020", [film.owl])
    expect crew.wear(film.fox) == [0] and crew.wear(film.owl) == [400] and called(crew) == []
    _ = signed_in("admin").send(crew.correcting(film.shots[1], "020", [film.fox]))
    expect crew.wear(film.fox) == [400] and crew.wear(film.owl) == [0]
    expect called(crew) == ["Tail before 030"]
  })
}

test "a repair stays after its shot, though its puppet is taken out of that" with scenarios {
  play(() => {
    (crew, film) = film_two_shots()
    crew.workshop.send(Server.repairs.record(film.tail, 1, ""))
    crew.correct(film.shots[0], "010", [film.owl], title: "Froest")
    expect crew.wear(film.fox) == [400] and crew.wear(film.owl) == [300]
    expect repaired_after(crew, film.fox) == ["010"]

    crew.workshop.send(Server.repairs.record(film.wing, 1, ""))
    crew.correct(film.shots[1], "020", [film.fox, film.owl])
    expect crew.wear(film.fox) == [400] and crew.wear(film.owl) == [400]
  })
}

test "a corrected shot keeps its counts, whether they differ or are settled" with scenarios {
  play(() => {
    (crew, film) = film_two_shots()
    id = film.shots[1]
    disputed = crew.bo.send(logging(id, [film.fox], 420))
    crew.correct(id, "020", [film.fox], title: "River")
    expect disputed.counts.map(it => it.frames) == [400, 420] and disputed.is_disputed
    expect tally_of(crew, id) == disputed and crew.wear(film.fox) == [720]

    crew.producer.send(Server.counts.settle(Seen.of(disputed), 410))
    crew.correct(id, "020", [film.fox, film.owl], title: "River")
    expect tally_of(crew, id).is_settled
    expect crew.wear(film.fox) == [710] and crew.wear(film.owl) == [410]
  })
}

test "a correction needs a producer, a free number and listed puppets, or changes nothing"
    with scenarios {
  play(() => {
    (crew, film) = film_two_shots()
    (id, before) = (film.shots[1], stored_rows("shots"))
    for outsider in [copy crew.ann, copy crew.workshop] {
      expect outsider.send(crew.correcting(id, "021", [film.owl])) fails e and e.kind is :forbidden
    }

    expect crew.correct(id, "030", [film.owl]) fails e
      and e.message == "There's already a shot 030."
    expect crew.correct(id, "021", [film.owl, film.owl]) fails e and e.message.contains("once")
    expect crew.correct(id, "021", ["hare"]) fails e and e.message.contains("isn't listed")
    expect stored_rows("shots") == before
  })
}

test "a correction is refused if the shot was reopened meanwhile, even once it's logged again"
    with scenarios {
  play(() => {
    (crew, film) = film_two_shots()
    id = film.shots[1]
    correcting = crew.correcting(id, "021", [film.owl])
    signed_in("admin").send(Server.counts.reopen(Seen.of(tally_of(crew, id))))
    if each(false, true) { _ = crew.ann.send(logging(id, [film.fox], 400)) }
    before = stored_rows("shots")
    expect crew.producer.send(correcting) fails e
      and e.message == "Shot 020 has been reopened, so this correction wasn't saved."
    expect stored_rows("shots") == before
  })
}

test "two people correct one shot at once, and the second is told" with scenarios {
  play(() => {
    (crew, film) = film_two_shots()
    office = [copy crew.producer, signed_in("admin")]
    corrections = [
      crew.correcting(film.shots[1], "020", [film.owl]),
      crew.correcting(film.shots[1], "021", [film.fox]),
    ]
    simulate(only: [], () => {
      replies = tasks.map_index(2, i => office[i].post_call(corrections[i]))
      expect replies.count(reply => reply.status() == 200) == 1
      expect replies.any(reply => reply.contains("changed_elsewhere"))
      expect crew.wear(film.owl) == [if replies[0].status() == 200 { 400 } else { 0 }]
    })
  })
}

test "a producer corrects a shot from its screen, and the other screens follow"
    with scenarios, test_tabs {
  play(() => {
    (crew, film) = film_two_shots()
    crew.workshop.send(Server.repairs.record(film.tail, 1, ""))
    tab = crew.producer.open_tab("/shots/{film.shots[0]}")
    tab.click("Reopen shot")
    expect tab.screen().contains("For a wrong number, title or puppet, use “Correct shot” instead.")
    tab.click("Cancel")

    tab.click("Correct shot")
    expect tab.value("What happens") == "Froest" and not tab.is_visible("Planned frames")
    tab.type("What happens", "Forest")
    tab.press_in("Remove: Fox", "enter")
    tab.type("Puppets in the shot", "Owl")
    tab.type("Shot number", "030")
    tab.click("Save")
    expect tab.is_visible("There's already a shot 030.")
    tab.type("Shot number", "011")
    tab.click("Save")
    expect tab.texts(css(".slate, h1, .summary, .tally h2, .tally a"))
      == ["011", "Forest", "Finished · 280 frames planned", "300 frames counted", "Owl"]

    tab.click("Owl")
    expect tab.texts(css(".wear-meter .number")) == ["300 / 500"]
    tab.visit("/puppets/{film.fox}")
    expect tab.texts(css(".part-card .number, .next-repair")) == ["400 / 600", "Repair before 030"]
    expect tab.texts(css("tbody td"))[..2] == ["Tail", "011"]
    tab.click("Shot log")
    expect tab.texts(css(".slate")) == ["020", "011"]
  })
}

test "Correct shot is only offered to producers and admins, and for a finished shot"
    with scenarios, test_tabs {
  play(() => {
    (crew, film) = film_two_shots()
    everyone = [copy crew.ann, copy crew.workshop, copy crew.producer, signed_in("admin")]
    expect everyone.map(it => it.open_tab("/shots/{film.shots[0]}").is_visible("Correct shot"))
      == [false, false, true, true]
    expect not crew.producer.open_tab("/shots/{film.shots[2]}").is_visible("Correct shot")
  })
}

test "a correction's form says why it's refused, if the shot is reopened while it's open"
    with scenarios, test_tabs {
  play(() => {
    (crew, film) = film_two_shots()
    id = film.shots[1]
    tab = crew.producer.open_tab("/shots/{id}")
    tab.click("Correct shot")
    tab.type("Shot number", "021")
    signed_in("admin").send(Server.counts.reopen(Seen.of(tally_of(crew, id))))
    if each(false, true) { _ = crew.ann.send(logging(id, [film.fox], 400)) }
    wait(15s)
    tab.click("Save")
    expect tab.is_visible("Shot 020 has been reopened, so this correction wasn't saved.")
    expect crew.ann.send(Server.schedule.sheet(id)).shot.plan.code == "020"
  })
}
