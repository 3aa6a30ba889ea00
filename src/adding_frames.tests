// Adding frames to a finished shot, in a small film that's worked out by hand.
import calls { Seen }
import tasks
import test_tabs { BrowserTab, css }
import server/scenarios { anonymous, kill, start, stored_rows, wait }
import ./call_sheet
import ./counts
import ./helpers/accounts { signed_in }
import ./helpers/crew { Crew, adding, hire, logging, starting }
import ./helpers/films { Film, film_first_shot }
import ./helpers/readings { called, counts_of, planned, tally_of }
import ./main { play }
import ./repairs
import ./schedule

// The wear of the tail, the neck and the wing.
fn all_wear(crew: Crew, film: Film) -> List<Int> { crew.wear(film.fox) + crew.wear(film.owl) }

test "added frames wear the shot's puppet, and the calls and visits follow" with scenarios {
  play(() => {
    (crew, film) = film_first_shot()
    id = film.shots[0]
    plan = crew.ann.send(Server.schedule.sheet(id)).shot.plan
    expect called(crew) == ["Tail before 040", "Neck before 040"]

    expect crew.ann.send(adding(id, [film.fox], 24)).frames == 224
    expect counts_of(crew, id) == ["ann 224"] and all_wear(crew, film) == [224, 424, 0]
    expect crew.ann.send(Server.schedule.sheet(id)).shot.plan == plan
    expect called(crew) == ["Tail before 030", "Neck before 040"]
    expect planned(crew) == ["Fox before 030, after 020: Tail 424 due, Neck 624 early"]
  })
}

test "additions add up and outlast a restart, and a whole count replaces them" with scenarios {
  play(() => {
    (crew, film) = film_first_shot()
    id = film.shots[0]
    for extra in [24, 6] { _ = crew.ann.send(adding(id, [film.fox], extra)) }
    expect counts_of(crew, id) == ["ann 230"]
    kill()
    start([])
    expect counts_of(crew, id) == ["ann 230"]

    expect crew.ann.send(logging(id, [film.fox], 210, in_place_of: 230)).frames == 210
    expect all_wear(crew, film) == [210, 410, 0]
  })
}

test "added frames wear a puppet that a correction put in, once the animator has seen it"
    with scenarios {
  play(() => {
    (crew, film) = film_first_shot()
    id = film.shots[0]
    crew.correct(id, "010", [film.fox, film.owl])
    expect crew.ann.send(adding(id, [film.fox], 24)) fails e
      and e.message.contains("puppets have changed")
    _ = crew.ann.send(adding(id, [film.fox, film.owl], 24))
    expect all_wear(crew, film) == [224, 424, 224]
  })
}

test "frames are added even if they take a part over its allowance" with scenarios {
  play(() => {
    (crew, film) = film_first_shot()
    _ = crew.ann.send(adding(film.shots[0], [film.fox], 500))
    expect all_wear(crew, film) == [700, 900, 0]
    expect called(crew)[..2] == ["Tail before 020", "Neck before 020"]
    first = crew.workshop.send(Server.call_sheet.current()).breaks[0]
    expect first.calls.all(call => call.waits_for is none)
  })
}

test "extra frames are a whole number from 1 up, and the sum stops at a million" with scenarios {
  play(() => {
    (crew, film) = film_first_shot()
    (id, before) = (film.shots[0], stored_rows("shots"))
    for extra in ["0", "-5", "2.5", "999801"] {
      body = `{"seen":{"id":"` + id + `","cast":["` + film.fox + `"]},"extra":` + extra + "}"
      reply = crew.ann.post("/_calls/counts/add_frames", body)
      expect reply.status() == 400 and reply.text_at("field") == "extra"
    }

    expect stored_rows("shots") == before
    expect crew.ann.send(adding(id, [film.fox], 999_800)).frames == 1_000_000
  })
}

test "only an animator adds frames, and only to a finished shot that isn't settled" with scenarios {
  play(() => {
    (crew, film) = film_first_shot()
    (id, next) = (film.shots[0], film.shots[1])
    if each(false, true) { crew.ann.send(starting(next, [film.fox])) }
    call = adding(id, [film.fox], 24, on_top_of: 200)
    expect anonymous().send(call) fails e and e.kind is :signed_out
    expect crew.producer.send(call) fails e and e.kind is :forbidden
    expect crew.workshop.send(call) fails e and e.kind is :forbidden
    expect counts_of(crew, id) == ["ann 200"]

    crew.producer.send(Server.counts.settle(Seen.of(tally_of(crew, id)), 205))
    before = stored_rows("shots")
    expect crew.ann.send(call) fails e and e.message.contains("has been settled at 205")
    expect crew.ann.send(adding(next, [film.fox], 24)) fails e
      and e.message.contains("020 isn't finished")
    expect stored_rows("shots") == before
  })
}

test "frames go on someone else's count only if the adder says that they aren't in it"
    with scenarios {
  play(() => {
    (crew, film) = film_first_shot()
    (id, admin) = (film.shots[0], signed_in("admin"))
    if each(false, true) { _ = admin.send(logging(id, [film.fox], 180)) }
    expect admin.send(adding(id, [film.fox], 24, on_top_of: each(none, some(180)))) fails e
      and e.message.starts_with("Someone else logged 200 frames")
    expect all_wear(crew, film) == [200, 400, 0]

    tally = admin.send(adding(id, [film.fox], 24, on_top_of: 200))
    expect tally.counts.map(it => it.frames) == [200, 224] and tally.is_disputed
    expect all_wear(crew, film) == [224, 424, 0]
  })
}

test "two animators add the same frames at the same moment, and they count once" with scenarios {
  play(() => {
    (crew, film) = film_first_shot()
    id = film.shots[0]
    if each(false, true) { _ = crew.bo.send(logging(id, [film.fox], 200)) }
    animators = [copy crew.ann, copy crew.bo]
    call = adding(id, [film.fox], 24, on_top_of: 200)
    simulate(only: [], () => {
      replies = tasks.map_index(2, i => animators[i].post_call(call))
      expect replies.count(reply => reply.status() == 200) == 1
      expect replies.any(reply => reply.contains("Someone else logged 224 frames"))
    })

    expect all_wear(crew, film) == [224, 424, 0]
  })
}

test "frames that are added as a part is repaired are either refused or cleared" with scenarios {
  play(() => {
    (crew, film) = film_first_shot()
    simulate(only: [], () => {
      replies = tasks.map_index(2, i => if i == 0 {
        crew.ann.post_call(adding(film.shots[0], [film.fox], 24))
      } else {
        crew.workshop.post_call(Server.repairs.record(film.tail, 1, ""))
      })

      is_refused = replies[0].contains("Tail has been repaired")
      expect all_wear(crew, film) == [0, if is_refused { 400 } else { 424 }, 0]
    })
  })
}

test "frames aren't added behind a repair, where they wouldn't wear the fresh part" with scenarios {
  play(() => {
    (crew, film) = film_first_shot()
    _ = crew.ann.send(logging(film.shots[1], [film.fox], 200))
    crew.workshop.send(Server.repairs.record(film.tail, each(1, 2), ""))
    before = stored_rows("shots")
    expect crew.ann.send(adding(film.shots[0], [film.fox], 24)) fails e
      and e.message.starts_with("Fox: Tail has been repaired since this shot")
    expect stored_rows("shots") == before
  })
}

test "a repair before the shot, or of another puppet, doesn't stop an addition" with scenarios {
  play(() => {
    (crew, film) = film_first_shot()
    crew.workshop.send(Server.repairs.record(film.tail, 1, ""))
    _ = crew.ann.send(logging(film.shots[1], [film.fox], 200))
    _ = crew.ann.send(logging(crew.add_shot("050", [film.owl], 50), [film.owl], 50))
    crew.workshop.send(Server.repairs.record(film.wing, 3, ""))
    _ = crew.ann.send(adding(film.shots[1], [film.fox], 24))
    expect all_wear(crew, film) == [224, 624, 0]
  })
}

fn add_on(tab: BrowserTab, extra: Str) {
  tab.type("Extra frames", extra)
  tab.click("Add frames")
}

fn refusals(tab: BrowserTab) -> List<Text> {
  tab.texts(css(".add-frames :is(.field-error, .form-error)"))
}

test "an animator logs a shot, adds to it on the same screen, and is told the sum"
    with scenarios, test_tabs {
  play(() => {
    (crew, film) = film_first_shot()
    tab = crew.ann.open_tab("/shots/{film.shots[1]}")
    expect tab.texts(css("form h2")) == ["Finished filming?"]
    tab.type("Actual frames", "190")
    tab.click("Log frames")
    expect tab.texts(css("form h2")) == ["Log the whole count", "Filmed a few more?"]
    expect tab.is_visible("Enter just the extra frames. They go on top of the 190 already counted.")

    add_on(tab, "24")
    expect tab.is_visible("The shot now comes to 214 frames.") and tab.value("Extra frames") == ""
    add_on(tab, "6")
    expect tab.texts(css(".summary, .tally h2, .tally .number"))
      == ["Finished · 200 frames planned", "220 frames counted", "220 frames"]
  })
}

test "the form says why a number can't be added" with scenarios, test_tabs {
  play(() => {
    (crew, film) = film_first_shot()
    tab = crew.ann.open_tab("/shots/{film.shots[0]}")
    for (typed, wanted) in [
      ("0", "Enter a number of frames from 1 to 1,000,000."),
      ("-5", "Enter a number of frames from 1 to 1,000,000."),
      ("2.5", "Enter a whole number."),
      ("999,801", "This shot has 200 frames, and can't come to more than 1,000,000."),
    ] {
      add_on(tab, typed)
      expect refusals(tab) == [wanted] and tab.is_visible("200 frames counted")
    }

    add_on(tab, "999,800")
    expect tab.is_visible("The shot now comes to 1,000,000 frames.")
  })
}

test "Add frames is only offered to animators and admins, and not once the shot is settled"
    with scenarios, test_tabs {
  play(() => {
    (crew, film) = film_first_shot()
    id = film.shots[0]
    everyone = [copy crew.ann, copy crew.workshop, copy crew.producer, signed_in("admin")]
    expect everyone.map(it => it.open_tab("/shots/{id}").is_visible("Add frames"))
      == [true, false, false, true]
    crew.producer.send(Server.counts.settle(Seen.of(tally_of(crew, id)), 205))
    expect not crew.ann.open_tab("/shots/{id}").is_visible("Add frames")
  })
}

test "the form says why it's refused, if the shot is settled or reopened while it's open"
    with scenarios, test_tabs {
  play(() => {
    (crew, film) = film_first_shot()
    id = film.shots[0]
    tab = crew.ann.open_tab("/shots/{id}")
    (seen, is_settled) = (Seen.of(tally_of(crew, id)), each(true, false))
    crew.producer.send(
      if is_settled { Server.counts.settle(seen, 205) } else { Server.counts.reopen(seen) }
    )
    if each(false, true) { wait(15s) }
    add_on(tab, "24")
    if is_settled {
      expect refusals(tab) == ["This shot has been settled at 205 frames, so no more can be added."]
      expect all_wear(crew, film) == [205, 405, 0]
    } else {
      expect refusals(tab)
        == ["Shot 010 isn't finished, or has been reopened. Log its whole count instead."]
      expect crew.ann.send(Server.schedule.running_order())[0].id == id
      expect crew.ann.send(Server.schedule.sheet(id)).tally is none
    }
  })
}

test "a second animator ticks that their frames are new, and again if the count moves"
    with scenarios, test_tabs {
  play(() => {
    (crew, film) = film_first_shot()
    (id, box) = (film.shots[0], css("input[type=checkbox]"))
    expect not crew.ann.open_tab("/shots/{id}").is_visible(box)
    tab = crew.bo.open_tab("/shots/{id}")
    tab.click("They aren't among the 200 that someone else logged")
    _ = crew.ann.send(adding(id, [film.fox], 24))
    wait(15s)
    add_on(tab, "6")
    expect refusals(tab) == [
      "Someone else logged 224 frames, and these may be among them. If they aren't, tick the box and add them again.",
    ]

    tab.click("They aren't among the 224 that someone else logged")
    tab.click("Add frames")
    expect tab.is_visible(
      "The shot now comes to 230 frames. The counts differ, and yours is the highest."
    )
    expect counts_of(crew, id) == ["ann 224", "bo 230"] and not tab.is_visible(box)
  })
}

test "an animator who logged the same count adds to it with no box, which the other then gets"
    with scenarios, test_tabs {
  play(() => {
    (crew, film) = film_first_shot()
    (ann, bo) =
      (crew.ann.open_tab("/shots/{film.shots[0]}"), crew.bo.open_tab("/shots/{film.shots[0]}"))
    bo.type("Actual frames", "200")
    bo.click("Log frames")
    expect bo.is_visible("Someone else logged this too. It counts once, as 200 frames.")
    expect not bo.is_visible(css("input[type=checkbox]"))

    add_on(bo, "10")
    expect crew.wear(film.fox) == [210, 410]
    wait(15s)
    expect ann.is_visible("They aren't among the 210 that someone else logged")
  })
}

test "frames are added once, whatever the network does" with scenarios, test_tabs {
  play(() => {
    (crew, film) = film_first_shot()
    tab = crew.ann.open_tab("/shots/{film.shots[0]}")
    tab.set_network(each(:lost_request(1), :lost_reply(1), :repeat(5s)))
    add_on(tab, "24")
    wait(45s)
    expect tab.is_visible("224 frames counted") and all_wear(crew, film) == [224, 424, 0]
  })
}

test "frames are added once, if the server crashes or its disk fails" with scenarios, test_tabs {
  set_time_limit(5m)
  play(() => {
    (crew, film) = film_first_shot()
    tab = crew.ann.open_tab("/shots/{film.shots[0]}")
    simulate(() => add_on(tab, "24"))
    wait(2m)
    is_saved = tab.value("Extra frames") == ""
    expect all_wear(crew, film) == if is_saved { [224, 424, 0] } else { [200, 400, 0] }
  })
}
