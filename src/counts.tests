import tasks
import test_tabs { css }
import server/scenarios { becomes_true, kill, start, wait }
import ./helpers/crew { adding, hire, logging }
import ./helpers/films { add_fox_and_shot }
import ./main { play }

test "two animators log one shot at the same moment, and it counts once" with scenarios {
  play(() => {
    crew = hire()
    (fox, shot) = add_fox_and_shot(crew)
    animators = [copy crew.ann, copy crew.bo]
    simulate(only: [], () => {
      tallies = tasks.map_index(2, i => animators[i].send(logging(shot, [fox], 120)))
      expect tallies.map(it => it.counts.size).sorted() == [1, 2]
    })

    expect crew.wear(fox) == [120]
  })
}

test "a shot that's logged again after a crash or a failed disk counts once" with scenarios {
  play(() => {
    crew = hire()
    (fox, shot) = add_fox_and_shot(crew)
    _ = simulate(() => crew.ann.post_call(logging(shot, [fox], 120)))
    _ = crew.ann.send(logging(shot, [fox], 120))
    kill()
    start([])
    expect crew.wear(fox) == [120]
  })
}

test "a producer settles the counts that they saw, and that's the last word" with scenarios {
  play(() => {
    crew = hire()
    (fox, shot) = add_fox_and_shot(crew)
    early = crew.ann.send(logging(shot, [fox], 120))
    both = crew.bo.send(logging(shot, [fox], 150))
    expect both.is_disputed and crew.wear(fox) == [150]
    expect crew.producer.send(Server.counts.settle(Seen.of(early), 120)) fails e
      and e.code == "changed_elsewhere"

    crew.producer.send(Server.counts.settle(Seen.of(both), 125))
    expect crew.bo.send(logging(shot, [fox], 160)) fails e
      and e.message.contains("settled this shot at 125")
    expect crew.wear(fox) == [125]
  })
}

test "a reopened shot gives back its wear, and an old Reopen can't undo a new log" with scenarios {
  play(() => {
    crew = hire()
    (fox, shot) = add_fox_and_shot(crew)
    reopening = Server.counts.reopen(Seen.of(crew.ann.send(logging(shot, [fox], 120))))
    crew.producer.send(reopening)
    expect crew.wear(fox) == [0]
    _ = crew.ann.send(logging(shot, [fox], 90))
    expect crew.producer.send(reopening) fails e and e.code == "changed_elsewhere"
  })
}

test "wear isn't put on puppets that the animator didn't see in the shot" with scenarios {
  play(() => {
    crew = hire()
    (_, shot) = add_fox_and_shot(crew)
    expect crew.ann.send(logging(shot, [], 120)) fails e
      and e.message.contains("puppets have changed")
  })
}

test "a whole count and extra frames are each refused in their own words, and their own order"
    with scenarios {
  play(() => {
    crew = hire()
    (fox, shot) = add_fox_and_shot(crew)
    tally = crew.ann.send(logging(shot, [fox], 120))
    expect crew.ann.send(adding(shot, [], 5)) fails e
      and e.message == "This shot's puppets have changed. Check them before you add frames."

    crew.producer.send(Server.counts.settle(Seen.of(tally), 125))
    expect crew.ann.send(adding(shot, [], 5)) fails e
      and e.message == "This shot has been settled at 125 frames, so no more can be added."
    expect crew.ann.send(logging(shot, [], 100)) fails e
      and e.message == "This shot's puppets have changed. Check them before you log it."
    expect crew.ann.send(logging(shot, [fox], 100)) fails e
      and e.message == "A producer has already settled this shot at 125 frames."
  })
}

test "two animators disagree, and the producer settles it" with scenarios, test_tabs {
  play(() => {
    crew = hire()
    (fox, shot) = add_fox_and_shot(crew)
    (ann, bo) = (crew.ann.open_tab("/shots/{shot}"), crew.bo.open_tab("/shots/{shot}"))
    bo.type("Actual frames", "110")
    ann.type("Actual frames", "130")
    ann.click("Log frames")
    expect ann.is_visible("Logged 130 frames.")
    expect becomes_true(15s, () => bo.is_visible("130 frames counted"))
    bo.click("Log frames")
    expect bo.is_visible("The counts differ, so it's 130 frames until a producer settles it.")
    expect bo.texts(css(".tally li > div, .tally .number"))
      == ["ann", "130 frames", "bo", "110 frames"]

    office = crew.producer.open_tab("/shots/{shot}")
    expect not office.is_visible("Log frames") and not ann.is_visible("Settle")
    office.type("Final count", "110")
    office.click("Settle")
    expect office.is_visible("110 frames counted") and crew.wear(fox) == [110]
    office.click("Reopen shot")
    office.click("Reopen")
    expect office.is_visible("Coming up · 100 frames planned")
  })
}

test "a shot counts once, whatever the network does" with scenarios, test_tabs {
  play(() => {
    crew = hire()
    (fox, shot) = add_fox_and_shot(crew)
    tab = crew.ann.open_tab("/shots/{shot}")
    tab.type("Actual frames", "120")
    tab.set_network(each(:lost_request(1), :lost_reply(1), :repeat(5s)))
    tab.click("Log frames")
    wait(45s)
    expect crew.wear(fox) == [120] and tab.count(css(".tally li")) == 1
  })
}
