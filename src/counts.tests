import tasks
import server/scenarios { kill, start }
import ./crew { hire, logging }
import ./main { play }

test "two animators log one shot at the same moment, and it counts once" with scenarios {
  play(() => {
    crew = hire()
    (fox, shot) = crew.add_fox_and_shot()
    animators = [copy crew.ann, copy crew.bo]
    simulate(only: [], () => {
      tallies = tasks.map_index(2, i => animators[i].send(logging(shot, [fox], 120)))
      expect tallies.map(it => it.counts.size).sorted() == [1, 2]
    })

    expect crew.wear(fox) == [120]
  })
}

test "a shot that's logged again after a crash or a failed disk counts once" with scenarios {
  play(() => {
    crew = hire()
    (fox, shot) = crew.add_fox_and_shot()
    _ = simulate(() => crew.ann.post_call(logging(shot, [fox], 120)))
    _ = crew.ann.send(logging(shot, [fox], 120))
    kill()
    start([])
    expect crew.wear(fox) == [120]
  })
}

test "a producer settles the counts that they saw, and that's the last word" with scenarios {
  play(() => {
    crew = hire()
    (fox, shot) = crew.add_fox_and_shot()
    early = crew.ann.send(logging(shot, [fox], 120))
    both = crew.bo.send(logging(shot, [fox], 150))
    expect both.is_disputed and crew.wear(fox) == [150]
    expect crew.producer.send(Server.counts.settle(Seen.of(early), 120)) fails e
      and e.code == "changed_elsewhere"

    crew.producer.send(Server.counts.settle(Seen.of(both), 125))
    expect crew.bo.send(logging(shot, [fox], 160)) fails e
      and e.message.contains("settled this shot at 125")
    expect crew.wear(fox) == [125]
  })
}

test "a reopened shot gives back its wear, and an old Reopen can't undo a new log" with scenarios {
  play(() => {
    crew = hire()
    (fox, shot) = crew.add_fox_and_shot()
    reopening = Server.counts.reopen(Seen.of(crew.ann.send(logging(shot, [fox], 120))))
    crew.producer.send(reopening)
    expect crew.wear(fox) == [0]
    _ = crew.ann.send(logging(shot, [fox], 90))
    expect crew.producer.send(reopening) fails e and e.code == "changed_elsewhere"
  })
}

test "wear isn't put on puppets that the animator didn't see in the shot" with scenarios {
  play(() => {
    crew = hire()
    (_, shot) = crew.add_fox_and_shot()
    expect crew.ann.send(logging(shot, [], 120)) fails e
      and e.message.contains("puppets have changed")
  })
}
