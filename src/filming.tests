import calls { Edit }
import tasks
import test_tabs { css }
import server/scenarios { wait }
import ./helpers/crew { hire, logging, starting }
import ./helpers/films { add_film, add_fox_and_shot }
import ./helpers/paper_diary { Cast, Plan }
import ./helpers/studio { open_studio }
import ./main { play }
import ./rows { ShotPlan }
import ./schedule

test "of two animators who reach for one puppet at once, one gets it" with scenarios {
  play(() => {
    crew = hire()
    (fox, first) = add_fox_and_shot(crew)
    tries = [(copy crew.ann, first), (copy crew.bo, crew.add_shot("020", [fox], 100))]
    simulate(only: [], () => {
      replies = tasks.map_index(2, i => tries[i].0.post_call(starting(tries[i].1, [fox])))
      expect replies.count(reply => reply.status() == 200) == 1
      expect replies.any(reply => reply.contains("Fox is on set in shot"))
    })
  })
}

test "a shot that a part won't last only starts for an animator who has been told" with scenarios {
  play(() => {
    crew = hire()
    (fox, first) = add_fox_and_shot(crew)
    second = crew.add_shot("020", [fox], 100)
    _ = crew.bo.send(logging(first, [fox], 401))
    expect crew.ann.send(starting(second, [fox])) fails e and e.message.contains("Look again")
    crew.ann.send(starting(second, [fox], at_risk: ["Fox: Tail"]))
    expect crew.ann.send(starting(first, [fox])) fails e
      and e.message == "Shot 010 is already finished."
  })
}

test "a shot that's on set can grow, but can't move, go or change its puppets" with scenarios {
  play(() => {
    crew = hire()
    (fox, id) = add_fox_and_shot(crew)
    crew.ann.send(starting(id, [fox]))
    plan = ShotPlan { code: "010", title: "", cast: [fox], frames: 100 }
    expect crew.producer.send(Server.shots.move(id, none)) fails e
      and e.message == "Shot 010 is already on set."
    removing = Server.shots.remove(Seen.of(shots.PlannedShot { id, plan }))
    expect crew.producer.send(removing) fails e and e.message == "Shot 010 is already on set."
    recasting = Server.shots.update(id, Edit.of(plan, ShotPlan { ..plan, cast: [] }))
    expect crew.producer.send(recasting) fails e and e.message.contains("its puppets can't change")
    _ = crew.producer.send(Server.shots.update(id, Edit.of(plan, ShotPlan { ..plan, frames: 200 })))
  })
}

test "an animator is warned before starting, and only they or a producer can put it back"
    with scenarios, test_tabs {
  play(() => {
    crew = hire()
    id = copy add_film(crew).shots[1]
    tab = crew.ann.open_tab("/shots/{id}")
    tab.click("Start filming")
    expect tab.has_text(css("dialog"), "more than is left in Owl: Wing.")
    tab.click("Start anyway")
    expect tab.is_visible("On set with ann · 150 frames planned")

    sheet = crew.bo.send(Server.schedule.sheet(id))
    putting_back = Server.filming.put_back(Seen.of(sheet.shot.on_set else never))
    expect not sheet.may_put_back
    expect crew.bo.send(putting_back) fails e and e.kind is :forbidden
    tab.click("Put back in the schedule")
    tab.click("Put back")
    expect tab.is_visible("Start filming")
    expect crew.producer.send(putting_back) fails e and e.message == "Shot 020 is no longer on set."
  })
}

test "a shot that takes a part just to its allowance has no warning or flag" with scenarios {
  play(() => {
    crew = hire()
    (fox, _) = add_fox_and_shot(crew)
    id = crew.add_shot("020", [fox], 500)
    crew.ann.send(starting(id, [fox]))
    expect crew.ann.send(Server.schedule.running_order())[1].parts.is_empty()
  })
}

test "a shot that's given other puppets while its start is on the way doesn't start"
    with scenarios, test_tabs {
  play(() => {
    crew = hire()
    ((fox, id), owl) = (add_fox_and_shot(crew), crew.add_puppet("Owl"))
    tab = crew.ann.open_tab("/shots/{id}")
    tab.set_network(:late_request(5s))
    tab.click("Start filming")
    plan = ShotPlan { code: "010", title: "", cast: [fox], frames: 100 }
    _ = crew.producer.send(Server.shots.update(id, Edit.of(plan, ShotPlan { ..plan, cast: [owl] })))
    tab.set_network(:ok)
    wait(10s)
    expect tab.is_visible("Coming up · 100 frames planned")
    expect tab.screen().contains("This shot's puppets have changed.")

    tab.click("Start filming")
    expect tab.is_visible("On set with ann · 100 frames planned")
  })
}

test "a shot is started or logged just if it has the puppets that the animator saw" with scenarios {
  play(() => {
    var studio = open_studio()
    (seen, saved) = (each(Cast.all), each(Cast.all))
    expect studio.answer_to(:add_shot(0, Plan { cast: seen, frames: 4 })) == :done
    sheet = studio.sheet(0) else never
    expect studio.answer_to(:edit_shot(0, Plan { cast: saved, frames: 5 })) == :done

    ann = studio.crew.ann
    for reply in [
      ann.post_call(Server.filming.start(Seen.of(sheet.readiness else never))),
      ann.post_call(logging(sheet.shot.id, sheet.shot.plan.cast, 5)),
    ] {
      expect (reply.status() == 200) == (seen == saved)
      expect reply.contains("puppets have changed") == (seen != saved)
    }
  })
}
