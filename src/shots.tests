import test_tabs { css, role }
import server/scenarios { wait }
import ./helpers/crew { Crew, hire, logging, starting }
import ./helpers/films { add_film, add_fox_and_shot, film_first_shot }
import ./main { play }
import ./parts
import ./puppets

fn order_for(crew: Crew, puppet_id: Str) -> List<Text> {
  crew.ann.send(Server.parts.of_puppet(puppet_id))[0].forecast.coming.map(it => it.shot.code)
}

test "a shot moves before another or to the end, and a new one goes last" with scenarios {
  play(() => {
    crew = hire()
    fox = crew.add_puppet("Fox")
    crew.add_part(fox, "Tail", 500)
    [a, b, c] = ["A", "B", "C"].map(code => crew.add_shot(code, [fox], 10)) else never
    crew.producer.send(Server.shots.move(c, a))
    expect order_for(crew, fox) == ["C", "A", "B"]
    crew.producer.send(Server.shots.move(a, none))
    crew.producer.send(Server.shots.move(b, b))
    crew.add_shot("D", [fox], 10)
    expect order_for(crew, fox) == ["C", "B", "A", "D"]
  })
}

test "a shot needs its own code, and puppets that exist, once each" with scenarios {
  play(() => {
    crew = hire()
    fox = crew.add_puppet("Fox")
    crew.add_shot("10A", [fox], 10)
    expect crew.add_shot("10a", [], 10) fails e and e.message == "There's already a shot 10A."
    expect crew.add_shot("20", [fox, fox], 10) fails e and e.message.contains("once")
    expect crew.add_shot("20", ["owl"], 10) fails e and e.message.contains("has been removed")
  })
}

test "a puppet can't be removed while it's in a shot, or a shot that has changed unseen"
    with scenarios {
  play(() => {
    crew = hire()
    fox = crew.add_puppet("Fox")
    removing_fox = Server.puppets.remove(Seen.of(crew.ann.send(Server.puppets.one(fox))))
    plan = ShotPlan { code: "10", title: "", cast: [fox], frames: 10 }
    id = crew.producer.send(Server.shots.add(plan))
    expect crew.workshop.send(removing_fox) fails e
      and e.message == "Fox is in a shot, so can't be removed."

    longer =
      crew.producer.send(Server.shots.update(id, Edit.of(plan, ShotPlan { ..plan, frames: 99 })))
    expect crew.producer.send(Server.shots.remove(Seen.of(PlannedShot { id, plan }))) fails e
      and e.code == "changed_elsewhere"
    crew.producer.send(Server.shots.remove(Seen.of(PlannedShot { id, plan: longer })))
    crew.workshop.send(removing_fox)
  })
}

test "a shot's screen projects each part, and follows the producer's edit"
    with scenarios, test_tabs {
  play(() => {
    crew = hire()
    tab = crew.producer.open_tab("/shots/{add_film(crew).shots[2]}")
    expect tab.texts(css(".wear-meter .number")) == ["250 / 500", "550 / 2,000", "250 / 200"]
    expect tab.is_visible("Needs a repair first, since it arrives with 400")
      and tab.count(css(".flag")) == 1

    tab.click("Edit shot")
    tab.type("Planned frames", "100")
    tab.click("Save")
    expect tab.texts(css(".wear-meter .number")) == ["500 / 500", "400 / 2,000", "100 / 200"]
    expect tab.count(css(".flag, .over")) == 0

    tab.click("More for shot 030")
    tab.click("Remove shot")
    tab.click("Remove")
    expect tab.texts(css(".slate")) == ["010", "020", "040"]
  })
}

test "a finished shot can't be edited, moved or removed, even from an old screen" with scenarios {
  play(() => {
    crew = hire()
    (fox, id) = add_fox_and_shot(crew)
    plan = ShotPlan { code: "010", title: "", cast: [fox], frames: 100 }
    _ = crew.ann.send(logging(id, [fox], 120))
    recasting = Server.shots.update(id, Edit.of(plan, ShotPlan { ..plan, cast: [] }))
    expect crew.producer.send(recasting) fails e and e.message.contains("Use “Correct shot”")
    later = crew.add_shot("020", [fox], 100)
    for call in [
      Server.shots.move(id, none),
      Server.shots.move(later, id),
      Server.shots.remove(Seen.of(PlannedShot { id, plan })),
    ] {
      expect crew.producer.send(call) fails e and e.message == "Shot 010 is already finished."
    }
  })
}

test "a puppet that's removed while it's in a new shot's form can be taken out of it"
    with scenarios, test_tabs {
  play(() => {
    crew = hire()
    fox = crew.add_puppet("Fox")
    tab = crew.begin_new_shot("010", 100)
    tab.type("Puppets in the shot", "fo")
    tab.click(role(:option, "Fox"))
    crew.workshop.send(Server.puppets.remove(Seen.of(crew.ann.send(Server.puppets.one(fox)))))
    wait(15s)
    tab.press_in("Remove: Fox", "enter")
    tab.press_in("Shot number", "enter")
    expect tab.texts(css(".slate, .cast")) == ["010", "No puppets"]
  })
}

test "a change of puppets can be taken out of an edit, if the shot goes on set meanwhile"
    with scenarios, test_tabs {
  play(() => {
    crew = hire()
    ((fox, id), _) = (add_fox_and_shot(crew), crew.add_puppet("Owl"))
    tab = crew.producer.open_tab("/shots/{id}")
    tab.click("Edit shot")
    tab.type("Planned frames", "200")
    tab.type("Puppets in the shot", "ow")
    tab.click(role(:option, "Owl"))
    crew.ann.send(starting(id, [fox]))
    wait(15s)
    tab.press_in("Shot number", "enter")
    expect tab.is_visible("Shot 010 is on set, so its puppets can't change.")
    tab.press_in("Remove: Owl", "enter")
    tab.press_in("Shot number", "enter")
    expect tab.is_visible("On set with ann · 200 frames planned")
  })
}

test "a shot on set that's made a frame too much for a worn part is at risk, and not too long"
    with scenarios, test_tabs {
  play(() => {
    (crew, film) = film_first_shot()
    crew.ann.send(starting(film.shots[1], [film.fox]))
    tab = crew.producer.open_tab("/shots/{film.shots[1]}")
    tab.click("Edit shot")
    expect not tab.is_visible("Puppets in the shot")
    tab.type("Planned frames", "401")
    tab.click("Save")
    expect tab.texts(css(".flag")) == ["At risk. Fox: Tail will go 1 frame over its allowance."]

    tab.visit("/calls")
    expect tab.texts(css(".flag, .slate, .part-name, .status"))
      == ["030", "Fox: Tail", "After 020", "Fox: Neck", "After 020"]
  })
}
