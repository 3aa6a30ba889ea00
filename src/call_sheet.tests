import test_tabs { css }
import server/scenarios
import ./helpers/crew { hire, logging, starting }
import ./helpers/films { add_film, film_first_shot }
import ./helpers/paper_diary { Diary, first_day, puppet_of }
import ./helpers/random_events
import ./helpers/studio { open_studio }
import ./main { play }

test "the call sheet lists each break's repairs, and one that's recorded leaves it"
    with scenarios, test_tabs {
  play(() => {
    crew = hire()
    _ = add_film(crew)
    tab = crew.workshop.open_tab("/calls")
    expect tab.texts(css(".slate")) == ["020", "030"]
    expect tab.texts(css(".due")) == ["300 frames away", "450 frames away"]
    expect tab.texts(css(".part-name")) == ["Owl: Wing", "Fox: Tail", "Owl: Wing"]
    expect tab.texts(css(".wear-meter .number")) == ["60 / 200", "400 / 500", "150 / 200"]
    expect tab.texts(css(".status")) == ["Free now", "After 010", "After 020"]
    expect not crew.ann.open_tab("/calls").is_visible("Record a repair of Owl: Wing")

    tab.click("Record a repair of Owl: Wing")
    tab.click("Record repair")
    expect tab.texts(css(".slate")) == ["030"]
  })
}

test "a puppet that's on set isn't offered for repair" with scenarios, test_tabs {
  play(() => {
    crew = hire()
    film = add_film(crew)
    crew.ann.send(starting(film.shots[3], [film.fox]))
    tab = crew.workshop.open_tab("/calls")
    expect tab.texts(css(".slate"))[0] == "010" and tab.texts(css(".status"))[0] == "After 040"
    expect tab.texts(css(".due"))[0] == "200 frames away"
  })
}

test "a worn-out part is listed even if no shot needs it" with scenarios, test_tabs {
  play(() => {
    crew = hire()
    fox = crew.add_puppet("Fox")
    crew.add_part(fox, "Tail", 500, worn: 500)
    crew.add_part(fox, "Neck", 500, worn: 499)
    tab = crew.workshop.open_tab("/calls")
    expect tab.texts(css(".worn-out .part-name")) == ["Fox: Tail"]

    crew.add_shot("010", [fox], 1)
    tab.reload()
    expect tab.texts(css(".due")) == ["Next shot"] and tab.count(css(".worn-out")) == 0
  })
}

test "a worn-out part waits for its puppet's last shot to come off the set"
    with scenarios, test_tabs {
  play(() => {
    crew = hire()
    fox = crew.add_puppet("Fox")
    crew.add_part(fox, "Tail", 500, worn: 500)
    shot = crew.add_shot("010", [fox], 100)
    crew.ann.send(starting(shot, [fox], at_risk: ["Fox: Tail"]))
    tab = crew.workshop.open_tab("/calls")
    expect not tab.is_visible("Record a repair of Fox: Tail")
    expect tab.texts(css(".worn-out .part-name, .worn-out .status")) == ["Fox: Tail", "After 010"]

    _ = crew.ann.send(logging(shot, [fox], 100))
    tab.reload()
    expect tab.is_visible("Record a repair of Fox: Tail")
  })
}

test "all through a shoot, the workshop is offered just the repairs that are due and can be made now"
    with scenarios, test_tabs {
  set_time_limit(5m)
  events = first_day + random_events.of_seed(each(random_events.seeds))
  play(() => {
    var studio = open_studio(), diary = Diary {}
    tab = studio.crew.workshop.open_tab("/calls")
    for event in events {
      answer = diary.note(event)
      expect studio.answer_to(event) == answer
      if answer != :done { continue }
      tab.reload()
      for part, _ in diary.parts {
        is_offered = tab.is_visible("Record a repair of {puppet_of[part]}: {part}")
        expect (event, part, is_offered) == (event, part, diary.is_for_the_bench(part))
      }
    }
  })
}

test "the next shot's calls are free now, and print with no buttons" with scenarios, test_tabs {
  play(() => {
    (crew, film) = film_first_shot()
    for id in film.shots[1..3] { _ = crew.ann.send(logging(id, [film.fox], 200)) }
    tab = crew.workshop.open_tab("/calls")
    for is_printing in [false, true] {
      tab.set_printing(is_printing)
      expect tab.texts(css(".slate, .due, .part-name, .number, .status")) == [
        "040", "Next shot", "Fox: Tail", "600 / 600", "Free now", "Fox: Neck", "800 / 900",
        "Free now",
      ]
      expect tab.texts(css("main button"))
        == if is_printing { [] } else { ["Print", "Record", "Record"] }
    }
  })
}
