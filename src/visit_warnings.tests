// The visits that a coming shot's screen shows among its warnings.
import test_tabs
import server/scenarios { wait }
import ./adding_frames { film_first_shot }
import ./crew { logging, visiting }
import ./main { play }
import ./schedule { breaks }
import ./screens { always_above_log_form }
import ./visit_repairs

test "a shot's screen shows the visit before it, until that's recorded or the margin is 0"
    with scenarios, test_tabs {
  set_time_limit(2m)
  play(() => {
    (crew, film) = film_first_shot()
    _ = crew.ann.send(logging(film.shots[1], [film.fox], 200))
    crew.set_margin(10)
    tab = crew.ann.open_tab("/shots/{film.shots[3]}")
    expect breaks(tab) == ["Repair before 040", "Fox: Tail", "Fox: Neck"]
    tab.visit("/shots/{film.shots[2]}")
    expect always_above_log_form(tab)
      == ["Visit before 030", "Fox: Tail", "Fox: Neck (early)", "It allows for the margin of 10%."]
    expect crew.ann.send(Server.schedule.sheet(film.shots[2])).readiness?.at_risk == some([])

    if each(true, false) {
      ticked = crew.workshop.send(Server.visit_repairs.choices(film.fox)).parts.map(it => it.id)
      crew.workshop.send(visiting(film.fox, ticked, 2))
    } else {
      crew.set_margin(0)
    }

    wait(15s)
    expect tab.is_visible("Start filming") and breaks(tab).is_empty()
  })
}
