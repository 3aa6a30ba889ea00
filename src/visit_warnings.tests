// The visits that a coming shot's screen shows among its warnings.
import test_tabs { css }
import server/scenarios { wait }
import ./helpers/crew { logging, visiting }
import ./helpers/films { film_first_shot }
import ./helpers/paper_diary { Diary, Event, PaperVisit, first_day }
import ./helpers/readings { always_above_log_form, breaks }
import ./helpers/studio { open_studio }
import ./main { play }
import ./schedule
import ./visit_repairs

test "a shot's screen shows the visit before it, until that's recorded or the margin is 0"
    with scenarios, test_tabs {
  set_time_limit(2m)
  play(() => {
    (crew, film) = film_first_shot()
    _ = crew.ann.send(logging(film.shots[1], [film.fox], 200))
    crew.set_margin(10)
    tab = crew.ann.open_tab("/shots/{film.shots[3]}")
    expect breaks(tab) == ["Repair before 040", "Fox: Tail", "Fox: Neck"]
    tab.visit("/shots/{film.shots[2]}")
    expect always_above_log_form(tab)
      == ["Visit before 030", "Fox: Tail", "Fox: Neck (early)", "It allows for the margin of 10%."]
    expect crew.ann.send(Server.schedule.sheet(film.shots[2])).readiness?.at_risk == some([])

    if each(true, false) {
      ticked = crew.workshop.send(Server.visit_repairs.choices(film.fox)).parts.map(it => it.id)
      crew.workshop.send(visiting(film.fox, ticked, 2))
    } else {
      crew.set_margin(0)
    }

    wait(15s)
    expect tab.is_visible("Start filming") and breaks(tab).is_empty()
  })
}

test "with any margin and at any stage, a shot's screen has just the diary's visits before it"
    with scenarios, test_tabs {
  set_time_limit(3m)
  stages: List<List<Event>> = [
    [],
    [:start(1, :ann)],
    [:log(1, :ann, 5, :keep_it)],
    [:log(2, :bo, 3, :keep_it), :move(3, 0), :start(4, :ann)],
  ]
  events = first_day + stages[each(0..stages.size)] + [:set_margin(each(0, 10, 100))]
  play(() => {
    var studio = open_studio(), diary = Diary {}
    for event in events {
      expect studio.answer_to(event) == :done and diary.note(event) == :done
    }

    tab = studio.crew.ann.open_tab("/")
    for shot, id in studio.shot_ids {
      tab.visit("/shots/{id}")
      expect (shot, tab.texts(css(".visit-break > *")))
        == (shot, diary.visits_to_warn_of(shot).flat_map(visit => in_words(visit, diary.margin)))
    }
  })
}

fn in_words(visit: PaperVisit, margin: Int) -> List<Text> {
  parts =
    visit.parts.map(it => "{visit.puppet}: {it.part}{if it.is_due { "" } else { " (early)" }}")
  ["Visit before {visit.before}"] + parts + ["It allows for the margin of {margin}%."]
}
