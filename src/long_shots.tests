// The shots that are too long for a part, as the workshop's two sheets give them.
import calls { Edit }
import test_tabs { BrowserTab, css }
import server/scenarios { wait }
import ./helpers/crew { Crew, logging, starting }
import ./helpers/films { film_first_shot }
import ./helpers/paper_diary { Event, Plan, first_day }
import ./helpers/random_events
import ./helpers/readings { called }
import ./helpers/studio { open_studio }
import ./main { play }
import ./repairs
import ./rows { ShotPlan }
import ./shots

const flag_of_050 =
  "Too long. Shot 050 has 301 frames, and Owl: Wing can stand only 300, even when fresh."

fn open_sheets(crew: Crew) -> List<BrowserTab> {
  ["/calls", "/visits"].map(address => crew.workshop.open_tab(address))
}

// Returns the flags once the sheets have caught up. Both have to have them, on screen and in print.
fn flags_on(sheets: [BrowserTab]) -> List<Text> {
  wait(15s)
  flags = sheets[0].texts(css(".flag"))
  for sheet in sheets {
    for is_printing in [true, false] {
      sheet.set_printing(is_printing)
      expect sheet.texts(css(".flag")) == flags
    }
  }

  flags
}

test "both sheets name a shot that's too long for a fresh part, and it adds no call or visit"
    with scenarios, test_tabs {
  play(() => {
    (crew, film) = film_first_shot()
    id = crew.add_shot("050", [film.owl], 301)
    sheets = open_sheets(crew)
    expect flags_on(sheets) == [flag_of_050]
    expect called(crew) == ["Tail before 040", "Neck before 040"]
    expect sheets[1].texts(css(".stats dt + dd")) == ["1", "2", "0%"]

    plan = ShotPlan { code: "050", title: "", cast: [film.owl], frames: 301 }
    _ = crew.producer.send(Server.shots.update(id, Edit.of(plan, ShotPlan { ..plan, frames: 300 })))
    expect flags_on(sheets).is_empty() and sheets.all(it => not it.screen().contains("050"))
  })
}

test "both sheets name it while the part is worn, repaired and on set, and stop once it's logged"
    with scenarios, test_tabs {
  play(() => {
    (crew, film) = film_first_shot()
    crew.correct(film.shots[0], "010", [film.fox, film.owl])
    id = crew.add_shot("050", [film.owl], 301)
    sheets = open_sheets(crew)
    expect crew.wear(film.owl) == [200] and called(crew).has("Wing before 050")
    expect flags_on(sheets) == [flag_of_050]

    crew.workshop.send(Server.repairs.record(film.wing, 1, ""))
    expect flags_on(sheets) == [flag_of_050] and not called(crew).has("Wing before 050")
    crew.ann.send(starting(id, [film.owl], at_risk: ["Owl: Wing"]))
    expect flags_on(sheets) == [flag_of_050]
    _ = crew.ann.send(logging(id, [film.owl], 301))
    expect flags_on(sheets).is_empty()
  })
}

test "a shot that's too long for two puppets is flagged in the order of their names"
    with scenarios, test_tabs {
  play(() => {
    (crew, film) = film_first_shot()
    crew.add_shot("050", [film.owl, film.fox], 700)
    tab = crew.producer.open_tab("/")
    expect tab.texts(css(".stats :is(dt, dd)"))[4..]
      == ["Repairs called", "3", "Shots too long", "1"]
    expect tab.texts(css(".flag")) == [
      "Too long. Fox: Tail can stand only 600 frames, even when fresh.",
      "Too long. Owl: Wing can stand only 300 frames, even when fresh.",
    ]

    sheets = open_sheets(crew)
    expect flags_on(sheets) == [
      "Too long. Shot 050 has 700 frames, and Fox: Tail can stand only 600, even when fresh.",
      "Too long. Shot 050 has 700 frames, and Owl: Wing can stand only 300, even when fresh.",
    ]
    expect sheets[0].texts(css(".slate, .part-name, .part-name + small")) == [
      "040",
      "Fox: Tail",
      "Fox: Neck",
      "050",
      "Fox: Tail",
      "The shot is too long even for a fresh one",
    ]
  })
}

// Reads the Schedule from top to bottom, and words each "Too long" flag as a sheet would.
fn flags_of_schedule(tab: BrowserTab) -> List<Text> {
  var flags = List<Text>(), shot = ""
  for text in tab.texts(css(".shots :is(.slate, .frames, .flag)")) {
    if text.strip_prefix("Too long. ") is some(rest) {
      flags.push("Too long. Shot {shot}, and {rest.cut_text(" frame").0}, even when fresh.")
    } else if text.to_int() is not none {
      shot = copy text
    } else if text.bytes[0].is_digit() {
      shot += " has {text}"
    }
  }

  flags
}

test "all through a shoot, both sheets have just the Schedule's flags, in its order"
    with scenarios, test_tabs {
  set_time_limit(5m)

  // A shot on set heads the Schedule, though it's after another in the running order.
  opening: List<Event> = [:edit_shot(4, Plan { cast: :first, frames: 11 }), :start(4, :ann)]
  events = first_day + opening + random_events.of_seed(each(random_events.seeds))
  play(() => {
    var studio = open_studio()
    tab = studio.crew.workshop.open_tab("/")
    for stretch in events.chunks(first_day.size + opening.size) {
      for event in stretch { _ = studio.answer_to(event) }
      tab.visit("/")
      flags = flags_of_schedule(tab)
      for address in ["/calls", "/visits"] {
        tab.visit(address)
        expect (address, tab.texts(css(".flag"))) == (address, flags)
      }
    }
  })
}
