// The shots that are too long for a part, as the workshop's two sheets give them.
import calls { Edit }
import test_tabs { BrowserTab, css }
import server/scenarios { wait }
import ./adding_frames { film_first_shot }
import ./correcting { called }
import ./crew { Crew, logging, starting }
import ./main { play }
import ./repairs
import ./rows { ShotPlan }
import ./shots

const flag_of_050 =
  "Too long. Shot 050 has 301 frames, and Owl: Wing can stand only 300, even when fresh."

fn open_sheets(crew: Crew) -> List<BrowserTab> {
  ["/calls", "/visits"].map(address => crew.workshop.open_tab(address))
}

// Returns the flags once the sheets have caught up. Both have to have them, on screen and in print.
fn flags_on(sheets: [BrowserTab]) -> List<Text> {
  wait(15s)
  flags = sheets[0].texts(css(".flag"))
  for sheet in sheets {
    for is_printing in [true, false] {
      sheet.set_printing(is_printing)
      expect sheet.texts(css(".flag")) == flags
    }
  }

  flags
}

test "both sheets name a shot that's too long for a fresh part, and it adds no call or visit"
    with scenarios, test_tabs {
  play(() => {
    (crew, film) = film_first_shot()
    id = crew.add_shot("050", [film.owl], 301)
    sheets = open_sheets(crew)
    expect flags_on(sheets) == [flag_of_050]
    expect called(crew) == ["Tail before 040", "Neck before 040"]
    expect sheets[1].texts(css(".stats dt + dd")) == ["1", "2", "0%"]

    plan = ShotPlan { code: "050", title: "", cast: [film.owl], frames: 301 }
    _ = crew.producer.send(Server.shots.update(id, Edit.of(plan, ShotPlan { ..plan, frames: 300 })))
    expect flags_on(sheets).is_empty() and sheets.all(it => not it.screen().contains("050"))
  })
}

test "both sheets name it while the part is worn, repaired and on set, and stop once it's logged"
    with scenarios, test_tabs {
  play(() => {
    (crew, film) = film_first_shot()
    crew.correct(film.shots[0], "010", [film.fox, film.owl])
    id = crew.add_shot("050", [film.owl], 301)
    sheets = open_sheets(crew)
    expect crew.wear(film.owl) == [200] and called(crew).has("Wing before 050")
    expect flags_on(sheets) == [flag_of_050]

    crew.workshop.send(Server.repairs.record(film.wing, 1, ""))
    expect flags_on(sheets) == [flag_of_050] and not called(crew).has("Wing before 050")
    crew.ann.send(starting(id, [film.owl], at_risk: ["Owl: Wing"]))
    expect flags_on(sheets) == [flag_of_050]
    _ = crew.ann.send(logging(id, [film.owl], 301))
    expect flags_on(sheets).is_empty()
  })
}
