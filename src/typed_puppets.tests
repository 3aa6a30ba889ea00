// A puppet's name that's typed into a shot's form, and is still in its field when the form is sent.
import test_tabs { BrowserTab, css }
import server/scenarios
import ./adding_frames { film_first_shot }
import ./correcting { called }
import ./crew { Crew }
import ./main { play }
import ./schedule

const field = "Puppets in the shot"

fn begin_shot_050(crew: Crew) -> BrowserTab {
  tab = crew.producer.open_tab("/")
  tab.click("New shot")
  tab.type("Shot number", "050")
  tab.type("Planned frames", "500")
  tab
}

fn cast_of(crew: Crew, id: Str) -> List<Text> {
  crew.ann.send(Server.schedule.sheet(id)).shot.plan.cast
}

test "a new shot has the puppet that's typed, after Escape and Enter or Shift+Enter"
    with scenarios, test_tabs {
  play(() => {
    (crew, _) = film_first_shot()
    tab = begin_shot_050(crew)
    tab.type(field, "Fox")
    for key in each("escape enter", "shift+enter").words() { tab.press(key) }
    expect tab.texts(css(".cast")) == ["Fox", "Fox", "Fox", "Fox"]
    expect called(crew) == ["Tail before 040", "Neck before 040", "Tail before 050"]
  })
}

test "a name that's no puppet's is marked by those keys, and the shot isn't saved"
    with scenarios, test_tabs {
  play(() => {
    (crew, _) = film_first_shot()
    tab = begin_shot_050(crew)
    tab.type(field, "Fo")
    for key in each("escape enter", "shift+enter").words() { tab.press(key) }
    expect tab.screen().contains("Fo (not listed)") and tab.is_visible("Add shot")
    expect tab.texts(css(".slate")) == ["020", "030", "040"]
  })
}

test "a correction or an edit gains the puppet that's typed, after Escape and Enter"
    with scenarios, test_tabs {
  play(() => {
    (crew, film) = film_first_shot()
    for i, button in ["Correct shot", "Edit shot"] {
      tab = crew.producer.open_tab("/shots/{film.shots[i]}")
      tab.click(button)
      tab.type(field, "Owl")
      for key in ["escape", "enter"] { tab.press(key) }
      expect cast_of(crew, film.shots[i]) == [film.fox, film.owl] and crew.wear(film.owl) == [200]
    }
  })
}
