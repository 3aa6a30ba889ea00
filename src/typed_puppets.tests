// A puppet's name that's typed into a shot's form, and isn't picked from the list.
import test_tabs { BrowserTab, css, role }
import server/scenarios { stored_rows }
import ./helpers/crew { Crew, hire, logging }
import ./helpers/films { add_fox_and_shot, film_first_shot }
import ./helpers/readings { called }
import ./main { play }
import ./schedule

const field = "Puppets in the shot"

fn cast_of(crew: Crew, id: Str) -> List<Text> {
  crew.ann.send(Server.schedule.sheet(id)).shot.plan.cast
}

test "a puppet whose name is typed is in the shot, though it wasn't picked from the list"
    with scenarios, test_tabs {
  play(() => {
    crew = hire()
    crew.add_puppet("Fox")
    tab = crew.begin_new_shot("010", 100)
    tab.type(field, "Fox")
    tab.click("Add shot")
    expect tab.texts(css(".cast")) == ["Fox"]
  })
}

test "however the field is left, a shot is saved with just the puppet that was named, or not at all"
    with scenarios, test_tabs {
  set_time_limit(3m)
  play(() => {
    crew = hire()
    for name in ["Arctic fox", "Fox", "Fox, wet", "Liška", "Liska"] { crew.add_puppet(name) }
    cases: List<(Text, List<Text>)> = [
      ("Fox", ["Fox"]),
      ("Fox, wet", ["Fox, wet"]),
      (" LIŠKA ", ["Liška"]),
      ("Fix", []),
    ]
    (typed, casts) = cases[each(0..cases.size)]
    tab = crew.begin_new_shot("010", 100)
    tab.type(field, typed)
    tab.press(each("enter", "tab"))
    tab.press_in("Shot number", "enter")
    expect tab.texts(css(".cast")) == casts
    expect tab.screen().contains("(not listed)") == casts.is_empty()
  })
}

test "a name that's typed into an edit joins the shot's puppets, once" with scenarios, test_tabs {
  play(() => {
    crew = hire()
    ((fox, id), owl) = (add_fox_and_shot(crew), crew.add_puppet("Owl"))
    tab = crew.producer.open_tab("/shots/{id}")
    tab.click("Edit shot")
    for name in ["owl", "fox", " "] {
      tab.type(field, name)
      tab.press("tab")
    }

    tab.press_in("Shot number", "enter")
    expect cast_of(crew, id) == [fox, owl]
  })
}

test "a new shot has the puppet that's typed, after Escape and Enter or Shift+Enter"
    with scenarios, test_tabs {
  play(() => {
    (crew, _) = film_first_shot()
    tab = crew.begin_new_shot("050", 500)
    tab.type(field, "Fox")
    for key in each("escape enter", "shift+enter").words() { tab.press(key) }
    expect tab.texts(css(".cast")) == ["Fox", "Fox", "Fox", "Fox"]
    expect called(crew) == ["Tail before 040", "Neck before 040", "Tail before 050"]
  })
}

test "a name that's no puppet's is marked by those keys, and the shot isn't saved"
    with scenarios, test_tabs {
  play(() => {
    (crew, _) = film_first_shot()
    tab = crew.begin_new_shot("050", 500)
    tab.type(field, "Fo")
    for key in each("escape enter", "shift+enter").words() { tab.press(key) }
    expect tab.screen().contains("Fo (not listed)") and tab.is_visible("Add shot")
    expect tab.texts(css(".slate")) == ["020", "030", "040"]
  })
}

test "a correction or an edit gains the puppet that's typed, after Escape and Enter"
    with scenarios, test_tabs {
  play(() => {
    (crew, film) = film_first_shot()
    for i, button in ["Correct shot", "Edit shot"] {
      tab = crew.producer.open_tab("/shots/{film.shots[i]}")
      tab.click(button)
      tab.type(field, "Owl")
      for key in ["escape", "enter"] { tab.press(key) }
      expect cast_of(crew, film.shots[i]) == [film.fox, film.owl] and crew.wear(film.owl) == [200]
    }
  })
}

table Form   | opener: Str    | sender: Str {
  adding     | "New shot"     | "Add shot"
  editing    | "Edit shot"    | "Save"
  correcting | "Correct shot" | "Save"
}

// A `bare_submit` has no key and doesn't leave the field, so it stands for any way that isn't here.
type Sending = escape_enter | shift_enter | click | tap | from_another_field | bare_submit

fn send(tab: BrowserTab, form: Form, sending: Sending) {
  match sending {
    :escape_enter => for key in ["escape", "enter"] { tab.press(key) }
    :shift_enter => tab.press("shift+enter")
    :click => tab.click(form.sender)
    :tap => tab.tap(form.sender)
    :from_another_field => tab.press_in("Shot number", "enter")
    :bare_submit => tab.fire_event(css(".form-dialog form"), "submit")
  }
}

test "however any form is sent, the shot is saved with the puppet that's typed, or not at all"
    with scenarios, test_tabs {
  set_time_limit(5m)
  play(() => {
    crew = hire()
    (fox, owl) = (crew.add_puppet("Fox"), crew.add_puppet("Owl"))
    (coming, finished) = (crew.add_shot("020", [fox], 200), crew.add_shot("010", [fox], 200))
    _ = crew.ann.send(logging(finished, [fox], 200))
    form = each(Form.all)
    tab = match form {
      :adding => crew.begin_new_shot("050", 500)
      :editing => crew.producer.open_tab("/shots/{coming}")
      :correcting => crew.producer.open_tab("/shots/{finished}")
    }

    if form == :adding {
      tab.type(field, "Fox")
      tab.click(role(:option, "Fox"))
    } else {
      tab.click(form.opener)
    }

    // "Ow" has a suggestion, "Fo" only matches a puppet that's chosen, and "Bear" matches none.
    cases: List<(Text, List<Text>?)> = [
      (" owl ", [fox, owl]),
      ("Fox", [fox]),
      ("Ow", none),
      ("Fo", none),
      ("Bear", none),
    ]
    (typed, cast) = cases[each(0..cases.size)]
    before = stored_rows("shots")
    tab.type(field, typed)
    send(tab, form, each(Sending.all))
    if cast is some(wanted) {
      order = crew.ann.send(Server.schedule.running_order())
      id = if form == :correcting { finished } else { order[order.size - 1].id }
      expect not tab.is_visible(field) and cast_of(crew, id) == wanted
    } else {
      expect tab.screen().contains("{typed} (not listed)") and stored_rows("shots") == before
    }
  })
}
