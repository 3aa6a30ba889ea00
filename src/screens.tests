// How the screens are laid out, and that their open forms stay as they are.
import test_tabs { BrowserTab, css }
import server/scenarios { TestClient, wait }
import ./helpers/accounts { invited, signed_in }
import ./helpers/busy_studio { busy_studio }
import ./helpers/crew { Crew, hire, logging, starting }
import ./helpers/films { add_film, film_first_shot }
import ./helpers/paper_diary { first_day }
import ./helpers/random_events
import ./helpers/readings { above_log_form, always_above_log_form }
import ./helpers/studio { open_studio }
import ./main { play }
import ./puppets { PuppetDetails }
import ./repairs

fn addresses(puppet_id: Str, shot_ids: [Text]) -> List<Text> {
  lists: List<Text> = ["/", "/?show=visits", "/calls", "/visits", "/puppets", "/log", "/people"]
  lists + ["/puppets/{puppet_id}"] + shot_ids.map(id => "/shots/{id}")
}

test "every screen fits on a phone" with scenarios, test_tabs {
  set_time_limit(3m)
  play(() => {
    studio = busy_studio()
    tab = signed_in("admin").open_tab("/")
    tab.resize(360, 740)
    for address in addresses(studio.vodnik, studio.shots[2..5]) {
      tab.visit(address)
      expect tab.is_visible("Sign out") and not tab.overflows_horizontally(css("html"))
    }
  })
}

test "a long shot number leaves room on a phone for the shot's title" with scenarios, test_tabs {
  play(() => {
    crew = hire()
    crew.ann.send(starting(crew.add_shot("SQ010_SH0020_V02", [], 100, title: "Millpond"), []))
    tab = crew.ann.open_tab("/")
    tab.resize(360, 740)
    title = tab.bounding_box(css(".shot-name strong"))
    expect title.width > title.height
  })
}

test "at every width, a shot's warnings are above the log form, and the rest isn't"
    with scenarios, test_tabs {
  set_time_limit(3m)
  play(() => {
    crew = hire()
    film = add_film(crew)
    crew.set_margin(50)
    tab = crew.ann.open_tab("/shots/{film.shots[2]}")
    expect always_above_log_form(tab) == [
      "Repair before 030",
      "Fox: Tail",
      "Owl: Wing",
      "Visit before 030",
      "Fox: Tail",
      "It allows for the margin of 50%.",
      "Visit before 030",
      "Owl: Wing",
      "It allows for the margin of 50%.",
      "Too long. Owl: Wing can stand only 200 frames, even when fresh.",
    ]

    crew.ann.send(starting(film.shots[1], [film.owl], at_risk: ["Owl: Wing"]))
    tab.visit("/shots/{film.shots[1]}")
    expect always_above_log_form(tab) == [
      "At risk. Owl: Wing will go 10 frames over its allowance.",
      "Tight. Owl: Wing can stand 200 frames when fresh, and with the margin this shot is 225.",
    ]

    _ = crew.ann.send(logging(film.shots[1], [film.owl], 150))
    _ = crew.bo.send(logging(film.shots[1], [film.owl], 160))
    tab.reload()
    expect always_above_log_form(tab)
      == ["The counts differ. The highest is used until a producer settles it."]
  })
}

test "a called repair is above the log form on a phone, either way up, a tablet and a desk"
    with scenarios, test_tabs {
  play(() => {
    (crew, film) = film_first_shot()
    for id in film.shots[1..3] { _ = crew.ann.send(logging(id, [film.fox], 200)) }
    tab = crew.ann.open_tab("/shots/{film.shots[3]}")
    for (width, height) in [(390, 800), (844, 390), (820, 1_180), (1_280, 800)] {
      tab.resize(width, height)
      expect (width, above_log_form(tab))
        == (width, ["Repair before 040", "Fox: Tail", "Fox: Neck"])
      expect tab.count(css(".repair-break")) == 1
    }
  })
}

test "the longest text that's accepted can be read on every screen" with scenarios, test_tabs {
  set_time_limit(3m)
  play(() => {
    (name, note) = ("M".repeat(60), "M".repeat(200))
    crew = Crew { ..hire(), ann: invited("long", :admin, full_name: "M".repeat(100)).0 }
    puppet = crew.workshop.send(Server.puppets.add(PuppetDetails { name, note }, none))
    part = crew.add_part(puppet, name, 999_999, worn: 1_000_000)
    shots = ["M", "N", "W"].map(
      letter => crew.add_shot(letter.repeat(16), [puppet], 1_000_000, title: note)
    )
    crew.ann.send(Server.repairs.record(part, 0, note))
    _ = crew.ann.send(logging(shots[0], [puppet], 1_000_000))
    _ = crew.bo.send(logging(shots[0], [puppet], 999_999))
    crew.ann.send(starting(shots[1], [puppet], at_risk: ["{name}: {name}"]))

    tab = crew.ann.open_tab("/")
    tab.resize(each(360, 1_280), 740)
    for address in addresses(puppet, shots) {
      tab.visit(address)
      expect tab.is_visible("Sign out")
      expect not tab.overflows_horizontally(css("html, .card, .shot-row, .wear-chart li"))

      // Nor is it made to fit by being squeezed to a few letters a line.
      for box in tab.bounding_boxes(css("h1, article h2:has(a), .cast, .part-name")) {
        expect box.width >= 100.0
      }
    }

    tab.visit("/puppets/{puppet}")
    tab.click("Record a visit")
    expect not tab.overflows_horizontally(css("html, .form-dialog, fieldset"))
  })
}

test "an open form keeps its fields, whatever the rest of the crew does" with scenarios, test_tabs {
  set_time_limit(5m)
  events = random_events.of_seed(each(random_events.seeds))
  play(() => {
    var studio = open_studio()
    for event in first_day { expect studio.answer_to(event) == :done }
    office = studio.crew.producer.open_tab("/shots/{studio.shot_ids[1]}")
    bench = studio.crew.workshop.open_tab("/puppets/{studio.puppet_ids[0]}")
    for event in events[..80] {
      if fields(office).is_empty() and office.is_visible("Edit shot") { office.click("Edit shot") }
      if fields(bench).is_empty() and bench.is_visible("More for 1") {
        bench.click("More for 1")
        bench.click("Edit part")
      }

      before = [fields(office), fields(bench)]
      if studio.answer_to(event) != :done { continue }
      wait(2s)

      // A form closes if there's no longer anything for it to edit.
      for i, after in [fields(office), fields(bench)] {
        if not after.is_empty() { expect (event, after) == (event, before[i]) }
      }
    }
  })
}

fn fields(tab: BrowserTab) -> List<Text> { tab.texts(css(".form-dialog label")) }
