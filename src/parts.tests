import test_tabs { css }
import server/scenarios { wait }
import ./helpers/crew { hire, logging }
import ./helpers/films { add_film }
import ./main { play }
import ./repairs

test "a part's name is only unique within its puppet" with scenarios {
  play(() => {
    crew = hire()
    (fox, owl) = (crew.add_puppet("Fox"), crew.add_puppet("Owl"))
    crew.add_part(fox, "Neck", 500)
    crew.add_part(owl, "Neck", 500)
    expect crew.add_part(fox, "neck", 900) fails e
      and e.message == "This puppet already has a part called Neck."
  })
}

test "an edit from an old screen doesn't undo a newer one" with scenarios {
  play(() => {
    crew = hire()
    tail = crew.add_part(crew.add_puppet("Fox"), "Tail", 500)
    was = PartDetails { name: "Tail", allowance: 500 }
    _ = crew.workshop.send(Server.parts.update(tail, Edit.of(was, PartDetails {
      ..was,
      allowance: 300,
    })))

    renaming = Server.parts.update(tail, Edit.of(was, PartDetails { ..was, name: "Brush" }))
    expect crew.workshop.send(renaming) fails e and e.code == "changed_elsewhere"
  })
}

test "the workshop adds, edits and removes a part, and is told of its slips"
    with scenarios, test_tabs {
  play(() => {
    crew = hire()
    tab = crew.workshop.open_tab("/puppets/{crew.add_puppet("Fox")}")
    tab.type("New part", "Tail")
    tab.type("Frames it can stand", "0")
    tab.type("Earlier wear in frames", "120")
    tab.click("Add part")
    expect tab.is_visible("Enter a number of frames from 1 to 1,000,000.")
    tab.type("Frames it can stand", "500")
    tab.click("Add part")
    expect tab.is_visible("380 left") and tab.value("New part") == "" and tab.is_focused("New part")

    tab.click("More for Tail")
    tab.click("Edit part")
    tab.type("Allowance", "100")
    tab.click("Save")
    expect tab.is_visible("20 over")

    tab.click("More for Tail")
    tab.click("Remove part")
    tab.click("Remove")
    expect tab.is_visible("No parts yet")
  })
}

test "a part's chart has a bar for each of its shots, and the repair between two"
    with scenarios, test_tabs {
  play(() => {
    crew = hire()
    tab = crew.ann.open_tab("/puppets/{add_film(crew).fox}")
    tail = ":not(.part-card) + .part-card"
    expect tab.texts(css("{tail} .code")) == ["Now", "010", "030", "040"]
    expect tab.texts(css("{tail} .total")) == ["100", "400", "250", "450"]
    expect tab.texts(css(".next-repair")) == ["Repair before 030"]
    expect tab.texts(css(".repair + li .code")) == ["030"]

    // The line is at 80%, so 400 of 500 frames is at 64%, and 100 at 16%.
    expect tab.attribute(css("{tail} li:nth-child(2) .whole"), "style")?.contains("64%") == true
    expect tab.attribute(css("{tail} li:nth-child(2) .carried"), "style")?.contains("16%") == true
  })
}

test "a long chart is drawn in stretches, but names a repair beyond the first"
    with scenarios, test_tabs {
  play(() => {
    crew = hire()
    fox = crew.add_puppet("Fox")
    crew.add_part(fox, "Tail", 410)
    for number in 1..=42 { crew.add_shot("{number}", [fox], 10) }
    tab = crew.ann.open_tab("/puppets/{fox}")
    expect tab.count(css("a.code")) == 40 and tab.is_visible("Repair before 42")
    tab.click("Later shots for Tail")
    expect tab.count(css("a.code")) == 42 and not tab.is_visible("Later shots for Tail")
  })
}

test "earlier wear can still be typed, if the part's first repair is recorded meanwhile"
    with scenarios, test_tabs {
  play(() => {
    crew = hire()
    film = add_film(crew)
    tab = crew.workshop.open_tab("/puppets/{film.fox}")
    tab.click("More for Tail")
    tab.click("Edit part")
    tab.type("Allowance", "300")
    tab.type("Earlier wear", "")
    crew.workshop.send(Server.repairs.record(film.tail, 0, ""))
    wait(15s)
    tab.type("Earlier wear", "90")
    tab.click("Save")
    expect tab.is_visible("300 left")
  })
}

test "a part that's listed mid-film takes the logged wear, and its form says how to make it fresh"
    with scenarios, test_tabs {
  play(() => {
    crew = hire()
    fox = crew.add_puppet("Fox")
    _ = crew.ann.send(logging(crew.add_shot("010", [fox], 100), [fox], 120))
    tab = crew.workshop.open_tab("/puppets/{fox}")
    expect tab.screen().contains("A newly fitted part is made fresh by recording a repair.")
    tab.type("New part", "Hand")
    tab.type("Frames it can stand", "500")
    tab.click("Add part")
    expect tab.texts(css(".wear-meter .number")) == ["120 / 500"]
    tab.click("Record a repair of Hand")
    tab.click("Record repair")
    expect tab.texts(css(".wear-meter .number")) == ["0 / 500"]
  })
}
