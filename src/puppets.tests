import test_tabs { css }
import server/scenarios
import ./helpers/accounts { signed_in }
import ./helpers/crew { hire, starting }
import ./helpers/films { add_film, film_first_shot }
import ./main { play }

test "a new studio has no puppets" with scenarios, test_tabs {
  play(() => {
    expect signed_in("admin").open_tab("/puppets").is_visible("No puppets yet")
  })
}

test "two puppets can't share a name" with scenarios {
  play(() => {
    crew = hire()
    crew.add_puppet("Liška")
    expect crew.add_puppet(" LIŠKA") fails e
      and e.message == "There's already a puppet called Liška."
  })
}

test "a double has its own fresh parts" with scenarios {
  play(() => {
    crew = hire()
    fox = crew.add_puppet("Fox")
    crew.add_part(fox, "Tail", 500, worn: 80)
    double = crew.workshop.send(Server.puppets.add(PuppetDetails { name: "Fox B", note: "" }, fox))
    expect crew.wear(fox) == [80] and crew.wear(double) == [0]

    crew.workshop.send(Server.puppets.remove(Seen.of(crew.ann.send(Server.puppets.one(fox)))))
    expect crew.wear(double) == [0]
    expect crew.wear(fox) fails e and e.message == "That puppet has been removed."
  })
}

test "a puppet isn't removed from a screen that missed its new part" with scenarios {
  play(() => {
    crew = hire()
    seen = crew.workshop.send(Server.puppets.one(crew.add_puppet("Fox")))
    crew.add_part(seen.id, "Tail", 500)
    expect crew.workshop.send(Server.puppets.remove(Seen.of(seen))) fails e
      and e.code == "changed_elsewhere"
  })
}

test "the workshop adds, renames and removes a puppet" with scenarios, test_tabs {
  play(() => {
    tab = hire().workshop.open_tab("/puppets")
    tab.click("New puppet")
    tab.type("Name", "Fox")
    tab.click("Add puppet")
    tab.click("More for Fox")
    tab.click("Edit puppet")
    tab.type("Name", "Vixen")
    tab.click("Save")
    expect tab.texts(css("h1")) == ["Vixen"]

    tab.click("More for Vixen")
    tab.click("Remove puppet")
    tab.click("Remove")
    expect tab.is_visible("No puppets yet")
  })
}

test "puppets are listed by name with their wear, and found without accents"
    with scenarios, test_tabs {
  play(() => {
    crew = hire()
    crew.add_part(crew.add_puppet("Liška"), "Tail", 2_000, worn: 500)
    crew.add_part(crew.add_puppet("Čert"), "Neck", 100, worn: 130)
    tab = crew.ann.open_tab("/puppets")
    expect tab.texts(css("article h2")) == ["Čert", "Liška"] and not tab.is_visible("New puppet")
    expect tab.texts(css(".wear-meter .number")) == ["130 / 100", "500 / 2,000"]
    expect tab.texts(css(".wear-meter.over .number")) == ["130 / 100"]

    tab.type("Find a puppet", "lisk")
    expect tab.texts(css("article h2")) == ["Liška"]
    expect tab.attribute(css(".fill"), "style")?.contains("25%") == true
  })
}

test "a puppet's card says where it is, and the shot that each repair has to come before"
    with scenarios, test_tabs {
  play(() => {
    crew = hire()
    film = add_film(crew)
    crew.ann.send(starting(film.shots[0], [film.fox]))
    tab = crew.ann.open_tab("/puppets")
    expect tab.texts(css("article .badge, article .warning"))
      == ["On set in 010", "Repair before 030", "Repair before 020"]
  })
}

test "a double that's added by the form has fresh parts, and nothing to repair"
    with scenarios, test_tabs {
  play(() => {
    (crew, film) = film_first_shot()
    tab = crew.workshop.open_tab("/puppets")
    tab.click("New puppet")
    tab.type("Name", "Fox B")
    tab.type("Parts", "Same as Fox, but fresh")
    tab.click("Add puppet")
    expect tab.texts(css("h1, .part-card :is(h2, .number)"))
      == ["Fox B", "Tail", "0 / 600", "Neck", "0 / 900"]
    expect tab.is_visible("No visit is planned.") and not tab.screen().contains("Record")
    expect crew.wear(film.fox) == [200, 400]
  })
}
