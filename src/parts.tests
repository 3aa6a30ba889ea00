import server/scenarios
import ./crew { hire }
import ./main { play }

test "a part's name is only unique within its puppet" with scenarios {
  play(() => {
    crew = hire()
    (fox, owl) = (crew.add_puppet("Fox"), crew.add_puppet("Owl"))
    crew.add_part(fox, "Neck", 500)
    crew.add_part(owl, "Neck", 500)
    expect crew.add_part(fox, "neck", 900) fails e
      and e.message == "This puppet already has a part called Neck."
  })
}

test "an edit from an old screen doesn't undo a newer one" with scenarios {
  play(() => {
    crew = hire()
    tail = crew.add_part(crew.add_puppet("Fox"), "Tail", 500)
    was = PartDetails { name: "Tail", allowance: 500 }
    _ = crew.workshop.send(Server.parts.update(tail, Edit.of(was, PartDetails {
      ..was,
      allowance: 300,
    })))

    renaming = Server.parts.update(tail, Edit.of(was, PartDetails { ..was, name: "Brush" }))
    expect crew.workshop.send(renaming) fails e and e.code == "changed_elsewhere"
  })
}
