// Correcting a finished shot, in a small film that's worked out by hand.
import server/scenarios { wait }
import ./call_sheet
import ./crew { Crew, Film, hire, logging }
import ./finished
import ./main { play }
import ./repairs

// The fox's tail stands 600 frames, and the owl's wing 500. The fox is alone in 010 and 020, which
// took 300 and 400, and in 030, which is planned at 250.
fn film_two_shots() -> (Crew, Film) {
  crew = hire()
  (fox, owl) = (crew.add_puppet("Fox"), crew.add_puppet("Owl"))
  (tail, wing) = (crew.add_part(fox, "Tail", 600), crew.add_part(owl, "Wing", 500))
  ids: List<Text> = [
    crew.add_shot("010", [fox], 280, title: "Froest"),
    crew.add_shot("020", [fox], 380),
    crew.add_shot("030", [fox], 250),
  ]

  for i, frames in [300, 400] {
    _ = crew.ann.send(logging(ids[i], [fox], frames))
    wait(1s)
  }

  (crew, Film { fox, owl, tail, wing, shots: ids })
}

fn called(crew: Crew) -> List<Text> {
  breaks = crew.workshop.send(Server.call_sheet.current()).breaks
  breaks.flat_map(it => it.calls.map(call => "{call.part.name} before {it.before.code}"))
}

fn repaired_after(crew: Crew, puppet_id: Str) -> List<Text?> {
  crew.workshop.send(Server.repairs.of_puppet(puppet_id)).map(it => it.after_shot)
}

test "a corrected shot stays before the repair and the shot that followed it" with scenarios {
  play(() => {
    (crew, film) = film_two_shots()
    crew.workshop.send(Server.repairs.record(film.tail, 1, ""))
    crew.correct(film.shots[0], "011", [film.fox], title: "Forest")
    expect crew.wear(film.fox) == [400]
    expect called(crew) == ["Tail before 030"] and repaired_after(crew, film.fox) == ["011"]

    log = crew.ann.send(Server.finished.list()).sorted_by(it => it.logged_at)
    expect log.map(it => (it.code, it.title)) == [("011", "Forest"), ("020", "")]
  })
}

test "a repair that's recorded after a correction leaves the wear of the shots since"
    with scenarios {
  play(() => {
    (crew, film) = film_two_shots()
    crew.correct(film.shots[0], "010", [film.fox], title: "Forest")
    expect crew.wear(film.fox) == [700]

    breaks = crew.workshop.send(Server.repairs.choices(film.tail)).breaks
    chosen = breaks.first_where(it => it.after_shot == "010") else panic("it isn't offered")
    crew.workshop.send(Server.repairs.record(film.tail, chosen.number, ""))
    expect crew.wear(film.fox) == [400]
    expect called(crew) == ["Tail before 030"]
  })
}
