import calls { Seen }
import tasks
import server/scenarios { kill, start }
import ./crew { Crew, FoxFilm, hire, logging, visiting }
import ./main { play }
import ./people { invited }
import ./visits { planned }

fn film_first_shot() -> (Crew, FoxFilm) {
  crew = hire()
  film = crew.add_fox_film()
  _ = crew.ann.send(logging(film.shots[0], [film.fox], 200))
  (crew, film)
}

fn repaired(crew: Crew, film: FoxFilm) -> List<Text> {
  crew.ann.send(Server.repairs.of_puppet(film.fox)).map(it => it.part)
}

test "a visit gives each part an ordinary repair, which can be taken back alone" with scenarios {
  play(() => {
    (crew, film) = film_first_shot()
    later = "Fox before 050, after 040: Tail 600 due, Neck 600 early"
    expect planned(crew) == ["Fox before 020, free now: Tail 500 due, Neck 400 early", later]
    crew.workshop.send(visiting(film.fox, [film.tail, film.neck], 1, note: "New wire"))
    expect crew.wear(film.fox) == [0, 0, 200] and planned(crew) == [later]
    history = crew.ann.send(Server.repairs.of_puppet(film.fox))
    expect history.map(it => "{it.part} after {it.after_shot else ""}, {it.mender}: {it.note}")
      == ["Tail after 010, wen: New wire", "Neck after 010, wen: New wire"]

    crew.workshop.send(Server.repairs.take_back(Seen.of(history[1])))
    expect crew.wear(film.fox) == [0, 400, 200]
    expect planned(crew) == [
      "Fox before 040, after 030: Tail 400 early, Neck 800 due",
      "Fox before 070, after 060: Tail 600 due",
    ]
  })
}

test "a visit that's recorded late leaves the wear of the shots since" with scenarios {
  play(() => {
    (crew, film) = film_first_shot()
    _ = crew.ann.send(logging(film.shots[1], [film.fox], 210))
    breaks = crew.workshop.send(Server.visit_repairs.choices(film.fox)).breaks
    expect breaks.map(it => it.after_shot else "none") == ["020", "010", "none"]
    crew.workshop.send(visiting(film.fox, [film.tail, film.neck], breaks[1].number))
    expect crew.wear(film.fox) == [210, 210, 410]
    expect planned(crew) == [
      "Fox before 040, after 030: Tail 410 due, Neck 410 early",
      "Fox before 070, after 060: Tail 600 due",
    ]
  })
}

test "only the workshop records a visit, of at least one part, and each part once" with scenarios {
  play(() => {
    (crew, film) = film_first_shot()
    for person in [copy crew.producer, copy crew.ann] {
      expect person.send(visiting(film.fox, [film.tail], 1)) fails e and e.kind is :forbidden
    }

    expect crew.workshop.send(visiting(film.fox, [], 1)) fails e
      and e.message.starts_with("Nothing is ticked.")
    expect crew.workshop.send(visiting(film.fox, [film.tail, film.tail], 1)) fails e
      and e.message == "A part can only be in a visit once."
    expect crew.workshop.send(visiting(film.fox, [film.tail], 2)) fails e
      and e.message.contains("a break that has already come")
    expect repaired(crew, film).is_empty()
  })
}

test "a visit that's refused names each part that's in the way, and saves none" with scenarios {
  play(() => {
    (crew, film) = film_first_shot()
    wing = crew.add_part(crew.add_puppet("Owl"), "Wing", 300, worn: 10)
    expect crew.workshop.send(visiting(film.fox, [film.tail, wing], 0)) fails e
      and e.message == "Nothing was saved. Wing is another puppet's part."

    crew.workshop.send(Server.repairs.record(film.neck, 1, ""))
    expect crew.workshop.send(visiting(film.fox, [film.tail, film.neck, film.spine], 0)) fails e
      and e.message
        == "Nothing was saved. Neck already has a repair in that break or a later one. Spine had no wear before its first shot."
    expect repaired(crew, film) == ["Neck"]
  })
}

test "two people record visits that share a part, and only one visit is saved" with scenarios {
  play(() => {
    (crew, film) = film_first_shot()
    menders = [copy crew.workshop, invited("wyn", :workshop).0]
    recordings = [
      visiting(film.fox, [film.tail, film.neck], 1),
      visiting(film.fox, [film.spine, film.neck], 1),
    ]
    simulate(only: [], () => {
      replies = tasks.map_index(2, i => menders[i].post_call(recordings[i]))
      winner = replies.find_where(reply => reply.status() == 200) else panic("neither was saved")
      expect replies[1 - winner].contains("Neck already has a repair")
      expect crew.wear(film.fox) == if winner == 0 { [0, 0, 200] } else { [500, 0, 0] }
    })
  })
}

test "after a crash or a failed disk, a visit is saved whole or not at all, and never twice"
    with scenarios {
  play(() => {
    (crew, film) = film_first_shot()
    recording = visiting(film.fox, [film.tail, film.neck], 1)
    _ = simulate(() => crew.workshop.post_call(recording))
    kill()
    start([])
    saved = repaired(crew, film)
    expect saved.is_empty() or saved == ["Tail", "Neck"]
    again = crew.workshop.post_call(visiting(film.fox, [film.tail, film.neck], 1))
    expect (again.status() == 200) == saved.is_empty()
    expect repaired(crew, film) == ["Tail", "Neck"]
  })
}
