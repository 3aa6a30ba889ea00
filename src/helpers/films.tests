// Small films, whose wear, calls and visits are worked out by hand.
import server/scenarios { wait }
import ./crew { Crew, hire, logging }

// Adds a fox whose tail stands 500 frames, and its shot 010 of 100 frames. Returns both ids.
pub fn add_fox_and_shot(crew: Crew) -> (Text, Text) {
  fox = crew.add_puppet("Fox")
  crew.add_part(fox, "Tail", 500)
  (fox, crew.add_shot("010", [fox], 100))
}

pub data Film { fox: Text, owl: Text, tail: Text, wing: Text, shots: List<Text> }

// The wear at the end of each shot is as below, and * marks a repair before it.
//
//   Shot  Frames  Fox's tail (500)  Fox's neck (2,000)  Owl's wing (200)
//   now           100               0                   60
//   010   300     400               300
//   020   150                                           *150
//   030   250     *250              550                 *250, too long
//   040   200     450               750
pub fn add_film(crew: Crew) -> Film {
  (owl, fox) = (crew.add_puppet("Owl"), crew.add_puppet("Fox"))
  (tail, wing) =
    (crew.add_part(fox, "Tail", 500, worn: 100), crew.add_part(owl, "Wing", 200, worn: 60))
  crew.add_part(fox, "Neck", 2_000)
  shot_ids: List<Text> = [
    crew.add_shot("010", [fox], 300),
    crew.add_shot("020", [owl], 150),
    crew.add_shot("030", [fox, owl], 250),
    crew.add_shot("040", [fox], 200),
  ]

  Film { fox, owl, tail, wing, shots: shot_ids }
}

// The fox has a fresh tail that stands 600 frames, and a neck that stands 900 and came with 200.
// It's alone in 010 to 040, each planned at 200, and Ann has logged 010 at that. The owl is in no
// shot.
pub fn film_first_shot() -> (Crew, Film) {
  crew = hire()
  (fox, owl) = (crew.add_puppet("Fox"), crew.add_puppet("Owl"))
  (tail, wing) = (crew.add_part(fox, "Tail", 600), crew.add_part(owl, "Wing", 300))
  crew.add_part(fox, "Neck", 900, worn: 200)
  shots = List.filled_by(4, i => crew.add_shot("0{i + 1}0", [fox], 200))
  _ = crew.ann.send(logging(shots[0], [fox], 200))
  (crew, Film { fox, owl, tail, wing, shots })
}

// The fox's tail stands 600 frames, and the owl's wing 500. The fox is alone in 010 and 020, which
// took 300 and 400, and in 030, which is planned at 250.
pub fn film_two_shots() -> (Crew, Film) {
  crew = hire()
  (fox, owl) = (crew.add_puppet("Fox"), crew.add_puppet("Owl"))
  (tail, wing) = (crew.add_part(fox, "Tail", 600), crew.add_part(owl, "Wing", 500))
  ids: List<Text> = [
    crew.add_shot("010", [fox], 280, title: "Froest"),
    crew.add_shot("020", [fox], 380),
    crew.add_shot("030", [fox], 250),
  ]

  for i, frames in [300, 400] {
    _ = crew.ann.send(logging(ids[i], [fox], frames))
    wait(1s)
  }

  (crew, Film { fox, owl, tail, wing, shots: ids })
}

// Adds an owl whose fresh wing stands 500 frames. Returns the ids of its four shots, of which the
// first two are a frame apart, on either side of what a margin of 10 leaves room for.
pub fn add_owls_long_shots(crew: Crew) -> List<Text> {
  owl = crew.add_puppet("Owl")
  crew.add_part(owl, "Wing", 500)
  [
    crew.add_shot("110", [owl], 454),
    crew.add_shot("120", [owl], 455),
    crew.add_shot("130", [owl], 501),
    crew.add_shot("140", [owl], 10),
  ]
}

pub data FoxFilm { fox: Text, tail: Text, neck: Text, spine: Text, shots: List<Text> }

// The fox is alone in seven shots of 200 frames, 010 to 070. Its visits are before 020 and 050.
pub fn add_fox_film(crew: Crew) -> FoxFilm {
  fox = crew.add_puppet("Fox")
  FoxFilm {
    fox,
    tail: crew.add_part(fox, "Tail", 600, worn: 300),
    neck: crew.add_part(fox, "Neck", 900, worn: 200),
    spine: crew.add_part(fox, "Spine", 2_000),
    shots: List.filled_by(7, i => crew.add_shot("0{i + 1}0", [fox], 200)),
  }
}

// The same, once Ann has logged 010 at 200, so the first visit can be made now.
pub fn film_until_first_visit() -> (Crew, FoxFilm) {
  crew = hire()
  film = add_fox_film(crew)
  _ = crew.ann.send(logging(film.shots[0], [film.fox], 200))
  (crew, film)
}
