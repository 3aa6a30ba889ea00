fn worn(wear: Int, allowance: Frames) -> WornPart { WornPart { wear, allowance } }

// Each repair, as the position of the shot that it's before, the part's position, and its wear.
fn repairs_of(parts: [WornPart], shots: [Int]) -> List<Text> {
  visits = place(parts, shots)
  var repairs = List<Text>()
  for i in 0..shots.size {
    for number, part in parts {
      if listings(part, shots, visits)[i] is some(it) {
        repairs.push("{i}: part {number} at {it.wear}, {if it.is_due { "due" } else { "early" }}")
      }
    }
  }

  repairs
}

test "a part may reach its allowance, but not pass it by a frame" {
  expect repairs_of([worn(40, 100)], [30, 30]).is_empty()
  expect repairs_of([worn(40, 100)], [30, 31]) == ["1: part 0 at 70, due"]
}

test "a part is repaired early only if it wouldn't last until the next visit" {
  expect repairs_of([worn(100, 100), worn(100, 200)], [50, 50, 50])
    == ["0: part 0 at 100, due", "2: part 0 at 100, due", "2: part 1 at 200, due"]
  expect repairs_of([worn(100, 100), worn(101, 200)], [50, 50, 50])
    == ["0: part 0 at 100, due", "0: part 1 at 101, early", "2: part 0 at 100, due"]
}

test "a fresh part neither brings a visit nor is listed at one, however long the shot" {
  expect repairs_of([worn(0, 100)], [101]).is_empty()
  expect repairs_of([worn(0, 100), worn(1, 100)], [101, 1])
    == ["0: part 1 at 1, due", "1: part 0 at 101, due", "1: part 1 at 101, due"]
}

test "a puppet with no parts or no coming shots has no visits" {
  expect place([], [500, 500]) == [false, false]
  expect place([worn(130, 100)], []).is_empty()
}

// Whether each used part lasts each shot, if all are repaired wherever `choice` has a bit set.
fn all_last(parts: [WornPart], shots: [Int], choice: Int) -> Bool {
  for part in parts {
    var total = part.wear
    for i, frames in shots {
      if (choice >> i) % 2 == 1 { total = 0 }
      if total > 0 and total + frames > part.allowance { return false }
      total += frames
    }
  }

  true
}

test "in every small film, the parts last, and no other choice of breaks has fewer visits" {
  kinds = [worn(0, 2), worn(0, 5), worn(1, 3), worn(2, 4), worn(3, 7), worn(6, 5)]
  parts = [kinds[each(0..6)], kinds[each(0..6)]]
  for film in 0..243 {
    shots = List.filled_by(5, i => 1 + film / 3.pow(i) % 3)
    visits = place(parts, shots)
    choices = List.filled_by(32, choice => Int(choice)).filter(it => all_last(parts, shots, it))
    expect choices.map(choice => Int(choice.count_ones())).min() == visits.count(it => it)

    for part in parts {
      var total = part.wear
      for i, listing in listings(part, shots, visits) {
        total = if listing is none { total + shots[i] } else { shots[i] }
        expect total <= part.allowance or shots[i] > part.allowance
      }
    }
  }
}
