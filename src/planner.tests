// The positions of the shots that a repair comes before, for a part that stands 100 frames.
fn repaired_before(wear: Int, shots: [Frames]) -> List<Int> {
  var positions = List<Int>()
  for i, step in project(wear, 100, shots) {
    if step.is_repaired_first { positions.push(i) }
  }

  positions
}

test "a part may reach its allowance, but not pass it by a frame" {
  expect repaired_before(40, [30, 30]).is_empty()
  expect repaired_before(40, [30, 31]) == [1]
  expect repaired_before(40, [30, 30, 1]) == [2]
}

test "a part is repaired as often as it needs" {
  expect repaired_before(90, [20, 70, 20, 80, 5]) == [0, 2, 4]
}

test "a part that's already over is repaired before its next shot, if it has one" {
  expect repaired_before(130, [1, 1]) == [0]
  expect repaired_before(130, []).is_empty()
}

test "a shot that's too long is flagged, begins with a fresh part, and wears it out" {
  expect project(0, 100, [100, 101, 1]).map(step => step.is_too_long) == [false, true, false]
  expect repaired_before(0, [100, 101, 1]) == [1, 2]
  expect repaired_before(0, [101]).is_empty()
}

type ShortShot = Int where 1 <= it <= 100

// Whether the part lasts if it's repaired before each shot whose bit is set in `choice`.
fn lasts(wear: Int, shots: [Frames], choice: Int) -> Bool {
  var total = wear
  for i, frames in shots {
    if (choice >> i) % 2 == 1 { total = 0 }
    total += frames
    if total > 100 { return false }
  }

  true
}

test "no other choice of breaks gets by with fewer repairs" (wear: u8, drawn: List<ShortShot>) {
  shots = drawn[..min(drawn.size, 8)].map(frames => Frames(frames))
  planned = repaired_before(wear, shots).size
  for choice in 0..(1 << shots.size) {
    if lasts(wear, shots, choice) { expect planned <= choice.count_ones() }
  }
}
