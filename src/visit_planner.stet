// Places one puppet's visits among its coming shots, and picks the parts to repair at each. The
// shots' frames already include the margin.
import ./planner { needs_repair }
import ./rows { Frames }

// `wear` is what the part has before the first coming shot.
pub data WornPart { wear: Int, allowance: Frames }

// A part's repair at a visit, with its wear by then. One that isn't due is early.
pub data Listing { wear: Int, is_due: Bool }

// Returns whether there's a visit before each shot. Each is put off for as long as it could be if
// every part were repaired at the one before.
pub fn place(parts: [WornPart], shots: [Int]) -> List<Bool> {
  var visits = List<Bool>(), has_visited = false, since = 0
  for frames in shots {
    is_visit = parts.any(part => {
      needs_repair(if has_visited { since } else { part.wear + since }, part.allowance, frames)
    })

    visits.push(is_visit)
    has_visited = has_visited or is_visit
    since = if is_visit { frames } else { since + frames }
  }

  visits
}

// Returns the part's repair before each shot, if it has one there.
pub fn listings(part: WornPart, shots: [Int], visits: [Bool]) -> List<Listing?> {
  var listed = List<Listing?>(), wear = part.wear
  for i, frames in shots {
    if visits[i] and needs_repair(wear, part.allowance, frames_to_next_visit(shots, visits, i)) {
      listed.push(Listing { wear, is_due: needs_repair(wear, part.allowance, frames) })
      wear = frames
    } else {
      listed.push(none)
      wear += frames
    }
  }

  listed
}

// Adds up the shots from this one until the next visit or, failing one, to the end.
fn frames_to_next_visit(shots: [Int], visits: [Bool], first: Int) -> Int {
  var total = shots[first], next = first + 1
  while next < shots.size and not visits[next] {
    total += shots[next]
    next += 1
  }

  total
}
