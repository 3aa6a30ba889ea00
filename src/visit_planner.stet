// Places one puppet's visits among its coming shots, and picks the parts to repair at each. The
// shots' frames already include the margin.
part proofs/visit_planner

import ./planner { needs_repair }
import ./rows { Frames }
import ./visit_spec {
  are_listed, are_placed, can_get_by, frames_until_visit, needs_listing, needs_visit, wear_after,
  wouldnt_last,
}

// `wear` is what the part has before the first coming shot.
pub data WornPart { wear: Int, allowance: Frames }

// A part's repair at a visit, with its wear by then. One that isn't due is early.
pub data Listing { wear: Int, is_due: Bool }

// Returns whether there's a visit before each shot. Each is put off for as long as it could be if
// every part were repaired at the one before.
pub fn place(parts: [WornPart], shots: [Int]) -> List<Bool> {
  claim are_placed(parts, shots, result)

  var visits = List<Bool>(), has_visited = false, since = 0
  for i, frames in shots {
    invariant visits.size == i
    invariant every part in parts {
      wear_after(part.wear, shots, visits) == if has_visited { since } else { part.wear + since }
    }

    invariant every j in 0..i { visits[j] == needs_visit(parts, shots, visits[..j]) }

    is_visit = parts.any(part => {
      needs_repair(if has_visited { since } else { part.wear + since }, part.allowance, frames)
    })

    visits.push(is_visit)
    has_visited = has_visited or is_visit
    since = if is_visit { frames } else { since + frames }
  }

  visits
}

// Returns the part's repair before each shot, if it has one there.
pub fn listings(part: WornPart, shots: [Int], visits: [Bool]) -> List<Listing?> {
  proved require visits.size == shots.size
  claim are_listed(part, shots, visits, result.map(it => it is not none))

  var listed = List<Listing?>(), wear = part.wear
  spec var repairs: [Bool] = []
  for i, frames in shots {
    invariant listed.size == i and repairs == listed.map(it => it is not none)
    invariant wear == wear_after(part.wear, shots, repairs)
    invariant every j in 0..i {
      repairs[j] == needs_listing(part, shots, visits, repairs[..j])
    }

    if visits[i] and needs_repair(wear, part.allowance, frames_to_next_visit(shots, visits, i)) {
      listed.push(Listing { wear, is_due: needs_repair(wear, part.allowance, frames) })
      wear = frames
    } else {
      listed.push(none)
      wear += frames
    }

    spec repairs = repairs + [listed[i] is not none]
  }

  listed
}

// Adds up the shots from this one until the next visit or, failing one, to the end.
fn frames_to_next_visit(shots: [Int], visits: [Bool], first: Int) -> Int {
  proved require visits.size == shots.size and 0 <= first < shots.size
  claim result == frames_until_visit(shots, visits, first)

  var total = shots[first], next = first + 1
  while next < shots.size and not visits[next] {
    invariant frames_until_visit(shots, visits, first)
      == total - shots[next - 1] + frames_until_visit(shots, visits, next - 1)

    total += shots[next]
    next += 1
  }

  total
}
