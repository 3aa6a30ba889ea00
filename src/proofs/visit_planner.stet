part of visit_planner

pub spec fn are_frames(shots: [Int]) -> Bool {
  every frames in shots { frames > 0 }
}

// Between visits, a part is either as fresh as it could be, or known to last until the next one.
pub proof fn listed_part_lasts(
  parts: [WornPart],
  part: WornPart,
  shots: [Int],
  visits: [Bool],
  repairs: [Bool],
  at: Int,
) {
  require parts.has(part) and part.wear >= 0 and are_frames(shots) and 0 <= at < shots.size
  require are_placed(parts, shots, visits) and are_listed(part, shots, visits, repairs)

  spec wear = wear_after(part.wear, shots, repairs[..at + 1])
  claim wear > 0
  claim wear <= part.allowance or shots[at] > part.allowance
  claim wear == wear_after(part.wear, shots, visits[..at + 1])
    or wear - shots[at] + frames_until_visit(shots, visits, at) <= part.allowance

  if at > 0 {
    listed_part_lasts(parts, part, shots, visits, repairs, at - 1)
  }

  stretch_holds_its_shot(shots, visits, at)
}

proof fn stretch_holds_its_shot(shots: [Int], visits: [Bool], at: Int) {
  require are_frames(shots) and 0 <= at < shots.size and visits.size == shots.size
  claim frames_until_visit(shots, visits, at) >= shots[at]

  if at + 1 < shots.size { stretch_holds_its_shot(shots, visits, at + 1) }
}

// Less wear to begin with, shorter shots and more repairs never leave a part more worn.
pub proof fn wears_less(
  worn: Int,
  shots: [Int],
  repairs: [Bool],
  more_worn: Int,
  longer: [Int],
  fewer: [Bool],
  count: Int,
) {
  require 0 <= worn <= more_worn and 0 <= count <= shots.size
  require longer.size == shots.size and repairs.size == shots.size and fewer.size == shots.size
  require every i in 0..shots.size { 0 <= shots[i] <= longer[i] and (repairs[i] or not fewer[i]) }
  claim 0
    <= wear_after(worn, shots, repairs[..count])
    <= wear_after(more_worn, longer, fewer[..count])

  if count > 0 {
    wears_less(worn, shots, repairs, more_worn, longer, fewer, count - 1)
  }
}

// Any other plan has more visits so far, or as many and no part that's less worn.
pub proof fn stays_ahead(
  parts: [WornPart],
  shots: [Int],
  visits: [Bool],
  other: [Bool],
  count: Int,
) {
  require are_placed(parts, shots, visits) and are_frames(shots)
  require other.size == shots.size and 0 <= count <= shots.size
  require every part in parts {
    part.wear >= 0 and can_get_by(part.wear, part.allowance, shots, other)
  }

  spec ours = visits[..count].count(it => it)
  spec theirs = other[..count].count(it => it)
  claim ours < theirs
    or (ours == theirs and every part in parts {
      wear_after(part.wear, shots, visits[..count]) <= wear_after(part.wear, shots, other[..count])
    })

  if count > 0 {
    at = count - 1
    stays_ahead(parts, shots, visits, other, at)
    prove every part in parts { wear_after(part.wear, shots, other[..at]) >= 0 } by {
      wears_less(part.wear, shots, other, part.wear, shots, other, at)
    }

    prove every part in parts {
      other[at]
        or not wouldnt_last(wear_after(part.wear, shots, other[..at]), part.allowance, shots[at])
    } by {
      has_to_visit(part, shots, other, at)
    }
  }
}

// A plan that gets by has a visit wherever repairing every part at its others wouldn't do.
proof fn has_to_visit(part: WornPart, shots: [Int], other: [Bool], at: Int) {
  require part.wear >= 0 and are_frames(shots) and 0 <= at < shots.size
  require can_get_by(part.wear, part.allowance, shots, other)
  claim other[at]
    or not wouldnt_last(wear_after(part.wear, shots, other[..at]), part.allowance, shots[at])

  prove every repairs: List<Bool> {
    if repairs.size == shots.size and (every i in 0..shots.size { other[i] or not repairs[i] }) {
      wear_after(part.wear, shots, other[..at]) <= wear_after(part.wear, shots, repairs[..at])
    }
  } by {
    wears_less(part.wear, shots, other, part.wear, shots, repairs, at)
  }
}
