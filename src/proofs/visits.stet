part of visits

// A part lasts if the visits have each repair that the planner listed for it.
proof fn follows_listings(
  part: PartForecast,
  margin: Int,
  visits: [Visit],
  all: [WornPart],
  own: WornPart,
  shots: [Int],
  is_visit: [Bool],
  listed: [Bool],
) {
  require all.has(own) and own.wear >= 0 and visit_planner.are_frames(shots)
  require own.wear == first_wear(part, margin) and own.allowance == part.allowance
  require shots == counted_frames(part, margin)
  require are_placed(all, shots, is_visit) and are_listed(own, shots, is_visit, listed)
  require every i in 0..shots.size {
    if listed[i] { is_listed(part.id, part.coming[i].shot.id, visits) }
  }

  claim lasts(part, margin, visits)

  spec repairs = repairs_of(part, visits)
  prove every i in 0..shots.size {
    wear_after(own.wear, shots, listed[..i + 1]) <= part.allowance or shots[i] > part.allowance
  } by {
    visit_planner.listed_part_lasts(all, own, shots, is_visit, listed, i)
  }

  prove every worn: Int {
    every filmed: List<Int> {
      every i in 0..shots.size {
        if 0 <= worn <= own.wear and are_within(filmed, shots) {
          wear_after(worn, filmed, repairs[..i + 1]) <= wear_after(own.wear, shots, listed[..i + 1])
        }
      }
    }
  } by {
    visit_planner.wears_less(worn, filmed, repairs, own.wear, shots, listed, i + 1)
  }
}

// The planner's visits stay ahead of any other plan's, right to the last shot.
proof fn none_has_fewer(
  parts: [PartForecast],
  margin: Int,
  worn: [WornPart],
  shots: [Int],
  is_visit: [Bool],
) {
  require parts.size > 0 and worn.size == parts.size and visit_planner.are_frames(shots)
  require every p, part in parts {
    worn[p].wear == first_wear(part, margin)
      and worn[p].wear >= 0
      and worn[p].allowance == part.allowance
      and counted_frames(part, margin) == shots
  }

  require are_placed(worn, shots, is_visit)
  claim is_fewest(parts, margin, is_visit.count(it => it))

  prove every breaks: List<Bool> {
    if breaks.size == shots.size
        and (every part in worn { can_get_by(part.wear, part.allowance, shots, breaks) }) {
      is_visit.count(it => it) <= breaks.count(it => it)
    }
  } by {
    visit_planner.stays_ahead(worn, shots, is_visit, breaks, shots.size)
  }
}

// Sorting the sheet loses nobody's plan.
proof fn keeps_plans(db: State, earlier: [Visit], later: [Visit]) {
  require every visit in earlier { later.has(visit) }
  claim every id: Text {
    if has_plan_for(db, id, earlier) { has_plan_for(db, id, later) }
  }
}
