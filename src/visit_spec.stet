// What a plan of visits has to do. Only claims use this. A list of Bools has one for each shot, and
// says whether there's a visit, or a repair, in the break before it.
import ./forecast { PartForecast }
import ./forecast_spec { has_parts_of, is_coming, is_in_shot, is_right, is_shot_on_set }
import ./state { State }
import ./visit_planner { WornPart }
import ./visits { Visit }

// Whether these visits keep both promises for the puppet, given the saved rows.
pub spec fn is_sound_plan(db: State, puppet_id: Text, visits: [Visit]) -> Bool {
  opaque

  any parts: List<PartForecast> {
    has_parts_of(db, puppet_id, parts)
      and (every part in parts {
        is_right(db, part) and part.puppet.id == puppet_id and lasts(part, db.margin, visits)
      })
      and is_fewest(parts, db.margin, visits.size)
      and (every visit in visits { can_be_made(db, puppet_id, visit) })
  }
}

// The workshop is never sent to a break that has passed, or told to fetch a puppet that's on set.
pub spec fn can_be_made(db: State, puppet_id: Text, visit: Visit) -> Bool {
  visit.puppet.id == puppet_id
    and is_in_shot(db, puppet_id, visit.before.id)
    and is_coming(db, visit.before.id)
    and (visit.waits_for is not none or is_shot_on_set(db, puppet_id, none))
}

// If these visits are followed, and no shot overruns the margin, the part only goes over its
// allowance in a coming shot that's too long or tight for it.
pub spec fn lasts(part: PartForecast, margin: Int, visits: [Visit]) -> Bool {
  opaque

  most = counted_frames(part, margin)
  repairs = repairs_of(part, visits)
  every worn: Int {
    every filmed: List<Int> {
      if 0 <= worn <= first_wear(part, margin) and are_within(filmed, most) {
        every i in 0..most.size {
          wear_after(worn, filmed, repairs[..i + 1]) <= part.allowance or most[i] > part.allowance
        }
      }
    }
  }
}

// Whether any choice of breaks that gets every part through has at least this many.
pub spec fn is_fewest(parts: [PartForecast], margin: Int, count: Int) -> Bool {
  opaque

  every breaks: List<Bool> {
    is_enough = every part in parts {
      can_get_by(first_wear(part, margin), part.allowance, counted_frames(part, margin), breaks)
    }

    if is_enough { count <= breaks.count(it => it) }
  }
}

pub spec fn with_margin(frames: Int, margin: Int) -> Int { (frames * (100 + margin) + 99) / 100 }

pub spec fn counted_frames(part: PartForecast, margin: Int) -> [Int] {
  part.coming.map(it => with_margin(it.frames, margin))
}

// The most that the part can have by the end of its shot on set.
pub spec fn first_wear(part: PartForecast, margin: Int) -> Int {
  part.wear + (if part.on_set is some(it) { with_margin(it.frames, margin) } else { 0 })
}

pub spec fn are_within(filmed: [Int], most: [Int]) -> Bool {
  filmed.size == most.size and every i in 0..most.size { 0 <= filmed[i] <= most[i] }
}

pub spec fn repairs_of(part: PartForecast, visits: [Visit]) -> [Bool] {
  part.coming.map(it => is_listed(part.id, it.shot.id, visits))
}

pub spec fn is_listed(part_id: Text, shot_id: Text, visits: [Visit]) -> Bool {
  any visit in visits {
    visit.before.id == shot_id and any it in visit.parts { it.id == part_id }
  }
}

pub spec fn wouldnt_last(wear: Int, allowance: Int, frames: Int) -> Bool {
  wear > 0 and wear + frames > allowance
}

// The wear on a part that began with `worn`, after as many shots as `repairs` covers.
pub spec fn wear_after(worn: Int, shots: [Int], repairs: [Bool]) -> Int {
  if repairs.size == 0 or repairs.size > shots.size { return worn }
  last = repairs.size - 1
  shots[last] + (if repairs[last] { 0 } else { wear_after(worn, shots, repairs[..last]) })
}

pub spec fn frames_until_visit(shots: [Int], visits: [Bool], first: Int) -> Int {
  if not (0 <= first < shots.size) { return 0 }
  is_last = first + 1 >= visits.size or visits[first + 1]
  shots[first] + (if is_last { 0 } else { frames_until_visit(shots, visits, first + 1) })
}

// Whether a used part wouldn't last the next shot, even if all had been repaired at these visits.
pub spec fn needs_visit(parts: [WornPart], shots: [Int], earlier: [Bool]) -> Bool {
  earlier.size < shots.size and any part in parts {
    wouldnt_last(wear_after(part.wear, shots, earlier), part.allowance, shots[earlier.size])
  }
}

pub spec fn are_placed(parts: [WornPart], shots: [Int], visits: [Bool]) -> Bool {
  visits.size == shots.size
    and every i in 0..shots.size { visits[i] == needs_visit(parts, shots, visits[..i]) }
}

// Whether the next break has a visit, and the part wouldn't last from there until the one after.
pub spec fn needs_listing(part: WornPart, shots: [Int], visits: [Bool], earlier: [Bool]) -> Bool {
  stretch = frames_until_visit(shots, visits, earlier.size)
  earlier.size < visits.size
    and visits[earlier.size]
    and wouldnt_last(wear_after(part.wear, shots, earlier), part.allowance, stretch)
}

pub spec fn are_listed(part: WornPart, shots: [Int], visits: [Bool], repairs: [Bool]) -> Bool {
  repairs.size == shots.size and every i in 0..shots.size {
    repairs[i] == needs_listing(part, shots, visits, repairs[..i])
  }
}

// Whether the part can get through by repairs in these breaks alone, and never begin a shot used
// that it wouldn't last.
pub spec fn can_get_by(worn: Int, allowance: Int, shots: [Int], breaks: [Bool]) -> Bool {
  any repairs: List<Bool> {
    repairs.size == shots.size and breaks.size == shots.size and every i in 0..shots.size {
      if repairs[i] {
        breaks[i]
      } else {
        not wouldnt_last(wear_after(worn, shots, repairs[..i]), allowance, shots[i])
      }
    }
  }
}
