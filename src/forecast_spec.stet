// What a forecast has to say, given the saved rows. Only claims use this. It reads whole tables,
// and uses none of the indexes, sorts or sums that forecast.stet does.
import ./forecast { Appearance, PartForecast, ShotLabel }
import ./rows { Part, Shot, ShotPlan }
import ./state { State }

// Whether this follows a saved part from its wear today, through its shot on set, and then through
// its coming shots.
pub spec fn is_right(db: State, shown: PartForecast) -> Bool {
  opaque

  part = db.parts.row(shown.id) else return false
  shown.puppet.id == part.puppet_id
    and shown.name == part.name
    and shown.allowance == part.allowance
    and shown.wear == wear_of(db, shown.id, part)
    and is_shot_on_set(db, part.puppet_id, shown.on_set)
    and are_coming_shots(db, part.puppet_id, shown.coming)
    and runs_on(shown.wear, part.allowance, shown.on_set)
    and places_repairs(shown.on_set?.step.wear_at_end else shown.wear, part.allowance, shown.coming)
}

// If the calls are followed, a part only goes over its allowance in a coming shot that's too long
// for a fresh one, and just those shots are flagged.
pub proof fn only_long_shots_go_over(db: State, part: PartForecast) {
  require is_right(db, part)
  claim every it in part.coming {
    it.step.is_too_long == (it.frames > part.allowance)
      and it.step.is_too_long == (it.step.wear_at_end > part.allowance)
  }

  prove every i in 0..part.coming.size { part.coming[i].step.wear_at_break >= 0 }
}

pub spec fn has_parts_of(db: State, puppet_id: Text, shown: [PartForecast]) -> Bool {
  every id: Text {
    if db.parts.row(id)?.puppet_id == puppet_id {
      any it in shown { it.id == id }
    }
  }
}

// Whether this has the right forecast for each part of each puppet.
pub spec fn is_whole_forecast(db: State, parts: [PartForecast]) -> Bool {
  (every part in parts { is_right(db, part) })
    and (every id: Text {
      if db.puppets.has(id) { has_parts_of(db, id, parts) }
    })
}

// The same, for just these puppets.
pub spec fn is_forecast_of_cast(db: State, cast: [Text], parts: [PartForecast]) -> Bool {
  (every part in parts {
    is_right(db, part) and cast.has(part.puppet.id) and db.puppets.has(part.puppet.id)
  })
    and (every id in cast {
      if db.puppets.has(id) { has_parts_of(db, id, parts) }
    })
}

pub spec fn appearances_of(part: PartForecast) -> [Appearance] {
  if part.on_set is some(current) { [current] + part.coming } else { part.coming }
}

// Whether the part was repaired in some break after the shot that has this place in the log.
pub spec fn is_repaired_after(db: State, part_id: Text, log_number: Int) -> Bool {
  any number: Int {
    number >= log_number and db.repairs.row((part_id, number)) is not none
  }
}

// Only a finished shot wears a part, and only until the part's next repair.
pub spec fn wear_from(db: State, part_id: Text, shot: Shot) -> Int {
  :finished(log) = shot.stage else return 0
  if is_repaired_after(db, part_id, log.number) { 0 } else { log.frames() }
}

pub spec fn shots_of(db: State, puppet_id: Text) -> [(Text, Shot)] {
  db.shots.entries().filter(row => row.1.plan.cast.has(puppet_id))
}

pub spec fn wear_of(db: State, part_id: Text, part: Part) -> Int {
  claim result >= 0

  is_repaired = any number: Int { db.repairs.row((part_id, number)) is not none }
  logged = shots_of(db, part.puppet_id).sum(row => wear_from(db, part_id, row.1))
  if is_repaired { logged } else { part.earlier_wear + logged }
}

// Whether this is a saved shot of the puppet, with its own number, title and planned frames.
pub spec fn is_as_planned(db: State, puppet_id: Text, shown: Appearance) -> Bool {
  plan = db.shots.row(shown.shot.id)?.plan else return false
  plan.cast.has(puppet_id)
    and shown.frames == plan.frames
    and shown.shot.code == plan.code
    and shown.shot.title == plan.title
}

pub spec fn is_coming(db: State, shot_id: Text) -> Bool {
  db.shots.row(shot_id) is some(shot) and shot.stage is :coming
}

pub spec fn is_on_set(db: State, shot_id: Text) -> Bool {
  db.shots.row(shot_id) is some(shot) and shot.stage is :on_set(_)
}

pub spec fn is_in_shot(db: State, puppet_id: Text, shot_id: Text) -> Bool {
  db.shots.row(shot_id) is some(shot) and shot.plan.cast.has(puppet_id)
}

// Whether the part is in the shot, and couldn't stand its planned frames even when fresh.
pub spec fn is_too_long_for(db: State, plan: ShotPlan, part_id: Text) -> Bool {
  part = db.parts.row(part_id) else return false
  db.puppets.has(part.puppet_id) and plan.cast.has(part.puppet_id) and plan.frames > part.allowance
}

// The store keeps a puppet to one set at a time, so there's no other to choose.
pub spec fn is_shot_on_set(db: State, puppet_id: Text, on_set: Appearance?) -> Bool {
  if on_set is some(current) {
    is_as_planned(db, puppet_id, current) and is_on_set(db, current.shot.id)
  } else {
    every id: Text { not (is_in_shot(db, puppet_id, id) and is_on_set(db, id)) }
  }
}

pub spec fn is_in_running_order(shots: [(Text, Shot)]) -> Bool {
  every j in 0..shots.size {
    every i in 0..j {
      shots[i].0 != shots[j].0 and shots[i].1.position <= shots[j].1.position
    }
  }
}

pub spec fn position_of(db: State, shot_id: Text) -> Int { db.shots.row(shot_id)?.position else 0 }

// Whether these are all of the puppet's coming shots and no others, once each, in running order.
pub spec fn are_coming_shots(db: State, puppet_id: Text, coming: [Appearance]) -> Bool {
  has_no_others = every it in coming {
    is_as_planned(db, puppet_id, it) and is_coming(db, it.shot.id)
  }

  has_all = every id: Text {
    if is_in_shot(db, puppet_id, id) and is_coming(db, id) {
      any it in coming { it.shot.id == id }
    }
  }

  is_in_order = every j in 0..coming.size {
    every i in 0..j {
      coming[i].shot.id != coming[j].shot.id
        and position_of(db, coming[i].shot.id) <= position_of(db, coming[j].shot.id)
    }
  }

  has_no_others and has_all and is_in_order
}

// A shot that's on set runs on from today's wear, with no repair before it.
pub spec fn runs_on(worn: Int, allowance: Int, on_set: Appearance?) -> Bool {
  current = on_set else return true
  not current.step.is_repaired_first
    and current.step.wear_at_break == worn
    and current.step.wear_at_end == worn + current.frames
    and current.step.is_too_long == (current.frames > allowance)
}

// A used part is repaired in the last break before it would go over its allowance, and in no other.
pub spec fn places_repairs(worn: Int, allowance: Int, coming: [Appearance]) -> Bool {
  every i, it in coming {
    carried = if i == 0 { worn } else { coming[i - 1].step.wear_at_end }
    it.step.wear_at_break == carried
      and it.step.is_repaired_first == (carried > 0 and carried + it.frames > allowance)
      and it.step.wear_at_end == it.frames + (if it.step.is_repaired_first { 0 } else { carried })
      and it.step.is_too_long == (it.frames > allowance)
  }
}

// Whether these could be one puppet's parts, which all go through the same shots.
pub spec fn share_shots(parts: [PartForecast]) -> Bool {
  every part in parts {
    part.on_set?.frames == parts[0].on_set?.frames
      and part.coming.size == parts[0].coming.size
      and every i, it in part.coming {
        it.shot == parts[0].coming[i].shot and it.frames == parts[0].coming[i].frames
      }
  }
}
