// What the running order and a shot's sheet have to say. Only claims use this.
import ./forecast { Appearance, PartForecast }
import ./forecast_spec { appearances_of, is_coming, is_on_set, is_too_long_for, position_of }
import ./schedule { PartInShot, ScheduledShot }
import ./state { State }
import ./visit_spec { with_margin }

// Whether these are the shots that are coming or on set, once each, in running order.
pub spec fn lists_unfinished_shots(db: State, order: [ScheduledShot]) -> Bool {
  has_no_others = every shot in order {
    db.shots.row(shot.id)?.plan == shot.plan
      and if shot.on_set is none { is_coming(db, shot.id) } else { is_on_set(db, shot.id) }
  }

  has_all = every id: Text {
    if is_coming(db, id) or is_on_set(db, id) {
      any shot in order { shot.id == id }
    }
  }

  is_in_order = every j in 0..order.size {
    every i in 0..j {
      order[i].id != order[j].id and position_of(db, order[i].id) <= position_of(db, order[j].id)
    }
  }

  has_no_others and has_all and is_in_order
}

// Whether the shot is flagged for each saved part that couldn't stand it even when fresh, and takes
// no other part over its allowance.
pub spec fn has_warnings(db: State, shot: ScheduledShot) -> Bool {
  is_flagged = every id: Text {
    if is_too_long_for(db, shot.plan, id) {
      any it in shot.parts {
        it.id == id and it.step.is_too_long and it.step.wear_at_end > it.allowance
      }
    }
  }

  is_flagged and every it in shot.parts {
    if it.step.is_too_long or it.step.wear_at_end > it.allowance {
      db.parts.row(it.id) is some(part) and shot.plan.frames > part.allowance
    }
  }
}

// Whether `listed` is the parts that this forecast repairs before the shot, or takes over their
// allowance in it.
pub spec fn has_calls_and_flags(
  parts: [PartForecast],
  shot_id: Text,
  listed: [PartInShot],
) -> Bool {
  has_no_others = every shown in listed {
    is_forecast_for(parts, shot_id, shown)
      and (shown.step.is_repaired_first or shown.step.wear_at_end > shown.allowance)
  }

  has_all = every part in parts {
    every it in appearances_of(part) {
      if it.shot.id == shot_id
          and (it.step.is_repaired_first or it.step.wear_at_end > part.allowance) {
        listed.has(PartInShot(part, it.step))
      }
    }
  }

  has_no_others and has_all
}

// Whether the shot is tight for just the parts that stand it as planned, but not with the margin.
pub spec fn has_tight_parts(parts: [PartForecast], margin: Int, shot: ScheduledShot) -> Bool {
  frames = shot.plan.frames
  has_all = every part in parts {
    every it in appearances_of(part) {
      if it.shot.id == shot.id and frames <= part.allowance < with_margin(frames, margin) {
        shot.tight.has(PartInShot(part, it.step))
      }
    }
  }

  has_all and every shown in shot.tight {
    is_forecast_for(parts, shot.id, shown)
      and frames <= shown.allowance < with_margin(frames, margin)
  }
}

pub spec fn has_every_part(parts: [PartForecast], shot_id: Text, listed: [PartInShot]) -> Bool {
  has_all = every part in parts {
    every it in appearances_of(part) {
      if it.shot.id == shot_id { listed.has(PartInShot(part, it.step)) }
    }
  }

  has_all and every shown in listed { is_forecast_for(parts, shot_id, shown) }
}

pub spec fn is_forecast_for(parts: [PartForecast], shot_id: Text, shown: PartInShot) -> Bool {
  any part in parts {
    any it in appearances_of(part) { it.shot.id == shot_id and shown == PartInShot(part, it.step) }
  }
}

pub spec fn is_filed(
  by_shot: Map<Text, List<PartInShot>>,
  part: PartForecast,
  it: Appearance,
) -> Bool {
  by_shot.get(it.shot.id) is some(listed) and listed.has(PartInShot(part, it.step))
}
