// The shots that no repair can save, for both of the workshop's sheets. Wear makes no difference to
// them, so they need no forecast.
import server/backend { User }
import ./access
import ./forecast { PuppetLabel, ShotLabel }
import ./forecast_spec { is_coming, is_on_set, is_too_long_for }
import ./planner { is_too_long }
import ./rows { Frames, Shot }
import ./state { State }

pub data PartLimit { key id: Text, name: Text, puppet: PuppetLabel, allowance: Frames }

// A shot, and one part that couldn't stand it even when fresh.
pub data TooLong { shot: ShotLabel, frames: Frames, part: PartLimit }

// These are in the Schedule's order, which begins with the shots on set.
export query flags(user: User, db: State) -> List<TooLong> {
  claim succeeds == access.may(user, :look)

  // The harm to avoid is a part that will break on camera, which the workshop never hears of.
  claim every shot_id: Text {
    every part_id: Text {
      if succeeds and is_flagged(db, shot_id, part_id) {
        any it in result { it.shot.id == shot_id and it.part.id == part_id }
      }
    }
  }

  claim if succeeds {
    every it in result {
      is_flagged(db, it.shot.id, it.part.id) and is_as_saved(db, it.part)
    }
  }

  parts =
    forecast.labels_by_name(access.puppets(db, user)).flat_map(puppet => limits_of(db, puppet))
  prove are_all_parts(db, parts)
  shots = access.shots(db, user, :look)
  unfinished =
    shots.filter(row => row.1.stage is :on_set(_)) + shots.filter(row => row.1.stage is :coming)
  prove every row in unfinished {
    db.shots.row(row.0) == row.1 and (is_coming(db, row.0) or is_on_set(db, row.0))
  }

  prove every id: Text {
    if is_coming(db, id) or is_on_set(db, id) {
      any row in unfinished { row.0 == id }
    }
  }

  found = unfinished.flat_map(((id, shot)) => flags_of(db, id, shot, parts))
  prove every row in unfinished {
    every part_id: Text {
      if is_too_long_for(db, row.1.plan, part_id) {
        any it in found { it.shot.id == row.0 and it.part.id == part_id }
      }
    }
  }

  found
}

fn flags_of(db: State, id: Str, shot: Shot, parts: [PartLimit]) -> List<TooLong> {
  proved require are_all_parts(db, parts)
  claim every part_id: Text {
    if is_too_long_for(db, shot.plan, part_id) {
      any it in result { it.part.id == part_id }
    }
  }

  claim every it in result {
    it.shot.id == id and is_too_long_for(db, shot.plan, it.part.id) and is_as_saved(db, it.part)
  }

  frames = shot.plan.frames
  parts
    .filter(part => is_too_long(part.allowance, frames) and shot.plan.cast.has(part.puppet.id))
    .map(part => TooLong { shot: ShotLabel(id, shot), frames, part })
}

fn limits_of(db: State, puppet: PuppetLabel) -> List<PartLimit> {
  claim every it in result { it.puppet == puppet and is_as_saved(db, it) }
  claim every id: Text {
    if db.parts.row(id)?.puppet_id == puppet.id {
      any it in result { it.id == id }
    }
  }

  saved = db.parts.all_with_key(it => it.puppet, puppet.id).to_list()
  saved.map(((id, part)) => PartLimit { id, name: part.name, puppet, allowance: part.allowance })
}

spec fn is_flagged(db: State, shot_id: Text, part_id: Text) -> Bool {
  shot = db.shots.row(shot_id) else return false
  (is_coming(db, shot_id) or is_on_set(db, shot_id)) and is_too_long_for(db, shot.plan, part_id)
}

spec fn is_as_saved(db: State, shown: PartLimit) -> Bool {
  part = db.parts.row(shown.id) else return false
  (shown.name, shown.puppet.id, shown.allowance) == (part.name, part.puppet_id, part.allowance)
}

spec fn are_all_parts(db: State, parts: [PartLimit]) -> Bool {
  has_all = every id: Text {
    if db.parts.row(id) is some(part) and db.puppets.has(part.puppet_id) {
      any it in parts { it.id == id }
    }
  }

  has_all and every it in parts { is_as_saved(db, it) and db.puppets.has(it.puppet.id) }
}
