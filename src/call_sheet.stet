// The forecast break by break, as the workshop's list of work.
import server/backend { User }
import ./access
import ./forecast { Appearance, PartForecast, ShotLabel }
import ./forecast_spec { is_coming, is_shot_on_set, is_whole_forecast }
import ./rows { Shot }
import ./schedule { PartInShot }
import ./state { State }

// `waits_for` is the puppet's last shot before the break. If it has none, the part will be no more
// worn by then, so the repair can be made today with nothing lost.
pub data Call { part: PartInShot, waits_for: ShotLabel? }

// `frames_ahead` is how much is planned before the break, including what's on set.
pub data Break { before: ShotLabel, frames_ahead: Int, calls: List<Call> }

// The parts that are `worn_out` have nothing left, but no coming shot to be called for.
pub data CallSheet { breaks: List<Break>, worn_out: List<PartForecast> }

export query current(user: User, db: State) -> CallSheet {
  claim succeeds == access.may(user, :look)
  claim if succeeds {
    any right: List<PartForecast> { is_whole_forecast(db, right) and is_sheet_for(right, result) }
  }

  // The workshop is never sent to a break that has passed, as the one before a shot on set has.
  claim if succeeds {
    every it in result.breaks {
      is_coming(db, it.before.id) and db.shots.row(it.before.id)?.plan.code == it.before.code
    }
  }

  // Nor is it told to make one of those repairs now, while the puppet is on set.
  claim if succeeds {
    every it in result.breaks {
      every call in it.calls {
        if call.waits_for is none { is_shot_on_set(db, call.part.puppet.id, none) }
      }
    }
  }

  parts = forecast.of_puppets(db, access.puppets(db, user))
  sheet = CallSheet {
    breaks: breaks_with(calls_by_shot(parts), access.shots(db, user, :look)),
    worn_out: parts.filter(part => part.wear >= part.allowance and part.coming.is_empty()),
  }

  prove is_whole_forecast(db, parts)
  prove every part in parts {
    every it in part.coming { is_coming(db, it.shot.id) }
  }

  prove is_sheet_for(parts, sheet)
  sheet
}

fn breaks_with(by_shot: Map<Text, List<Call>>, shots: [(Text, Shot)]) -> List<Break> {
  claim every it in result {
    by_shot.get(it.before.id) == it.calls and any row in shots {
      it.before == ShotLabel(row.0, row.1) and row.1.stage is :coming
    }
  }

  claim every (id, shot) in shots {
    if shot.stage is :coming and by_shot.has(id) {
      any it in result { it.before.id == id }
    }
  }

  var breaks = List<Break>()
  var frames_ahead =
    shots.filter(row => row.1.stage is :on_set(_)).sum(row => Int(row.1.plan.frames))
  for (id, shot) in shots {
    if shot.stage is not :coming { continue }
    if by_shot.get(id) is some(calls) {
      breaks.push(Break { before: ShotLabel(id, shot), frames_ahead, calls })
    }

    frames_ahead += shot.plan.frames
  }

  breaks
}

fn calls_by_shot(parts: [PartForecast]) -> Map<Text, List<Call>> {
  claim every id, calls in result {
    every call in calls { is_due(parts, id, call) }
  }

  claim every part in parts {
    every it in part.coming { is_filed(result, part, it) }
  }

  var by_shot = Map<Text, List<Call>>()
  for part in parts {
    var waits_for = part.on_set?.shot
    for appearance in part.coming {
      if appearance.step.is_repaired_first {
        call = Call { part: PartInShot(part, appearance.step), waits_for }
        by_shot.get_or_insert(appearance.shot.id, []).push(call)
      }

      waits_for = appearance.shot
    }
  }

  by_shot
}

// Whether the sheet calls each repair in this forecast in its own break, and calls no other.
spec fn is_sheet_for(parts: [PartForecast], sheet: CallSheet) -> Bool {
  has_no_others = every listed in sheet.breaks {
    every call in listed.calls { is_due(parts, listed.before.id, call) }
  }

  has_all = every part in parts {
    every it in part.coming {
      if it.step.is_repaired_first {
        any listed in sheet.breaks {
          listed.before.id == it.shot.id and has_call(listed.calls, PartInShot(part, it.step))
        }
      }
    }
  }

  has_no_others and has_all
}

spec fn is_due(parts: [PartForecast], shot_id: Text, call: Call) -> Bool {
  any part in parts {
    any it in part.coming {
      it.shot.id == shot_id
        and it.step.is_repaired_first
        and call.part == PartInShot(part, it.step)
        and (part.on_set is none or call.waits_for is not none)
    }
  }
}

spec fn has_call(calls: [Call], part: PartInShot) -> Bool {
  any call in calls { call.part == part }
}

spec fn is_filed(by_shot: Map<Text, List<Call>>, part: PartForecast, it: Appearance) -> Bool {
  if it.step.is_repaired_first {
    by_shot.get(it.shot.id) is some(calls) and has_call(calls, PartInShot(part, it.step))
  }
}
