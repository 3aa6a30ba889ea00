// The forecast break by break, as the workshop's list of work.
import server/backend { User }
import ./access
import ./forecast { PartForecast, ShotLabel }
import ./schedule { PartInShot }
import ./state { State }

// `waits_for` is the puppet's last shot before the break. If it has none, the part will be no more
// worn by then, so the repair can be made today with nothing lost.
pub data Call { part: PartInShot, waits_for: ShotLabel? }

// `frames_ahead` is how much is planned before the break, including what's on set.
pub data Break { before: ShotLabel, frames_ahead: Int, calls: List<Call> }

// The parts that are `worn_out` have nothing left, but no coming shot to be called for.
pub data CallSheet { breaks: List<Break>, worn_out: List<PartForecast> }

export query current(user: User, db: State) -> CallSheet {
  parts = forecast.of_puppets(db, access.puppets(db, user))
  by_shot = calls_by_shot(parts)
  shots = access.shots(db, user, :look)
  var breaks = List<Break>()
  var frames_ahead =
    shots.filter(row => row.1.stage is :on_set(_)).sum(row => Int(row.1.plan.frames))
  for (id, shot) in shots {
    if shot.stage is not :coming { continue }
    if by_shot.get(id) is some(calls) {
      breaks.push(Break { before: ShotLabel(id, shot), frames_ahead, calls })
    }

    frames_ahead += shot.plan.frames
  }

  CallSheet {
    breaks,
    worn_out: parts.filter(part => part.wear >= part.allowance and part.coming.is_empty()),
  }
}

fn calls_by_shot(parts: [PartForecast]) -> Map<Text, List<Call>> {
  var by_shot = Map<Text, List<Call>>()
  for part in parts {
    var waits_for = part.on_set?.shot
    for appearance in part.coming {
      if appearance.step.is_repaired_first {
        call = Call { part: PartInShot(part, appearance.step), waits_for }
        by_shot.get_or_insert(appearance.shot.id, []).push(call)
      }

      waits_for = appearance.shot
    }
  }

  by_shot
}
