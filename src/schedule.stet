// The forecast shot by shot, for the running order and for one shot's sheet.
import server/backend { User }
import ./access
import ./counts { Tally }
import ./filming { OnSet, Readiness }
import ./forecast { PartForecast, PuppetLabel }
import ./planner { Step }
import ./rows { Shot, ShotPlan }
import ./state { State }

pub data PartInShot { key id: Text, name: Text, puppet: PuppetLabel, allowance: Int, step: Step }

pub data ScheduledShot {
  key id: Text,
  plan: ShotPlan,
  cast: List<PuppetLabel>,
  on_set: OnSet?,
  parts: List<PartInShot>,
}

// Only a coming shot has `readiness`, and only a finished one has a `tally`.
pub data ShotSheet { shot: ScheduledShot, readiness: Readiness?, tally: Tally?, may_put_back: Bool }

pub fn PartInShot.new(part: PartForecast, step: Step) -> PartInShot {
  PartInShot { id: part.id, name: part.name, puppet: part.puppet, allowance: part.allowance, step }
}

// Returns the unfinished shots, each with just the parts that need a repair or won't last.
export query running_order(user: User, db: State) -> List<ScheduledShot> {
  by_shot = parts_by_shot(forecast.of_puppets(db, access.puppets(db, user)))
  var order = List<ScheduledShot>()
  for (id, saved) in access.shots(db, user, :look) {
    if saved.stage is :finished(_) { continue }
    order.push(scheduled(db, id, saved, by_shot.get(id)?.filter(needs_attention) else []))
  }

  order
}

export query sheet(user: User, db: State, id: Text) -> ShotSheet {
  saved = access.shot(db, user, id, :look)
  parts = parts_by_shot(forecast.of_cast(db, saved)).get(id) else []
  ShotSheet {
    shot: scheduled(db, id, saved, parts),
    readiness: if saved.stage is :coming { filming.readiness(db, id, saved) } else { none },
    tally: saved.log().map(log => counts.tally(db, id, log)),
    may_put_back: access.may_put_back(user, saved),
  }
}

fn parts_by_shot(parts: [PartForecast]) -> Map<Text, List<PartInShot>> {
  var by_shot = Map<Text, List<PartInShot>>()
  for part in parts {
    for appearance in part.appearances() {
      by_shot.get_or_insert(appearance.shot.id, []).push(PartInShot(part, appearance.step))
    }
  }

  by_shot
}

fn needs_attention(part: PartInShot) -> Bool {
  part.step.is_repaired_first or part.step.wear_at_end > part.allowance
}

fn scheduled(db: State, id: Str, saved: Shot, parts: [PartInShot]) -> ScheduledShot {
  ScheduledShot {
    id,
    plan: saved.plan,
    cast: forecast.cast_of(db, saved),
    on_set: filming.on_set(db, id, saved),
    parts,
  }
}
