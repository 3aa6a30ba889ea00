// The forecast shot by shot, for the running order and for one shot's sheet.
part proofs/schedule

import json { Json }
import server/backend { User }
import ./access
import ./counts { Tally }
import ./filming { OnSet, Readiness }
import ./forecast { PartForecast, PuppetLabel }
import ./forecast_spec {
  appearances_of, is_coming, is_forecast_of_cast, is_in_running_order, is_too_long_for,
  is_whole_forecast,
}
import ./overruns
import ./planner { Step }
import ./rows { Shot, ShotPlan }
import ./schedule_spec {
  has_calls_and_flags, has_every_part, has_tight_parts, has_warnings, is_filed, is_forecast_for,
  lists_unfinished_shots,
}
import ./state { State }

pub data PartInShot { key id: Text, name: Text, puppet: PuppetLabel, allowance: Int, step: Step }

pub data ScheduledShot {
  key id: Text,
  plan: ShotPlan,
  cast: List<PuppetLabel>,
  on_set: OnSet?,
  parts: List<PartInShot>,
  // Its planned frames plus the margin, and the parts that only the margin would take over.
  padded_frames: Int,
  tight: List<PartInShot>,
}

// Only a coming shot has `readiness`, and only a finished one has a `tally`.
pub data ShotSheet {
  shot: ScheduledShot,
  readiness: Readiness?,
  tally: Tally?,
  // Whether the user has logged the very number that counts.
  is_agreed_by_user: Bool,
  may_put_back: Bool,
}

// A page that was opened before a deploy still reads the field by its earlier name.
pub ShotSheet is Json { is_agreed_by_user as "is_own_count" }

pub fn PartInShot.new(part: PartForecast, step: Step) -> PartInShot {
  // The claims and the code both call this, so only these would notice a slip in it.
  claim (result.id, result.name, result.puppet) == (part.id, part.name, part.puppet)
  claim result.allowance == part.allowance and result.step == step

  PartInShot { id: part.id, name: part.name, puppet: part.puppet, allowance: part.allowance, step }
}

// Returns the unfinished shots, each with just the parts that need a repair or won't last.
export query running_order(user: User, db: State) -> List<ScheduledShot> {
  claim succeeds == access.may(user, :look)
  claim if succeeds { lists_unfinished_shots(db, result) }
  claim if succeeds {
    any right: List<PartForecast> {
      is_whole_forecast(db, right)
        and (every shot in result { has_calls_and_flags(right, shot.id, shot.parts) })
        and every shot in result { has_tight_parts(right, db.margin, shot) }
    }
  }

  // The harm to avoid is a part that gives out on camera with nobody warned.
  claim if succeeds {
    every shot in result {
      if shot.on_set is none { has_warnings(db, shot) }
    }
  }

  parts = forecast.of_puppets(db, access.puppets(db, user))
  by_shot = parts_by_shot(parts)
  unfinished = access.shots(db, user, :look).filter(((_, saved)) => saved.stage is not :finished(_))
  order = unfinished.map(((id, saved)) => {
    var shot = scheduled(db, id, saved, by_shot.get(id) else [])
    shot.parts.retain(needs_attention)
    shot
  })

  prove is_in_running_order(unfinished)
  prove every i, shot in order {
    shot.id == unfinished[i].0 and db.shots.row(shot.id) == unfinished[i].1
  }

  prove is_whole_forecast(db, parts)
  prove every shot in order { has_calls_and_flags(parts, shot.id, shot.parts) }
  prove every shot in order { has_tight_parts(parts, db.margin, shot) }
  prove lists_unfinished_shots(db, order)
  prove every shot in order {
    if shot.on_set is none { has_warnings(db, shot) }
  } by {
    forecast_gives_warnings(db, parts, shot)
  }

  order
}

export query sheet(user: User, db: State, id: Text) -> ShotSheet {
  claim succeeds == (access.may(user, :look) and db.shots.has(id))
  claim if succeeds {
    db.shots.row(id)?.plan == result.shot.plan and any right: List<PartForecast> {
      is_forecast_of_cast(db, result.shot.plan.cast, right)
        and has_every_part(right, id, result.shot.parts)
        and has_tight_parts(right, db.margin, result.shot)
    }
  }

  saved = access.shot(db, user, id, :look)
  forecasts = forecast.of_cast(db, saved)
  parts = parts_by_shot(forecasts).get(id) else []
  prove has_every_part(forecasts, id, parts)
  shot = scheduled(db, id, saved, parts)
  prove has_tight_parts(forecasts, db.margin, shot)
  ShotSheet {
    shot,
    readiness: if saved.stage is :coming { filming.readiness(db, id, saved) } else { none },
    tally: saved.log().map(log => counts.tally(db, id, log)),
    is_agreed_by_user: saved.log()?.is_agreed_by(user.id) == true,
    may_put_back: access.may_put_back(user, saved),
  }
}

fn parts_by_shot(parts: [PartForecast]) -> Map<Text, List<PartInShot>> {
  claim every id, listed in result {
    every shown in listed { is_forecast_for(parts, id, shown) }
  }

  claim every part in parts {
    every it in appearances_of(part) { is_filed(result, part, it) }
  }

  var by_shot = Map<Text, List<PartInShot>>()
  for part in parts {
    for appearance in part.appearances() {
      by_shot.get_or_insert(appearance.shot.id, []).push(PartInShot(part, appearance.step))
    }
  }

  by_shot
}

fn needs_attention(part: PartInShot) -> Bool {
  part.step.is_repaired_first or part.step.wear_at_end > part.allowance
}

fn scheduled(db: State, id: Str, saved: Shot, parts: [PartInShot]) -> ScheduledShot {
  frames = saved.plan.frames
  ScheduledShot {
    id,
    plan: saved.plan,
    cast: forecast.cast_of(db, saved),
    on_set: filming.on_set(db, id, saved),
    parts,
    padded_frames: overruns.padded(frames, db.margin),
    tight: parts.filter(part => overruns.is_tight(part.allowance, frames, db.margin)),
  }
}
