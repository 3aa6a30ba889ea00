// Taking a shot on set, and off again if it isn't going to be filmed after all.
import calls { Seen }
import server/backend { Now, User }
import ./access
import ./account
import ./forecast { PartForecast }
import ./forecast_spec { is_on_set, wear_of }
import ./rows { Shot, ShotPlan, Start }
import ./shots
import ./state { State }

// What an animator has to know before they start. `at_risk` names the parts that wouldn't last the
// shot if it were filmed now, which may be sooner than the running order has it.
pub data Readiness { key id: Text, cast: List<Text>, at_risk: List<Text> }

pub data OnSet { key id: Text, animator: Text, since: Moment }

pub fn readiness(db: State, id: Str, shot: Shot) -> Readiness {
  claim result.cast == shot.plan.cast
  claim result.at_risk.is_empty() == every part_id: Text { lasts(db, part_id, shot.plan) }

  parts = forecast.of_cast(db, shot)
  weak = parts.filter(part => part.wear + shot.plan.frames > part.allowance)
  prove every part in parts {
    lasts(db, part.id, shot.plan) == (part.wear + shot.plan.frames <= part.allowance)
  }

  prove if weak.size > 0 { not lasts(db, weak[0].id, shot.plan) }
  Readiness {
    id,
    cast: shot.plan.cast,
    at_risk: weak.map(part => "{part.puppet.name}: {part.name}"),
  }
}

pub fn on_set(db: State, id: Str, shot: Shot) -> OnSet? {
  :on_set(began) = shot.stage else return none
  OnSet { id, animator: account.name_of(db, began.animator_id), since: began.at }
}

// The animator may take the risk, but only one that they've been shown.
export mutation start(user: User, edit db: State, now: Now, seen: Seen<Readiness>) {
  claim if succeeds and seen.value.at_risk.is_empty() {
    (old db).shots.row(seen.value.id) is some(saved)
      and every part_id: Text { lasts(old db, part_id, saved.plan) }
  }

  // The puppets that go on set, and so take the wear, are those that the animator saw.
  claim if succeeds {
    is_on_set(db, seen.value.id) and db.shots.row(seen.value.id)?.plan.cast == seen.value.cast
  }

  id = seen.value.id
  shot = access.shot(db, user, id, :animate)
  shots.check_is_coming(shot)
  check_cast_is_free(db, shot)
  news = if seen.value.cast == shot.plan.cast {
    "The wear on these puppets has changed."
  } else {
    "This shot's puppets have changed."
  }

  seen.check_unchanged(readiness(db, id, shot), message: "{news} Look again before you start.")
  db.shots.put(id, Shot { ..shot, stage: :on_set(Start { animator_id: user.id, at: now }) })
}

// The shot goes back to its place in the running order, and adds no wear.
export mutation put_back(user: User, edit db: State, seen: Seen<OnSet>) {
  id = seen.value.id
  shot = access.shot_to_put_back(db, user, id)
  seen.check_unchanged(
    on_set(db, id, shot) else fail calls.invalid("Shot {shot.plan.code} is no longer on set.")
  )
  db.shots.put(id, Shot { ..shot, stage: :coming })
}

fn check_cast_is_free(db: State, shot: Shot) {
  for puppet in forecast.cast_of(db, shot) {
    if db.shots.find(it => it.puppet_on_set, puppet.id) is some((_, other)) {
      fail calls.invalid(
        "{puppet.name} is on set in shot {other.plan.code}, which has to be logged first."
      )
    }
  }
}

// Whether the part would be within its allowance after this shot, or isn't in it at all.
spec fn lasts(db: State, part_id: Text, plan: ShotPlan) -> Bool {
  part = db.parts.row(part_id) else return true
  if db.puppets.has(part.puppet_id) and plan.cast.has(part.puppet_id) {
    wear_of(db, part_id, part) + plan.frames <= part.allowance
  }
}
