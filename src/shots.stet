// The producer's work on the shots: adding, editing, correcting, ordering and removing them.
part proofs/shots

import calls { Edit, Seen }
import unicode
import server/backend { Tx, User }
import ./access
import ./forecast_spec { is_in_shot, wear_from, wear_of }
import ./rows { Note, Shot, ShotCode, ShotPlan }
import ./state { State }

pub data PlannedShot { key id: Text, plan: ShotPlan }

// All that can be changed in a finished shot's plan.
pub data Correction { code: ShotCode, title: Note, cast: List<Text> }

// A new shot goes to the end of the running order.
export mutation add(user: User, edit db: State, edit tx: Tx, plan: ShotPlan) -> Text {
  last_position = access.shots(db, user, :produce).last()?.1.position else 0
  id = tx.new_id()
  check_plan(db, id, plan)
  db.shots.insert(id, Shot { plan, position: last_position + 1 })
  id
}

export mutation update(user: User, edit db: State, id: Text, change: Edit<ShotPlan>) -> ShotPlan {
  claim if succeeds { keeps_stages(old db, db) }
  claim if succeeds { corrects_nothing(old db, db) }

  shot = access.shot(db, user, id, :produce)
  if shot.stage is :finished(_) {
    fail calls.invalid(
      "Shot {shot.plan.code} is finished. Use “Correct shot” for a wrong number, title or puppet."
    )
  }

  plan = change.over(shot.plan)
  if shot.stage is :on_set(_) and plan.cast != shot.plan.cast {
    fail calls.invalid("Shot {shot.plan.code} is on set, so its puppets can't change.")
  }

  check_plan(db, id, plan)
  db.shots.put(id, Shot { ..shot, plan })
  plan
}

// The shot keeps its place in the log. `logged_at` says which filming of it the producer means,
// since it may have been reopened and logged again while their form was open.
export mutation correct(
  user: User,
  edit db: State,
  id: Text,
  logged_at: Moment,
  change: Edit<Correction>,
) -> Correction {
  // Just this finished shot's number, title and puppets change.
  claim if succeeds {
    (old db).shots.row(id) is some(earlier)
      and earlier.stage is :finished(_)
      and db.shots.row(id) == Shot {
        ..earlier,
        plan: ShotPlan {
          code: result.code,
          title: result.title,
          cast: result.cast,
          frames: earlier.plan.frames,
        },
      }
      and db.shots.differs_only_at(old db.shots, id)
      and identical(db, State { ..old db, shots: db.shots })
  }

  claim if succeeds {
    every part_id: Text { wear_follows_cast(old db, db, id, part_id) }
  }

  shot = access.shot(db, user, id, :produce)
  was = shot.plan
  if shot.log()?.logged_at != logged_at {
    fail calls.invalid("Shot {was.code} has been reopened, so this correction wasn't saved.")
  }

  now = change.over(Correction { code: was.code, title: was.title, cast: was.cast })
  plan = ShotPlan { ..was, code: now.code, title: now.title, cast: now.cast }
  check_plan(db, id, plan)
  db.shots.put(id, Shot { ..shot, plan })
  prove every part_id: Text { wear_follows_cast(old db, db, id, part_id) } by {
    changes_only_its_term(old db, db, id, part_id)
  }

  now
}

// Puts a coming shot just before another, or last. Going by a neighbor, and not by a whole new
// order, keeps what someone else has added or moved meanwhile.
export mutation move(user: User, edit db: State, id: Text, before: Text?) {
  claim if succeeds { keeps_stages(old db, db) }
  claim if succeeds { corrects_nothing(old db, db) }

  check_is_coming(access.shot(db, user, id, :produce))
  var order = access.shots(db, user, :produce).map(row => row.0).filter(other => other != id)
  if before is some(next_id) {
    check_is_coming(access.shot(db, user, next_id, :produce))
    order.insert(order.find(next_id) else return, id)
  } else {
    order.push(id)
  }

  for position, shot_id in order {
    if db.shots.get(shot_id) is some(shot) and shot.position != position {
      db.shots.put(shot_id, Shot { ..shot, position })
    }
  }
}

export mutation remove(user: User, edit db: State, seen: Seen<PlannedShot>) {
  id = seen.value.id
  shot = access.shot(db, user, id, :produce)
  check_is_coming(shot)
  seen.check_unchanged(PlannedShot { id, plan: shot.plan })
  db.shots.remove(id)
}

// The rules let a producer reopen a shot or put it back, so they'd let a slip do that too, and lose
// its wear.
spec fn keeps_stages(before: State, after: State) -> Bool {
  every id: Text { after.shots.row(id)?.stage == before.shots.row(id)?.stage }
}

// Nor can the rules tell a correction from a slip that does the same.
pub spec fn corrects_nothing(before: State, after: State) -> Bool {
  every id: Text {
    if before.shots.row(id) is some(shot) and shot.stage is :finished(_) {
      after.shots.row(id)?.plan == shot.plan
    }
  }
}

// Whether the part gains the shot's wear if its puppet was added, loses it if that was taken out,
// and otherwise has the wear that it had.
spec fn wear_follows_cast(before: State, after: State, shot_id: Text, part_id: Text) -> Bool {
  part = before.parts.row(part_id) else return true
  shot = before.shots.row(shot_id) else return false
  gained = wear_of(after, part_id, part) - wear_of(before, part_id, part)
  match (is_in_shot(before, part.puppet_id, shot_id), is_in_shot(after, part.puppet_id, shot_id)) {
    (false, true) => gained == wear_from(before, part_id, shot)
    (true, false) => gained == -wear_from(before, part_id, shot)
    else => gained == 0
  }
}

pub fn check_is_coming(shot: Shot) {
  match shot.stage {
    :coming => {}
    :on_set(_) => fail calls.invalid("Shot {shot.plan.code} is already on set.")
    :finished(_) => fail calls.invalid("Shot {shot.plan.code} is already finished.")
  }
}

fn check_plan(db: State, id: Str, plan: ShotPlan) {
  namesake = db.shots.find(it => it.code, unicode.name_key(plan.code))
  if namesake is some((other_id, other)) and other_id != id {
    fail calls.invalid("There's already a shot {other.plan.code}.", field: "code")
  }

  if Set.of(plan.cast).size < plan.cast.size {
    fail calls.invalid("A puppet can only be in a shot once.")
  }

  if not plan.cast.all(puppet_id => db.puppets.has(puppet_id)) {
    fail calls.invalid("One of those puppets isn't listed, or has been removed.")
  }
}
