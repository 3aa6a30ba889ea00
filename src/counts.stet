// Logging a finished shot's frames, adding to them, and putting the log right.
import calls { Seen }
import server/backend { Now, User }
import ./access
import ./account
import ./forecast
import ./rows { Frames, Shot }
import ./shot_log { Count, ShotLog }
import ./shots { corrects_nothing }
import ./state { State }

// The puppets that an animator means to put the wear on.
pub data Filmed { key id: Text, cast: List<Text> }

pub data NamedCount { animator: Text, frames: Frames }

// A finished shot's counts, and the `frames` that they come to.
pub data Tally {
  key id: Text,
  logged_at: Moment,
  counts: List<NamedCount>,
  frames: Frames,
  is_disputed: Bool,
  is_settled: Bool,
}

pub fn tally(db: State, id: Str, saved: ShotLog) -> Tally {
  Tally {
    id,
    logged_at: saved.logged_at,
    counts: saved.counts.map(count => NamedCount {
      animator: account.name_of(db, count.animator_id),
      frames: count.frames,
    }),
    frames: saved.frames(),
    is_disputed: saved.is_disputed(),
    is_settled: saved.settled is not none,
  }
}

// This takes any number of frames, however worn the parts are, since the filming has happened.
export mutation log(
  user: User,
  edit db: State,
  now: Now,
  seen: Seen<Filmed>,
  frames: Frames,
) -> Tally {
  // The animator's count is saved in that shot's one log, and no other shot changes.
  claim if succeeds {
    db.shots.differs_only_at(old db.shots, seen.value.id)
      and db.shots.row(seen.value.id)?.log() is some(kept)
      and kept.counts.filter(it => it.animator_id == user.id)
        == [Count { animator_id: user.id, frames }]
  }

  claim if succeeds { corrects_nothing(old db, db) }

  // Nothing else can stop a shot from being logged, and least of all a worn part.
  claim succeeds
    == (access.may(user, :animate)
      and (old db).shots.row(seen.value.id) is some(found)
      and found.plan.cast == seen.value.cast
      and found.log()?.settled is none)

  id = seen.value.id
  shot = access.shot(db, user, id, :animate)
  seen.check_unchanged(
    Filmed { id, cast: shot.plan.cast },
    message: "This shot's puppets have changed. Check them before you log it.",
  )
  if shot.log()?.settled is some(settled) {
    fail calls.invalid("A producer has already settled this shot at {settled} frames.")
  }

  count = Count { animator_id: user.id, frames }
  saved = if shot.log() is some(earlier) {
    earlier.with_count(count)
  } else {
    db.last_log_number += 1
    ShotLog { number: db.last_log_number, logged_at: now, counts: [count] }
  }

  db.shots.put(id, Shot { ..shot, stage: :finished(saved) })
  tally(db, id, saved)
}

// Saves the shot's count plus `extra` as the animator's own. Someone else's count may have these
// frames in it already, so to add to one, they give it as `on_top_of` to say that it doesn't.
export mutation add_frames(
  user: User,
  edit db: State,
  seen: Seen<Filmed>,
  extra: Frames,
  on_top_of: Frames?,
) -> Tally {
  id = seen.value.id
  shot = access.shot(db, user, id, :animate)
  earlier = shot.log() else fail calls.invalid(
    "Shot {shot.plan.code} isn't finished, or has been reopened. Log its whole count instead."
  )
  counted = earlier.frames()
  if earlier.settled is not none {
    fail calls.invalid("This shot has been settled at {counted} frames, so no more can be added.")
  }

  seen.check_unchanged(
    Filmed { id, cast: shot.plan.cast },
    message: "This shot's puppets have changed. Check them before you add frames.",
  )
  check_no_repair_since(db, shot.plan.cast, earlier.number)
  frames = Frames.of(Int(counted) + extra) else fail calls.invalid(
    "This shot has {counted} frames, and can't come to more than 1,000,000.",
    field: "extra",
  )
  if not earlier.is_agreed_by(user.id) and on_top_of != counted {
    fail calls.invalid(
      "Someone else logged {counted} frames, and these may be among them. If they aren't, tick the box and add them again."
    )
  }

  saved = earlier.with_count(Count { animator_id: user.id, frames })
  db.shots.put(id, Shot { ..shot, stage: :finished(saved) })
  tally(db, id, saved)
}

// Added frames take the shot's place in the log, so they wouldn't wear a part that's been repaired
// since.
fn check_no_repair_since(db: State, cast: [Text], log_number: Int) {
  for puppet_id in cast {
    for (part_id, part) in db.parts.all_with_key(it => it.puppet, puppet_id).to_list() {
      if forecast.last_repair(db, part_id) is some(last) and last >= log_number {
        puppet = db.puppets.get(puppet_id) else panic("a shot's puppets exist")
        fail calls.invalid(
          "{puppet.name}: {part.name} has been repaired since this shot, so added frames wouldn't wear it. Ask a producer for a new shot to log them in. If they were filmed before the repair, log the whole count instead."
        )
      }
    }
  }
}

export mutation settle(user: User, edit db: State, seen: Seen<Tally>, frames: Frames) {
  claim if succeeds {
    db.shots.differs_only_at(old db.shots, seen.value.id)
      and db.shots.row(seen.value.id)?.log()?.frames() == frames
  }

  claim if succeeds { corrects_nothing(old db, db) }

  shot = access.shot(db, user, seen.value.id, :produce)
  settled = ShotLog { ..log_as_seen(db, shot, seen), settled: frames }
  db.shots.put(seen.value.id, Shot { ..shot, stage: :finished(settled) })
}

// For a shot that was logged by mistake. It loses its counts, and is to come again.
export mutation reopen(user: User, edit db: State, seen: Seen<Tally>) {
  shot = access.shot(db, user, seen.value.id, :produce)
  _ = log_as_seen(db, shot, seen)
  db.shots.put(seen.value.id, Shot { ..shot, stage: :coming })
}

fn log_as_seen(db: State, shot: Shot, seen: Seen<Tally>) -> ShotLog {
  saved = shot.log() else fail calls.invalid("Shot {shot.plan.code} has been reopened.")
  seen.check_unchanged(tally(db, seen.value.id, saved))
  saved
}
