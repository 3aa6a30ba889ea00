// Logging a finished shot's frames, adding to them, and putting the log right.
import calls { Seen }
import server/backend { Now, User }
import ./access
import ./account
import ./forecast
import ./forecast_spec { is_in_shot, is_repaired_after, wear_of }
import ./rows { Frames, Shot }
import ./shot_log { Count, ShotLog }
import ./shots { corrects_nothing }
import ./state { State }

// The puppets that an animator means to put the wear on.
pub data Filmed { key id: Text, cast: List<Text> }

pub data NamedCount { animator: Text, frames: Frames }

// A finished shot's counts, and the `frames` that they come to.
pub data Tally {
  key id: Text,
  logged_at: Moment,
  counts: List<NamedCount>,
  frames: Frames,
  is_disputed: Bool,
  is_settled: Bool,
}

pub fn tally(db: State, id: Str, saved: ShotLog) -> Tally {
  Tally {
    id,
    logged_at: saved.logged_at,
    counts: saved.counts.map(count => NamedCount {
      animator: account.name_of(db, count.animator_id),
      frames: count.frames,
    }),
    frames: saved.frames(),
    is_disputed: saved.is_disputed(),
    is_settled: saved.settled is not none,
  }
}

export query own_count(user: User, db: State, id: Text) -> Frames? {
  access.shot(db, user, id, :animate).log()?.count_by(user.id)
}

// This takes any number of frames, however worn the parts are, since the filming has happened.
// `in_place_of` is the animator's own count as the caller last read it, and a lower one is refused
// unless that's still what's saved. Asking the animator first is up to the page.
export mutation log(
  user: User,
  edit db: State,
  now: Now,
  seen: Seen<Filmed>,
  frames: Frames,
  in_place_of: Frames?,
) -> Tally {
  // The animator's count is saved in that shot's one log, and no other shot changes.
  claim if succeeds {
    db.shots.differs_only_at(old db.shots, seen.value.id)
      and db.shots.row(seen.value.id)?.log() is some(kept)
      and kept.counts.filter(it => it.animator_id == user.id)
        == [Count { animator_id: user.id, frames }]
  }

  claim if succeeds { corrects_nothing(old db, db) }
  claim if fails { identical(db, old db) }

  // The harm to avoid is a slip that takes away wear. So each count is still there, and no lower,
  // unless it's this animator's own, and the request names it.
  claim every was in counts_of(old db, seen.value.id) {
    (was.animator_id == user.id and in_place_of == was.frames)
      or any it in counts_of(db, seen.value.id) {
        it.animator_id == was.animator_id and it.frames >= was.frames
      }
  }

  // Nothing else can stop a shot from being logged, and least of all a worn part.
  claim succeeds
    == (access.may(user, :animate)
      and (old db).shots.row(seen.value.id) is some(found)
      and found.plan.cast == seen.value.cast
      and found.log()?.settled is none
      and every was in counts_of(old db, seen.value.id) {
        if was.animator_id == user.id and frames < was.frames { in_place_of == was.frames }
      })

  id = seen.value.id
  shot = access.shot(db, user, id, :animate)
  check_cast_is_as_seen(shot, seen, :whole_count)
  check_not_settled(shot, :whole_count)
  if shot.log()?.count_by(user.id) is some(own) and frames < own and in_place_of != own {
    fail calls.invalid(
      "Your count of this shot is {own}, and {frames} would lower it. If that's right, log it again."
    )
  }

  count = Count { animator_id: user.id, frames }
  saved = if shot.log() is some(earlier) {
    earlier.with_count(count)
  } else {
    db.last_log_number += 1
    ShotLog { number: db.last_log_number, logged_at: now, counts: [count] }
  }

  save_log(edit db, id, shot, saved)
  tally(db, id, saved)
}

spec fn counts_of(db: State, shot_id: Text) -> [Count] {
  db.shots.row(shot_id)?.log()?.counts else []
}

// Saves the shot's count plus `extra` as the animator's own. Someone else's count may have these
// frames in it already, so to add to one, they give it as `on_top_of` to say that it doesn't.
export mutation add_frames(
  user: User,
  edit db: State,
  seen: Seen<Filmed>,
  extra: Frames,
  on_top_of: Frames?,
) -> Tally {
  claim if fails { identical(db, old db) }

  // The shot comes to the sum, which is saved as this animator's count. Nothing else changes.
  claim if succeeds {
    (old db).shots.row(seen.value.id) is some(was)
      and was.log() is some(before)
      and db.shots.row(seen.value.id)?.log() is some(after)
      and after.frames() == before.frames() + extra
      and result.frames == after.frames()
      and after.counts.filter(it => it.animator_id == user.id)
        == [Count { animator_id: user.id, frames: after.frames() }]
      and after.counts.filter(it => it.animator_id != user.id)
        == before.counts.filter(it => it.animator_id != user.id)
      and (after.number, after.logged_at, after.settled)
        == (before.number, before.logged_at, before.settled)
      and db.shots.row(seen.value.id) == Shot { ..was, stage: :finished(after) }
      and db.shots.differs_only_at(old db.shots, seen.value.id)
      and identical(db, State { ..old db, shots: db.shots })
  }

  // No part that was moved misses the frames, and no other part's wear changes.
  claim if succeeds {
    every part_id: Text { wears_by(old db, db, seen.value.id, part_id, extra) }
  }

  // Nothing else can stop frames from being added, and least of all a worn part.
  claim succeeds
    == (access.may(user, :animate)
      and (old db).shots.row(seen.value.id) is some(found)
      and found.plan.cast == seen.value.cast
      and found.log() is some(kept)
      and kept.settled is none
      and kept.frames() + extra <= 1_000_000
      and has_no_repair_since(old db, found.plan.cast, kept.number)
      and (on_top_of == kept.frames() or any count in kept.counts {
        count.animator_id == user.id and count.frames == kept.frames()
      }))

  id = seen.value.id
  shot = access.shot(db, user, id, :animate)
  earlier = shot.log() else fail calls.invalid(
    "Shot {shot.plan.code} isn't finished, or has been reopened. Log its whole count instead."
  )
  check_not_settled(shot, :extra_frames)
  check_cast_is_as_seen(shot, seen, :extra_frames)
  check_no_repair_since(db, shot.plan.cast, earlier.number)
  counted = earlier.frames()
  frames = Frames.of(Int(counted) + extra) else fail calls.invalid(
    "This shot has {counted} frames, and can't come to more than 1,000,000.",
    field: "extra",
  )
  if not earlier.is_agreed_by(user.id) and on_top_of != counted {
    fail calls.invalid(
      "Someone else logged {counted} frames, and these may be among them. If they aren't, tick the box and add them again."
    )
  }

  saved = earlier.with_count(Count { animator_id: user.id, frames })
  prove saved.frames() == frames
  save_log(edit db, id, shot, saved)
  prove every part_id: Text { wears_by(old db, db, id, part_id, extra) } by {
    shots.changes_only_its_term(old db, db, id, part_id)
  }

  tally(db, id, saved)
}

// The two ways for an animator to enter frames, which are refused in different words.
type Entry = whole_count | extra_frames

fn check_cast_is_as_seen(shot: Shot, seen: Seen<Filmed>, entry: Entry) {
  next_step = match entry {
    :whole_count => "log it"
    :extra_frames => "add frames"
  }

  seen.check_unchanged(
    Filmed { id: seen.value.id, cast: shot.plan.cast },
    message: "This shot's puppets have changed. Check them before you {next_step}.",
  )
}

fn check_not_settled(shot: Shot, entry: Entry) {
  frames = shot.log()?.settled else return
  fail calls.invalid(match entry {
    :whole_count => "A producer has already settled this shot at {frames} frames."
    :extra_frames => "This shot has been settled at {frames} frames, so no more can be added."
  })
}

fn save_log(edit db: State, id: Str, shot: Shot, saved: ShotLog) {
  db.shots.put(id, Shot { ..shot, stage: :finished(saved) })
}

// Added frames take the shot's place in the log, so they wouldn't wear a part that's been repaired
// since.
fn check_no_repair_since(db: State, cast: [Text], log_number: Int) {
  claim succeeds == has_no_repair_since(db, cast, log_number)

  for puppet_id in cast {
    for (part_id, part) in db.parts.all_with_key(it => it.puppet, puppet_id).to_list() {
      if forecast.last_repair(db, part_id) is some(last) and last >= log_number {
        puppet = db.puppets.get(puppet_id) else panic("a shot's puppets exist")
        fail calls.invalid(
          "{puppet.name}: {part.name} has been repaired since this shot, so added frames wouldn't wear it. Ask a producer for a new shot to log them in. If they were filmed before the repair, log the whole count instead."
        )
      }
    }
  }
}

spec fn has_no_repair_since(db: State, cast: [Text], log_number: Int) -> Bool {
  every id: Text {
    if db.parts.row(id) is some(part) and cast.has(part.puppet_id) {
      not is_repaired_after(db, id, log_number)
    }
  }
}

// Whether the part gains these frames if its puppet is in the shot, and otherwise none.
spec fn wears_by(before: State, after: State, shot_id: Text, part_id: Text, extra: Int) -> Bool {
  part = before.parts.row(part_id) else return true
  gained = wear_of(after, part_id, part) - wear_of(before, part_id, part)
  gained == if is_in_shot(before, part.puppet_id, shot_id) { extra } else { 0 }
}

export mutation settle(user: User, edit db: State, seen: Seen<Tally>, frames: Frames) {
  claim if succeeds {
    db.shots.differs_only_at(old db.shots, seen.value.id)
      and db.shots.row(seen.value.id)?.log()?.frames() == frames
  }

  claim if succeeds { corrects_nothing(old db, db) }

  shot = access.shot(db, user, seen.value.id, :produce)
  settled = ShotLog { ..log_as_seen(db, shot, seen), settled: frames }
  save_log(edit db, seen.value.id, shot, settled)
}

// For a shot that was logged by mistake. It loses its counts, and is to come again.
export mutation reopen(user: User, edit db: State, seen: Seen<Tally>) {
  shot = access.shot(db, user, seen.value.id, :produce)
  _ = log_as_seen(db, shot, seen)
  db.shots.put(seen.value.id, Shot { ..shot, stage: :coming })
}

fn log_as_seen(db: State, shot: Shot, seen: Seen<Tally>) -> ShotLog {
  saved = shot.log() else fail calls.invalid("Shot {shot.plan.code} has been reopened.")
  seen.check_unchanged(tally(db, seen.value.id, saved))
  saved
}
