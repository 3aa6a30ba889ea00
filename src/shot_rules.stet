// How one shot may change, for `State.rules`. A shot is none before it's added and after it's
// removed.
import ./rows { Shot, ShotPlan }
import ./shot_log { Count }

// Whether the change leaves alone all that is the producer's: the plan, the order, what has been
// settled, and that a finished shot stays finished.
pub fn spares_producers_work(was: Shot?, now: Shot?) -> Bool {
  (some(earlier), some(later)) = (was, now) else return false
  earlier.plan == later.plan
    and earlier.position == later.position
    and earlier.log()?.settled == later.log()?.settled
    and (earlier.log() is none or later.log() is not none)
}

// Whether the change starts the shot, or logs a count for it.
pub fn is_animators_work(was: Shot?, now: Shot?) -> Bool {
  match now?.stage {
    some(:on_set(_)) => was?.stage != now?.stage
    some(:finished(_)) => counts(was) != counts(now)
    else => false
  }
}

pub fn starts_in_own_name(was: Shot?, now: Shot?, user_id: Str) -> Bool {
  some(:on_set(start)) = now?.stage else return true
  was?.stage == now?.stage or start.animator_id == user_id
}

// If the change ends an animator's time on set without logging the shot, returns their id.
pub fn taken_off_set(was: Shot?, now: Shot?) -> Text? {
  some(:on_set(start)) = was?.stage else return none
  if now?.stage == was?.stage or now?.log() is not none { return none }
  start.animator_id
}

pub fn keeps_cast_on_set(was: Shot?, now: Shot?) -> Bool {
  was?.stage is not some(:on_set(_)) or was?.plan.cast == now?.plan.cast
}

pub fn keeps_others_counts(was: Shot?, now: Shot?, user_id: Str) -> Bool {
  if now?.log() is none { return true }
  (earlier, later) = (counts(was), counts(now))
  later.all(count => count.animator_id == user_id or earlier.has(count))
    and earlier.all(count => count.animator_id == user_id or later.has(count))
}

// A proof starts from any saved row, so this lets off one that already had two.
pub fn keeps_one_count_each(was: Shot?, now: Shot?) -> Bool {
  was?.log()?.has_one_count_each() == false or now?.log()?.has_one_count_each() != false
}

pub fn keeps_settled_counts(was: Shot?, now: Shot?) -> Bool {
  was?.log()?.settled is none or now?.log() is none or counts(was) == counts(now)
}

pub fn keeps_finished_plan(was: Shot?, now: Shot?) -> Bool {
  was?.log() is none or was?.plan == now?.plan
}

// Whether the change leaves alone all but the shot's number, title and puppets.
pub fn is_correction(was: Shot?, now: Shot?) -> Bool {
  (some(earlier), some(later)) = (was, now) else return false
  ShotPlan { code, title, cast, .. } = later.plan
  later == Shot { ..earlier, plan: ShotPlan { ..earlier.plan, code, title, cast } }
}

// A shot joins the log at its end, which is after every repair so far, and then keeps that place.
pub fn has_one_place_in_log(was: Shot?, now: Shot?, last_before: Int, last_after: Int) -> Bool {
  log = now?.log() else return true
  if was?.log() is some(earlier) {
    log.number == earlier.number
  } else {
    last_before < log.number <= last_after
  }
}

fn counts(shot: Shot?) -> List<Count> { shot?.log()?.counts else [] }
