// Recording the repairs that the workshop has made.
import calls { Seen }
import fields
import server/backend { Now, User }
import ./access
import ./account
import ./forecast
import ./forecast_spec { is_repaired_after, shots_of, wear_of }
import ./rows { Note, Part, Repair, Shot }
import ./state { State }

// A break that has passed. `after_shot` is the code of the puppet's shot before it, and
// `wear_since` is what a part that was repaired in it has taken since.
pub data PastBreak { key number: Int, after_shot: Text?, wear_since: Int }

// What the workshop is asked as it records a repair. The latest break is first.
pub data RepairChoices { part_id: Text, title: Text, shot_on_set: Text?, breaks: List<PastBreak> }

pub data RecordedRepair {
  part_id: Text,
  break_number: Int,
  part: Text,
  after_shot: Text?,
  mender: Text,
  recorded_at: Moment,
  note: Text,
}

pub RecordedRepair is fields.Fields

export query choices(user: User, db: State, part_id: Text) -> RepairChoices {
  part = access.part(db, user, part_id, :mend)
  breaks = breaks_since_repair(db, part_id, part)
  if breaks.is_empty() {
    if forecast.last_repair(db, part_id) is not none { fail already_recorded(part) }
    fail calls.invalid(
      "{part.name} has no wear to repair. If the puppet has been filmed, the shot has to be logged first."
    )
  }

  RepairChoices {
    part_id,
    title: "{access.puppet(db, user, part.puppet_id, :mend).name}: {part.name}",
    shot_on_set: code_on_set(db, part.puppet_id),
    breaks,
  }
}

pub fn code_on_set(db: State, puppet_id: Str) -> Text? {
  db.shots.find(it => it.puppet_on_set, puppet_id).map(((_, shot)) => Text(shot.plan.code))
}

// The caller names the break. If this took the latest, a repair that was recorded late, or whose
// request was slow, would clear the wear of shots that were filmed after it.
export mutation record(
  user: User,
  edit db: State,
  now: Now,
  part_id: Text,
  break_number: Int,
  note: Note,
) {
  // The part is left with the wear of just the shots that were logged after that break.
  claim if succeeds {
    db.parts.row(part_id) is some(saved)
      and wear_of(db, part_id, saved)
        == shots_of(old db, saved.puppet_id).sum(row => frames_since(break_number, row.1))
  }

  part = access.part(db, user, part_id, :mend)
  check_has_come(db, break_number)
  match obstacle(db, part_id, part, break_number) {
    some(:already_recorded) => fail already_recorded(part)
    some(:no_such_break) => fail calls.invalid(
      "As the log stands now, {part.name} had no such break to be repaired in. Close this, and begin again."
    )
    none => {}
  }

  db.repairs.insert((part_id, break_number), Repair { mender_id: user.id, recorded_at: now, note })
  prove every number: Int {
    is_repaired_after(db, part_id, number) == (number <= break_number)
  }
}

pub fn check_has_come(db: State, break_number: Int) {
  if not (0 <= break_number <= db.last_log_number) {
    fail calls.invalid("A repair can only be recorded in a break that has already come.")
  }
}

pub type Obstacle = already_recorded | no_such_break

// Returns what keeps the part from being repaired in this break, alone or at a visit.
pub fn obstacle(db: State, part_id: Str, part: Part, break_number: Int) -> Obstacle? {
  if forecast.last_repair(db, part_id) is some(last) and last >= break_number {
    return :already_recorded
  }

  is_offered = breaks_since_repair(db, part_id, part).any(it => it.number == break_number)
  if is_offered { none } else { :no_such_break }
}

spec fn frames_since(break_number: Int, shot: Shot) -> Int {
  if shot.stage is :finished(log) and log.number > break_number { log.frames() } else { 0 }
}

export query of_puppet(user: User, db: State, id: Text) -> List<RecordedRepair> {
  _ = access.puppet(db, user, id, :look)
  history(db, id)
}

// For a repair that was recorded by mistake. The wear that it cleared comes back.
export mutation take_back(user: User, edit db: State, seen: Seen<RecordedRepair>) {
  RecordedRepair { part_id, break_number, .. } = seen.value
  part = access.part(db, user, part_id, :mend)
  current = history(db, part.puppet_id)
    .first_where(it => it.part_id == part_id and it.break_number == break_number)
  seen.check_unchanged(
    current else fail calls.not_found("That repair has already been taken back.")
  )
  db.repairs.remove((part_id, break_number))
}

fn already_recorded(part: Part) -> calls.CallError {
  calls.invalid(
    "That repair of {part.name} has already been recorded. If the puppet has been filmed since, the shot has to be logged first."
  )
}

data LoggedShot { number: Int, code: Text, frames: Int }

// Returns a puppet's finished shots, the latest first.
fn logged_shots(db: State, puppet_id: Str) -> List<LoggedShot> {
  logged = forecast.shots_with(db, puppet_id).filter_map(((_, shot)) => {
    shot.log()
      .map(log => LoggedShot { number: log.number, code: shot.plan.code, frames: log.frames() })
  })

  logged.sorted_by(shot => -shot.number)
}

// Returns the breaks since the part's last repair in which it had any wear, the latest first.
pub fn breaks_since_repair(db: State, part_id: Str, part: Part) -> List<PastBreak> {
  var breaks = List<PastBreak>(), wear_since = 0
  for shot in logged_shots(db, part.puppet_id) {
    breaks.push(PastBreak { number: shot.number, after_shot: shot.code, wear_since })
    wear_since += shot.frames
  }

  if part.earlier_wear > 0 {
    breaks.push(PastBreak { number: 0, after_shot: none, wear_since })
  }

  if forecast.last_repair(db, part_id) is some(last) { breaks.retain(it => it.number > last) }
  breaks
}

fn history(db: State, puppet_id: Str) -> List<RecordedRepair> {
  logged = logged_shots(db, puppet_id)
  var recorded = List<RecordedRepair>()
  for (part_id, part) in db.parts.all_with_key(it => it.puppet, puppet_id).to_list() {
    for ((_, break_number), repair) in db.repairs.all().under(part_id).to_list() {
      recorded.push(RecordedRepair {
        part_id,
        break_number,
        part: part.name,
        after_shot: shot_before(db, break_number, logged),
        mender: account.name_of(db, repair.mender_id),
        recorded_at: repair.recorded_at,
        note: repair.note,
      })
    }
  }

  recorded
}

// A repair is listed after the shot that it was recorded after, even if its puppet has been taken
// out of that. If that shot was reopened, it's listed after the puppet's shot before.
fn shot_before(db: State, break_number: Int, logged: [LoggedShot]) -> Text? {
  in_log = db.shots.all_with_key(it => it.log_number, break_number).values()
  if in_log.first() is some(shot) { return shot.plan.code }
  logged.first_where(shot => shot.number <= break_number)?.code
}
