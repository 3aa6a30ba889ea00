// Recording a visit. All that's saved is an ordinary repair for each part.
import calls
import server/backend { Now, User }
import ./access
import ./forecast { PuppetLabel }
import ./repairs { PastBreak }
import ./rows { Note, Repair }
import ./state { State }
import ./visits

pub data UsedPart { key id: Text, name: Text, allowance: Int, wear: Int, is_in_next_visit: Bool }

// What the workshop is asked as it records a visit. The latest break is first.
pub data VisitChoices {
  puppet: PuppetLabel,
  shot_on_set: Text?,
  parts: List<UsedPart>,
  breaks: List<PastBreak>,
}

// The name is the one on the form, and is only for saying which part has been removed meanwhile.
pub data TickedPart { id: Text, name: Text }

export query choices(user: User, db: State, puppet_id: Text) -> VisitChoices {
  puppet = PuppetLabel { id: puppet_id, name: access.puppet(db, user, puppet_id, :mend).name }
  forecasts = forecast.of_puppet(db, puppet)
  listed = visits.plan(forecasts, db.margin).first()?.parts else []
  parts = forecasts.filter(part => part.wear > 0).map(part => UsedPart {
    id: part.id,
    name: part.name,
    allowance: part.allowance,
    wear: part.wear,
    is_in_next_visit: listed.any(it => it.id == part.id),
  })

  // Each part's breaks run back from the puppet's latest, so the longest list has them all.
  of_each =
    parts.map(it => repairs.breaks_since_repair(db, it.id, access.part(db, user, it.id, :mend)))
  breaks = of_each.max_by(it => it.size) else fail calls.invalid(
    "{puppet.name} has no wear to repair. If it has been filmed, the shot has to be logged first."
  )

  VisitChoices { puppet, shot_on_set: repairs.code_on_set(db, puppet_id), parts, breaks }
}

export mutation record(
  user: User,
  edit db: State,
  now: Now,
  puppet_id: Text,
  ticked: List<TickedPart>,
  break_number: Int,
  note: Note,
) {
  claim if fails { identical(db, old db) }

  // Each ticked part is this puppet's, and gets this repair in a break where it had none.
  claim if succeeds {
    ticked.size > 0 and every it in ticked {
      db.parts.row(it.id)?.puppet_id == puppet_id
        and (old db).repairs.row((it.id, break_number)) is none
        and db.repairs.row((it.id, break_number))
          == Repair { mender_id: user.id, recorded_at: now, note }
    }
  }

  // Nothing else changes, so no part is made fresh that wasn't ticked.
  claim identical(db, State { ..old db, repairs: db.repairs })
  claim every key: (Text, Int) {
    db.repairs.row(key) == (old db).repairs.row(key)
      or (key.1 == break_number and any it in ticked { it.id == key.0 })
  }

  _ = access.puppet(db, user, puppet_id, :mend)
  if ticked.is_empty() {
    fail calls.invalid("Nothing is ticked. Tick each part that was repaired.")
  }

  if Set.of(ticked.map(it => it.id)).size < ticked.size {
    fail calls.invalid("A part can only be in a visit once.")
  }

  repairs.check_has_come(db, break_number)
  refusals = ticked.filter_map(it => refusal(db, puppet_id, it, break_number))
  if not refusals.is_empty() {
    fail calls.invalid("Nothing was saved. {refusals.join(" ")}")
  }

  for part in ticked {
    db.repairs.insert((part.id, break_number), Repair {
      mender_id: user.id,
      recorded_at: now,
      note,
    })
  }
}

// Says why the part can't be repaired at this visit, if it can't.
fn refusal(db: State, puppet_id: Str, ticked: TickedPart, break_number: Int) -> Text? {
  part = db.parts.get(ticked.id) else return "{ticked.name} has been removed."
  if part.puppet_id != puppet_id { return "{part.name} is another puppet's part." }
  match try repairs.obstacle(db, ticked.id, part, break_number) {
    :already_recorded => "{part.name} already has a repair in that break or a later one."
    :no_such_break if break_number == 0 => "{part.name} had no wear before its first shot."
    :no_such_break => "As the log stands now, {part.name} had no such break to be repaired in."
  }
}
