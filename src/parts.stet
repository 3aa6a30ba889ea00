// A puppet's parts, and the frames that each can stand.
import calls { Edit, Seen }
import unicode
import server/backend { Tx, User }
import ./access
import ./forecast { PartForecast, PuppetLabel }
import ./forecast_spec { is_right }
import ./rows { EarlierWear, Frames, Name }
import ./state { State }

pub data PartDetails { name: Name, allowance: Frames, earlier_wear: EarlierWear = 0 }
pub data Part { key id: Text, details: PartDetails, repair_count: Int }
pub data ListedPart { part: Part, forecast: PartForecast }

export query of_puppet(user: User, db: State, id: Text) -> List<ListedPart> {
  claim succeeds == (access.may(user, :look) and db.puppets.has(id))
  claim if succeeds {
    every it in result {
      it.part.id == it.forecast.id and it.forecast.puppet.id == id and is_right(db, it.forecast)
    }
  }

  claim every part_id: Text {
    if succeeds and db.parts.row(part_id)?.puppet_id == id {
      any it in result { it.part.id == part_id }
    }
  }

  puppet = PuppetLabel { id, name: access.puppet(db, user, id, :look).name }
  var listed = List<ListedPart>()
  for found in forecast.of_puppet(db, puppet) {
    part = shown(db, found.id, access.part(db, user, found.id, :look))
    listed.push(ListedPart { part, forecast: found })
  }

  listed
}

export mutation add(
  user: User,
  edit db: State,
  edit tx: Tx,
  puppet_id: Text,
  details: PartDetails,
) -> Text {
  _ = access.puppet(db, user, puppet_id, :mend)
  id = tx.new_id()
  save(edit db, id, puppet_id, details)
  id
}

export mutation update(
  user: User,
  edit db: State,
  id: Text,
  change: Edit<PartDetails>,
) -> PartDetails {
  saved = access.part(db, user, id, :mend)
  details = change.over(shown(db, id, saved).details)
  save(edit db, id, saved.puppet_id, details)
  details
}

export mutation remove(user: User, edit db: State, seen: Seen<Part>) {
  id = seen.value.id
  seen.check_unchanged(shown(db, id, access.part(db, user, id, :mend)))
  discard(edit db, id)
}

// Removes a part, and its repairs with it.
pub fn discard(edit db: State, id: Str) {
  for key in db.repairs.all().under(id).keys() { db.repairs.remove(key) }
  db.parts.remove(id)
}

fn save(edit db: State, id: Str, puppet_id: Str, details: PartDetails) {
  PartDetails { name, allowance, earlier_wear } = details
  namesake = db.parts.find(it => it.name, (puppet_id, unicode.name_key(name)))
  if namesake is some((other_id, other)) and other_id != id {
    fail calls.invalid("This puppet already has a part called {other.name}.", field: "name")
  }

  db.parts.put(id, rows.Part { puppet_id, name, allowance, earlier_wear })
}

fn shown(db: State, id: Str, saved: rows.Part) -> Part {
  rows.Part { name, allowance, earlier_wear, .. } = saved
  Part {
    id,
    details: PartDetails { name, allowance, earlier_wear },
    repair_count: db.repairs.count_under(id),
  }
}
