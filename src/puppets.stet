// The workshop's puppets.
import calls { Edit, Seen }
import unicode
import extra/text_order
import server/backend { Tx, User }
import ./access
import ./forecast { PartForecast, PuppetLabel, ShotLabel }
import ./forecast_spec { is_coming, is_right }
import ./parts
import ./rows { Name, Note, Part }
import ./state { State }

pub data PuppetDetails { name: Name, note: Note }
pub data Puppet { key id: Text, details: PuppetDetails, part_count: Int, shot_count: Int }

pub data PartSummary {
  key id: Text,
  name: Text,
  allowance: Int,
  wear: Int,
  next_repair: ShotLabel?,
}

pub data ListedPuppet { puppet: Puppet, parts: List<PartSummary>, on_set: ShotLabel? }

export query list(user: User, db: State) -> List<ListedPuppet> {
  claim succeeds == access.may(user, :look)
  claim if succeeds {
    every it in result { sums_up_parts(db, it.puppet.id, it.parts) }
  }

  claim every id: Text {
    if succeeds and db.puppets.has(id) {
      any it in result { it.puppet.id == id }
    }
  }

  var everyone = access.puppets(db, user).map((id, saved) => listed(db, id, saved))
  text_order.sort_by(edit everyone, it => it.puppet.details.name)
  everyone
}

export query labels(user: User, db: State) -> List<PuppetLabel> {
  forecast.labels_by_name(access.puppets(db, user))
}

export query one(user: User, db: State, id: Text) -> Puppet {
  shown(db, id, access.puppet(db, user, id, :look))
}

// Studios build doubles of a puppet, so a new one can begin with fresh copies of another's parts.
export mutation add(
  user: User,
  edit db: State,
  edit tx: Tx,
  details: PuppetDetails,
  double_of: Text?,
) -> Text {
  access.permit(user, :mend)
  id = tx.new_id()
  save(edit db, id, details)
  if double_of is some(original_id) {
    _ = access.puppet(db, user, original_id, :mend)
    for part in db.parts.all_with_key(it => it.puppet, original_id).values() {
      db.parts.insert(tx.new_id(), Part { ..part, puppet_id: id, earlier_wear: 0 })
    }
  }

  id
}

export mutation update(
  user: User,
  edit db: State,
  id: Text,
  change: Edit<PuppetDetails>,
) -> PuppetDetails {
  current = shown(db, id, access.puppet(db, user, id, :mend))
  details = change.over(current.details)
  save(edit db, id, details)
  details
}

export mutation remove(user: User, edit db: State, seen: Seen<Puppet>) {
  id = seen.value.id
  current = shown(db, id, access.puppet(db, user, id, :mend))
  if current.shot_count > 0 {
    fail calls.invalid("{current.details.name} is in a shot, so can't be removed.")
  }

  seen.check_unchanged(current)
  for part_id in db.parts.all_with_key(it => it.puppet, id).keys() {
    parts.discard(edit db, part_id)
  }

  db.puppets.remove(id)
}

fn save(edit db: State, id: Str, details: PuppetDetails) {
  if db.puppets.find(it => it.name, unicode.name_key(details.name)) is some((other_id, other))
      and other_id != id {
    fail calls.invalid("There's already a puppet called {other.name}.", field: "name")
  }

  db.puppets.put(id, rows.Puppet { name: details.name, note: details.note })
}

fn shown(db: State, id: Str, saved: rows.Puppet) -> Puppet {
  Puppet {
    id,
    details: PuppetDetails { name: saved.name, note: saved.note },
    part_count: db.parts.count_by(it => it.puppet, id),
    shot_count: db.shots.count_by(it => it.puppet, id),
  }
}

fn listed(db: State, id: Str, saved: rows.Puppet) -> ListedPuppet {
  claim result.puppet.id == id and sums_up_parts(db, id, result.parts)

  summaries = forecast.of_puppet(db, PuppetLabel { id, name: saved.name }).map(part => PartSummary {
    id: part.id,
    name: part.name,
    allowance: part.allowance,
    wear: part.wear,
    next_repair: part.next_repair(),
  })

  on_set =
    db.shots.find(it => it.puppet_on_set, id).map(((shot_id, shot)) => ShotLabel(shot_id, shot))
  ListedPuppet { puppet: shown(db, id, saved), parts: summaries, on_set }
}

// Whether these are just the puppet's parts, each with its wear and the first repair that's due.
spec fn sums_up_parts(db: State, puppet_id: Text, summaries: [PartSummary]) -> Bool {
  has_all = every id: Text {
    if db.parts.row(id)?.puppet_id == puppet_id {
      any it in summaries { it.id == id }
    }
  }

  has_all and every it in summaries {
    any part: PartForecast {
      is_right(db, part)
        and part.puppet.id == puppet_id
        and (it.id, it.name, it.allowance, it.wear)
          == (part.id, part.name, part.allowance, part.wear)
        and it.next_repair == part.coming.first_where(shot => shot.step.is_repaired_first)?.shot
    }
  }
}
