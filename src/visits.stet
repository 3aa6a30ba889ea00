// The plan of workshop visits, which is offered beside the calls. A visit is one puppet's repairs
// in one break.
part proofs/visits

import server/backend { User }
import ./access
import ./forecast { PartForecast, PuppetLabel, ShotLabel }
import ./forecast_spec { share_shots }
import ./overruns { padded }
import ./rows { Margin }
import ./state { State }
import ./visit_planner { Listing, WornPart }
import ./visit_spec {
  are_listed, are_placed, are_within, can_get_by, counted_frames, first_wear, is_fewest, is_listed,
  is_sound_plan, lasts, repairs_of, wear_after,
}

// `wear` is what the part has by the visit. One that isn't due is early.
pub data VisitPart { key id: Text, name: Text, allowance: Int, wear: Int, is_due: Bool }

// `waits_for` is the puppet's last shot before the break, as it is for a call.
pub data Visit {
  puppet: PuppetLabel,
  before: ShotLabel,
  waits_for: ShotLabel?,
  parts: List<VisitPart>,
}

// The visits go by break, and then by puppet. The rest is what following the calls would take.
pub data VisitSheet { visits: List<Visit>, called_visits: Int, called_repairs: Int }

export query sheet(user: User, db: State) -> VisitSheet {
  claim succeeds == access.may(user, :look)

  // Each puppet has a sound plan on the sheet, and nothing else is on it.
  claim every id: Text {
    if succeeds and db.puppets.has(id) { has_plan_for(db, id, result.visits) }
  }

  claim if succeeds {
    every visit in result.visits { is_in_a_plan(db, visit) }
  }

  var visits = List<Visit>(), called_visits = 0, called_repairs = 0
  for puppet in forecast.labels_by_name(access.puppets(db, user)) {
    invariant every visit in visits { is_in_a_plan(db, visit) }

    parts = forecast.of_puppet(db, puppet)
    own = plan(parts, db.margin)
    prove is_sound_plan(db, puppet.id, own)
    visits.append(own)
    called = parts.flat_map(part => {
      part.coming.filter_map(it => if it.step.is_repaired_first { copy it.shot.id } else { none })
    })

    called_visits += Set.of(called).size
    called_repairs += called.size
  }

  var places = Map<Text, Int>()
  for place, (id, _) in access.shots(db, user, :look) { places[id] = place }
  spec unsorted = visits
  visits.sort_by(visit => places[visit.before.id])
  proof keeps_plans(db, unsorted, visits)
  VisitSheet { visits, called_visits, called_repairs }
}

export query next(user: User, db: State, id: Text) -> Visit? {
  claim succeeds == (access.may(user, :look) and db.puppets.has(id))
  claim if succeeds {
    any own: List<Visit> { is_sound_plan(db, id, own) and result == own.first() }
  }

  puppet = PuppetLabel { id, name: access.puppet(db, user, id, :look).name }
  plan(forecast.of_puppet(db, puppet), db.margin).first()
}

// The visits that a shot's screen warns of. With no margin, its calls already say what's needed.
export query before_shot(user: User, db: State, id: Text) -> List<Visit> {
  claim succeeds == (access.may(user, :look) and db.shots.has(id))

  shot = access.shot(db, user, id, :look)
  if db.margin == 0 { return [] }
  forecast.cast_of(db, shot).flat_map(puppet => {
    plan(forecast.of_puppet(db, puppet), db.margin).filter(visit => visit.before.id == id)
  })
}

// Returns a puppet's visits in order, given the forecasts of its parts. Those all have the same
// shots, so any one can give them.
pub fn plan(parts: [PartForecast], margin: Margin) -> List<Visit> {
  proved require share_shots(parts) and every part in parts { part.wear >= 0 }
  claim every part in parts { lasts(part, margin, result) }
  claim is_fewest(parts, margin, result.size)
  claim every visit in result { parts.size > 0 and is_in_a_break_of(parts[0], visit) }

  first = parts.first() else return []
  on_set = first.on_set.map(it => padded(it.frames, margin)) else 0
  shots = first.coming.map(it => padded(it.frames, margin))
  worn = parts.map(part => WornPart { wear: part.wear + on_set, allowance: part.allowance })
  is_visit = visit_planner.place(worn, shots)
  listings = worn.map(part => visit_planner.listings(part, shots, is_visit))

  var visits = List<Visit>()
  for i, it in first.coming {
    invariant visits.size == is_visit[..i].count(flag => flag)
    invariant every p, part in parts {
      every j in 0..i {
        if listings[p][j] is not none { is_listed(part.id, first.coming[j].shot.id, visits) }
      }
    }

    if not is_visit[i] { continue }
    visits.push(Visit {
      puppet: first.puppet,
      before: it.shot,
      waits_for: if i == 0 { first.on_set?.shot } else { first.coming[i - 1].shot },
      parts: listed_parts(parts, listings.map(of_part => of_part[i])),
    })
  }

  prove every part in parts { counted_frames(part, margin) == shots }
  prove every p, part in parts { first_wear(part, margin) == worn[p].wear }
  prove every p, part in parts { lasts(part, margin, visits) } by {
    follows_listings(
      part,
      margin,
      visits,
      worn,
      worn[p],
      shots,
      is_visit,
      listings[p].map(it => it is not none),
    )
  }

  proof none_has_fewer(parts, margin, worn, shots, is_visit)
  visits
}

fn listed_parts(parts: [PartForecast], listings: [Listing?]) -> List<VisitPart> {
  proved require listings.size == parts.size
  claim every i, part in parts {
    if listings[i] is not none {
      any it in result { it.id == part.id }
    }
  }

  var listed = List<VisitPart>()
  for i, part in parts {
    Listing { wear, is_due } = listings[i] else continue
    listed.push(VisitPart { id: part.id, name: part.name, allowance: part.allowance, wear, is_due })
  }

  listed
}

// Whether it's before one of the part's coming shots, and isn't free while its puppet is on set.
spec fn is_in_a_break_of(part: PartForecast, visit: Visit) -> Bool {
  visit.puppet == part.puppet
    and (any it in part.coming { it.shot == visit.before })
    and (part.on_set is none or visit.waits_for is not none)
}

spec fn has_plan_for(db: State, puppet_id: Text, shown: [Visit]) -> Bool {
  any own: List<Visit> {
    is_sound_plan(db, puppet_id, own) and every visit in own { shown.has(visit) }
  }
}

spec fn is_in_a_plan(db: State, visit: Visit) -> Bool {
  any own: List<Visit> { is_sound_plan(db, visit.puppet.id, own) and own.has(visit) }
}
