// The plan of workshop visits, which is offered beside the calls. A visit is one puppet's repairs
// in one break.
import server/backend { User }
import ./access
import ./forecast { PartForecast, PuppetLabel, ShotLabel }
import ./overruns { padded }
import ./rows { Margin }
import ./state { State }
import ./visit_planner { Listing, WornPart }

// `wear` is what the part has by the visit. One that isn't due is early.
pub data VisitPart { key id: Text, name: Text, allowance: Int, wear: Int, is_due: Bool }

// `waits_for` is the puppet's last shot before the break, as it is for a call.
pub data Visit {
  puppet: PuppetLabel,
  before: ShotLabel,
  waits_for: ShotLabel?,
  parts: List<VisitPart>,
}

// The visits go by break, and then by puppet. The rest is what following the calls would take.
pub data VisitSheet { visits: List<Visit>, called_visits: Int, called_repairs: Int }

export query sheet(user: User, db: State) -> VisitSheet {
  var visits = List<Visit>(), called_visits = 0, called_repairs = 0
  for puppet in forecast.labels_by_name(access.puppets(db, user)) {
    parts = forecast.of_puppet(db, puppet)
    visits.append(plan(parts, db.margin))
    called = parts.flat_map(part => {
      part.coming.filter_map(it => if it.step.is_repaired_first { copy it.shot.id } else { none })
    })

    called_visits += Set.of(called).size
    called_repairs += called.size
  }

  var places = Map<Text, Int>()
  for place, (id, _) in access.shots(db, user, :look) { places[id] = place }
  visits.sort_by(visit => places[visit.before.id])
  VisitSheet { visits, called_visits, called_repairs }
}

export query next(user: User, db: State, id: Text) -> Visit? {
  puppet = PuppetLabel { id, name: access.puppet(db, user, id, :look).name }
  plan(forecast.of_puppet(db, puppet), db.margin).first()
}

// Returns a puppet's visits in order, given the forecasts of its parts. Those all have the same
// shots, so any one can give them.
pub fn plan(parts: [PartForecast], margin: Margin) -> List<Visit> {
  first = parts.first() else return []
  on_set = first.on_set.map(it => padded(it.frames, margin)) else 0
  shots = first.coming.map(it => padded(it.frames, margin))
  worn = parts.map(part => WornPart { wear: part.wear + on_set, allowance: part.allowance })
  is_visit = visit_planner.place(worn, shots)
  listings = worn.map(part => visit_planner.listings(part, shots, is_visit))

  var visits = List<Visit>()
  for i, it in first.coming {
    if not is_visit[i] { continue }
    visits.push(Visit {
      puppet: first.puppet,
      before: it.shot,
      waits_for: if i == 0 { first.on_set?.shot } else { first.coming[i - 1].shot },
      parts: listed_parts(parts, listings.map(of_part => of_part[i])),
    })
  }

  visits
}

fn listed_parts(parts: [PartForecast], listings: [Listing?]) -> List<VisitPart> {
  var listed = List<VisitPart>()
  for i, part in parts {
    Listing { wear, is_due } = listings[i] else continue
    listed.push(VisitPart { id: part.id, name: part.name, allowance: part.allowance, wear, is_due })
  }

  listed
}
