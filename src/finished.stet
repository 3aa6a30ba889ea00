// The shots that have been logged.
import fields
import server/backend { User }
import ./access
import ./counts
import ./forecast { ShotLabel }
import ./rows { Shot }
import ./state { State }

pub data FinishedShot {
  id: Text,
  code: Text,
  title: Text,
  puppets: Text,
  planned: Int,
  actual: Int,
  animators: Text,
  logged_at: Moment,
  is_disputed: Bool,
}

pub FinishedShot is fields.Fields

export query list(user: User, db: State) -> List<FinishedShot> {
  access.shots(db, user, :look).filter_map(((id, shot)) => listed(db, id, shot))
}

// Returns the shots whose counts differ, and haven't been settled.
export query disputed(user: User, db: State) -> List<ShotLabel> {
  unsettled = access.shots(db, user, :look).filter(((_, shot)) => shot.log()?.is_disputed() == true)
  unsettled.map(((id, shot)) => ShotLabel(id, shot))
}

fn listed(db: State, id: Str, shot: Shot) -> FinishedShot? {
  tally = counts.tally(db, id, try shot.log())
  FinishedShot {
    id,
    code: shot.plan.code,
    title: shot.plan.title,
    puppets: forecast.cast_of(db, shot).map(puppet => puppet.name).join(", "),
    planned: shot.plan.frames,
    actual: tally.frames,
    animators: tally.counts.map(count => count.animator).join(", "),
    logged_at: tally.logged_at,
    is_disputed: tally.is_disputed,
  }
}
