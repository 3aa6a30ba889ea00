// The studio's margin, which leaves room for shots that overrun.
import calls { Edit }
import server/backend { User }
import ./access
import ./planner { is_too_long }
import ./rows { Frames, Margin }
import ./state { State }
import ./visit_spec { with_margin }

export query margin(user: User, db: State) -> Margin { access.margin(db, user, :look) }

export mutation set_margin(user: User, edit db: State, change: Edit<Margin>) -> Margin {
  db.margin = change.over(access.margin(db, user, :produce))
  db.margin
}

// The frames that an unfinished shot counts as, for visits. The margin is rounded up.
pub fn padded(frames: Frames, percent: Margin) -> Int {
  claim result == with_margin(frames, percent)
  claim 100 * (result - 1) < frames * (100 + percent) <= 100 * result

  frames + (frames * percent).ceil_div(100)
}

// Whether a fresh part stands the shot as it's planned, but not with the margin.
pub fn is_tight(allowance: Int, frames: Frames, percent: Margin) -> Bool {
  not is_too_long(allowance, frames) and is_too_long(allowance, padded(frames, percent))
}
