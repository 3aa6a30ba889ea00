// The studio's margin, which leaves room for shots that overrun.
import calls { Edit }
import server/backend { User }
import ./access
import ./rows { Margin }
import ./state { State }

export query margin(user: User, db: State) -> Margin { access.margin(db, user, :look) }

export mutation set_margin(user: User, edit db: State, change: Edit<Margin>) -> Margin {
  db.margin = change.over(access.margin(db, user, :produce))
  db.margin
}
