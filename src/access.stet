// Who may do what. Queries and mutations get their rows from these functions, and don't test the
// user themselves.
import server/backend { User }
import ./rows { Puppet }
import ./state { State }

// The whole crew sees the whole film, so it's enough to be signed in.
pub fn puppets(db: State, _user: User) -> Map<Text, Puppet> { db.puppets.all().to_map() }
