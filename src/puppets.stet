// The workshop's puppets.
import server/backend { User }
import ./access
import ./state { State }

export query list(user: User, db: State) -> List<Text> {
  access.puppets(db, user).map((_, puppet) => Text(puppet.name))
}
