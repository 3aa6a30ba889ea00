// Who may do what. Queries and mutations get their rows from these functions, and don't test the
// user themselves.
import calls
import server/backend { User }
import ./forecast_spec
import ./roles { Role }
import ./rows { Margin, Part, Puppet, Shot }
import ./state { State }

pub table Job | refusal: Str {
  look        | "Only the crew can see this."
  mend        | "Only the workshop can change puppets, parts and repairs."
  produce     | "Only a producer can change the schedule or the margin, or settle a shot."
  animate     | "Only an animator can start a shot or log its frames."
}

table does_job(role: Role, job: Job) -> Bool {
  _         | :look    => true
  :admin    | _        => true
  :workshop | :mend    => true
  :producer | :produce => true
  :animator | :animate => true
  _         | _        => false
}

pub fn may(user: User, job: Job) -> Bool {
  // Claims say who gets an answer by calling this, so they'd all pass if it refused everyone.
  claim every role: Role {
    if role.rank() == user.role {
      result
        == (role == :admin or match job {
          :look => true
          :mend => role == :workshop
          :produce => role == :producer
          :animate => role == :animator
        })
    }
  }

  Role.all.any(role => role.rank() == user.role and does_job(role, job))
}

pub fn permit(user: User, job: Job) {
  if not may(user, job) { fail calls.forbidden(job.refusal) }
}

// A producer can bring in crew, but only an admin can add someone who manages accounts.
pub fn roles_to_invite(rank: Int) -> List<Role> {
  Role.all.filter(role => role.rank() < rank or rank == Role.admin.rank())
}

pub fn margin(db: State, user: User, job: Job) -> Margin {
  permit(user, job)
  db.margin
}

pub fn puppets(db: State, user: User) -> Map<Text, Puppet> {
  permit(user, :look)
  db.puppets.all().to_map()
}

pub fn puppet(db: State, user: User, id: Str, job: Job) -> Puppet {
  permit(user, job)
  db.puppets.get(id) else fail calls.not_found("That puppet has been removed.")
}

pub fn part(db: State, user: User, id: Str, job: Job) -> Part {
  permit(user, job)
  db.parts.get(id) else fail calls.not_found("That part has been removed.")
}

// Returns every shot and its id, in running order.
pub fn shots(db: State, user: User, job: Job) -> List<(Text, Shot)> {
  claim succeeds == may(user, job)
  claim if succeeds {
    every row in result { db.shots.row(row.0) == row.1 }
  }

  claim if succeeds {
    every id: Text {
      if db.shots.has(id) {
        any row in result { row.0 == id }
      }
    }
  }

  claim if succeeds { forecast_spec.is_in_running_order(result) }

  permit(user, job)
  db.shots.all().to_list().sorted_by(((_, saved)) => saved.position)
}

pub fn shot(db: State, user: User, id: Str, job: Job) -> Shot {
  permit(user, job)
  db.shots.get(id) else fail calls.not_found("That shot has been removed.")
}

// One animator can't take another's shot off the set.
pub fn may_put_back(user: User, saved: Shot) -> Bool {
  is_anothers = saved.stage is :on_set(start) and start.animator_id != user.id
  may(user, :produce) or (may(user, :animate) and not is_anothers)
}

pub fn shot_to_put_back(db: State, user: User, id: Str) -> Shot {
  saved = shot(db, user, id, :look)
  if not may_put_back(user, saved) {
    fail calls.forbidden("Only a producer, or the animator who started it, can put a shot back.")
  }

  saved
}
