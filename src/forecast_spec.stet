// What a forecast has to say, given the saved rows. Only claims use this. It reads whole tables,
// and uses none of the indexes, sorts or sums that forecast.stet does.
import ./rows { Part, Shot }
import ./state { State }

// Whether the part was repaired in some break after the shot that has this place in the log.
pub spec fn is_repaired_after(db: State, part_id: Text, log_number: Int) -> Bool {
  any number: Int { number >= log_number and db.repairs.row((part_id, number)) is not none }
}

// Only a finished shot wears a part, and only until the part's next repair.
pub spec fn wear_from(db: State, part_id: Text, shot: Shot) -> Int {
  :finished(log) = shot.stage else return 0
  if is_repaired_after(db, part_id, log.number) { 0 } else { log.frames() }
}

pub spec fn shots_of(db: State, puppet_id: Text) -> [(Text, Shot)] {
  db.shots.entries().filter(row => row.1.plan.cast.has(puppet_id))
}

pub spec fn wear_of(db: State, part_id: Text, part: Part) -> Int {
  is_repaired = any number: Int { db.repairs.row((part_id, number)) is not none }
  logged = shots_of(db, part.puppet_id).sum(row => wear_from(db, part_id, row.1))
  if is_repaired { logged } else { part.earlier_wear + logged }
}
