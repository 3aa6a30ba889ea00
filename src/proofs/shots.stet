part of shots

// What one shot puts in the sum of a part's wear.
pub spec fn term_of(db: State, shot_id: Text, part_id: Text, puppet_id: Text) -> Int {
  shot = db.shots.row(shot_id) else return 0
  if shot.plan.cast.has(puppet_id) { wear_from(db, part_id, shot) } else { 0 }
}

// Giving one shot another plan or count changes just that shot's term in the sum.
pub proof fn changes_only_its_term(before: State, after: State, shot_id: Text, part_id: Text) {
  require before.shots.has(shot_id) and after.shots.has(shot_id)
  require after.shots.differs_only_at(before.shots, shot_id)
  require identical(after.repairs, before.repairs)
  claim if before.parts.row(part_id) is some(worn) {
    wear_of(after, part_id, worn) - wear_of(before, part_id, worn)
      == term_of(after, shot_id, part_id, worn.puppet_id)
        - term_of(before, shot_id, part_id, worn.puppet_id)
  }

  part = before.parts.row(part_id) else return
  (was, now) = (before.shots.entries(), after.shots.entries())
  at = was.find_where(row => row.0 == shot_id) else return
  replaces_one_entry(before, after, at)
  filter_sum(
    was,
    row => row.1.plan.cast.has(part.puppet_id),
    row => wear_from(before, part_id, row.1),
  )
  filter_sum(
    now,
    row => row.1.plan.cast.has(part.puppet_id),
    row => wear_from(before, part_id, row.1),
  )
  sum_with(was, at, now[at], row => if row.1.plan.cast.has(part.puppet_id) {
    wear_from(before, part_id, row.1)
  } else {
    0
  })
}

// The two tables have the same ids in the same order, so their lists differ in just one place.
proof fn replaces_one_entry(before: State, after: State, at: Int) {
  spec was = before.shots.entries()
  spec now = after.shots.entries()

  require 0 <= at < was.size and after.shots.has(was[at].0)
  require after.shots.differs_only_at(before.shots, was[at].0)

  claim now.size == was.size and now[at].0 == was[at].0 and now == was.with_item_at(at, now[at])

  (old_ids, new_ids) = (was.map(row => row.0), now.map(row => row.0))
  prove every row in was { after.shots.has(row.0) }
  prove every row in now { before.shots.has(row.0) }
  prove every id in old_ids { new_ids.has(id) }
  prove every id in new_ids { old_ids.has(id) }
  same_members_sorted(old_ids, new_ids, (a, b) => a < b)
  prove every i in 0..was.size { was[i].0 == old_ids[i] and now[i].0 == new_ids[i] }
  prove every i in 0..was.size { i == at or now[i] == was[i] }
}
