import ./rows { Repair, ShotPlan, Stage, Start }
import ./shot_log { Count, ShotLog }

// The fox's tail stands 500 frames, and came with 50. The shots' ids aren't in running order.
fn sample_state() -> State {
  var db = State {}
  db.parts.put("tail", Part { puppet_id: "fox", name: "Tail", allowance: 500, earlier_wear: 50 })
  counts: List<Count> = [Count { animator_id: "ann", frames: 130 }]
  add_shot(edit db, "d", "fox", 100, :finished(ShotLog {
    number: 1,
    logged_at: Moment.epoch(),
    counts,
  }))

  add_shot(edit db, "c", "fox", 300, :coming)
  add_shot(edit db, "b", "owl", 900, :coming)
  add_shot(edit db, "a", "fox", 350, :coming)
  db
}

fn add_shot(edit db: State, code: Str, puppet_id: Str, frames: Frames, stage: Stage) {
  plan = ShotPlan { code, title: "", cast: [puppet_id], frames }
  db.shots.put(code, Shot { plan, position: db.shots.size(), stage })
}

fn tail_in(db: State) -> PartForecast { of_puppet(db, PuppetLabel { id: "fox", name: "Fox" })[0] }

test "wear is the logged frames, and then the planned ones of the puppet's own shots" {
  tail = tail_in(sample_state())
  expect tail.wear == 180 and tail.next_repair()?.code == "a"
  expect tail.coming.map(it => it.step.wear_at_end) == [480, 350]
}

test "only the latest repair matters" {
  var db = sample_state()
  for number in [1, 0] {
    db.repairs.put(("tail", number), Repair {
      mender_id: "wen",
      recorded_at: Moment.epoch(),
      note: "",
    })
  }

  expect tail_in(db).wear == 0
}

test "a shot that's on set comes first, and its repair waits until it's over" {
  var db = sample_state()
  add_shot(edit db, "a", "fox", 350, :on_set(Start { animator_id: "ann", at: Moment.epoch() }))
  tail = tail_in(db)
  expect tail.wear == 180 and tail.on_set?.step.wear_at_end == 530
  expect tail.on_set?.step.is_repaired_first == false and tail.next_repair()?.code == "c"
}

test "a shot that's too long is still flagged once it's on set" {
  var db = sample_state()
  frames = each(500, 501)
  add_shot(edit db, "a", "fox", frames, :on_set(Start { animator_id: "ann", at: Moment.epoch() }))
  expect tail_in(db).on_set?.step.is_too_long == (frames == 501)
}
