// These tests break each rule in `State.rules` on purpose. The mutations never do, so nothing else
// would notice if a rule were weakened or removed.
import ./rows { Frames, ShotPlan, Stage, Start }
import ./shot_log { Count, ShotLog }

// The fox has a tail that has been repaired once. Shot 005 is settled, Ann has logged 010, and 020
// is to come. Ann and Bo each have a shot on set, which goes by their name.
fn sample_state() -> State {
  var sample = State { last_log_number: 1 }
  sample.puppets.put("fox", Puppet { name: "Fox", note: "" })
  sample.parts.put("tail", tail_of("fox"))
  sample.repairs.put(("tail", 0), a_repair())
  put_shot(edit sample, "005", logged(0, ["ann"], settled: 90))
  put_shot(edit sample, "010", logged(1, ["ann"]))
  put_shot(edit sample, "020", :coming)
  for (animator_id, puppet_id) in [("ann", "hare"), ("bo", "mole")] {
    sample.puppets.put(puppet_id, Puppet { name: puppet_id, note: "" })
    put_shot(edit sample, animator_id, started_by(animator_id), puppet_id: puppet_id)
  }

  sample
}

fn started_by(animator_id: Str) -> Stage { :on_set(Start { animator_id, at: Moment.epoch() }) }

fn set_stage(edit db: State, code: Str, stage: Stage) {
  expect db.shots.update(code, shot => { shot.stage = stage })
}

// Puts the shot at the end of the log, with a count from each of these animators.
fn log_next(edit db: State, code: Str, animators: [Str]) {
  db.last_log_number += 1
  set_stage(edit db, code, logged(db.last_log_number, animators))
}

// The hare is on set in another shot.
fn correct(edit db: State, code: Str) {
  expect db.shots.update(code, shot => {
    shot.plan = ShotPlan { ..shot.plan, code: "{code}A", title: "Forest", cast: ["hare"] }
  })
}

fn tail_of(puppet_id: Str) -> Part {
  Part { puppet_id, name: "Tail", allowance: 500, earlier_wear: 0 }
}

fn a_repair() -> Repair {
  Repair { mender_id: "wen", recorded_at: Moment.epoch(), note: "" }
}

fn logged(number: Int, animators: [Str], settled: Frames? = none) -> Stage {
  counts = animators.map(animator_id => Count { animator_id, frames: 100 })
  :finished(ShotLog { number, logged_at: Moment.epoch(), counts, settled })
}

fn put_shot(
  edit db: State,
  code: Str,
  stage: Stage,
  puppet_id: Str = "fox",
  frames: Frames = 100,
  position: Int = 0,
) {
  db.shots.put(code, Shot {
    plan: ShotPlan { code, title: "", cast: [puppet_id], frames },
    position,
    stage,
  })
}

// Returns whether the rules let Bo make this edit to the sample, in this role.
fn is_allowed(role: Role, make_edit: fn(edit State)) -> Bool {
  before = sample_state()
  var after = copy before, tx = saved_state.fake_tx("bo", Moment.epoch(), role.rank())
  make_edit(edit after)
  saved_state.run_rules(before, after, edit tx)
  tx.broken_rule is none
}

fn is_only_for(role: Role, make_edit: fn(edit State)) -> Bool {
  Role.all.filter(tried => is_allowed(tried, make_edit)) == [role, :admin]
}

test "only a producer or an admin can set someone else's name" {
  expect is_allowed(:animator, db => db.names.put("bo", "Bo"))
  expect is_only_for(:producer, db => db.names.put("ann", "Ann"))
}

test "nobody invites in someone else's name" {
  expect is_allowed(:producer, db => db.inviters.put("cy", "bo"))
  expect not is_allowed(:admin, db => db.inviters.put("cy", "ann"))
}

test "only the workshop changes puppets, parts and repairs" {
  expect is_only_for(:workshop, db => db.puppets.put("owl", Puppet { name: "Owl", note: "" }))
  expect is_only_for(:workshop, db => db.parts.put("tail", Part { ..tail_of("fox"), allowance: 9 }))
  expect is_only_for(:workshop, db => db.repairs.put(("tail", 1), a_repair()))
  expect is_only_for(:workshop, db => db.repairs.remove(("tail", 0)))
}

test "only a producer plans, corrects, settles or reopens a shot" {
  expect is_only_for(:producer, db => put_shot(edit db, "030", :coming))
  expect is_only_for(:producer, db => put_shot(edit db, "020", :coming, frames: 5))
  expect is_only_for(:producer, db => put_shot(edit db, "020", :coming, position: 5))
  expect is_only_for(:producer, db => db.shots.remove("020"))
  expect is_only_for(:producer, db => correct(edit db, "010"))
  expect is_only_for(:producer, db => put_shot(edit db, "010", logged(1, ["ann"], settled: 90)))
  expect is_only_for(:producer, db => put_shot(edit db, "010", :coming))
}

test "only a producer sets the margin" {
  expect is_only_for(:producer, db => { db.margin = 10 })
}

test "only an animator starts or logs a shot" {
  expect is_only_for(:animator, db => put_shot(edit db, "020", started_by("bo")))
  expect is_only_for(:animator, db => log_next(edit db, "020", ["bo"]))
  expect is_only_for(:animator, db => put_shot(edit db, "010", logged(1, ["ann", "bo"])))
}

test "nobody starts a shot in someone else's name" {
  expect not is_allowed(:admin, db => set_stage(edit db, "020", started_by("ann")))
  expect not is_allowed(:admin, db => set_stage(edit db, "bo", started_by("ann")))
}

test "only a producer or its own animator puts a shot back" {
  expect is_only_for(:producer, db => set_stage(edit db, "ann", :coming))
  expect not is_allowed(:animator, db => set_stage(edit db, "ann", started_by("bo")))

  // Bo may have been given another role since he started his shot.
  role = each(Role.all)
  expect is_allowed(role, db => set_stage(edit db, "bo", :coming)) == (role != :workshop)
}

test "any animator may log a shot that another has on set" {
  expect is_only_for(:animator, db => log_next(edit db, "ann", ["bo"]))
}

test "a shot on set isn't removed or given other puppets" {
  expect not is_allowed(:admin, db => db.shots.remove("bo"))
  expect not is_allowed(:admin, db => put_shot(edit db, "bo", started_by("bo"), puppet_id: "fox"))
  expect is_only_for(
    :producer,
    db => put_shot(edit db, "ann", started_by("ann"), puppet_id: "hare", frames: 5),
  )
}

test "nobody logs in someone else's name" {
  expect not is_allowed(:admin, db => log_next(edit db, "020", ["ann"]))
  expect not is_allowed(:admin, db => put_shot(edit db, "010", logged(1, ["bo"])))
}

test "an animator has one count of a shot" {
  expect not is_allowed(:admin, db => log_next(edit db, "020", ["bo", "bo"]))
  expect not is_allowed(:admin, db => set_stage(edit db, "010", logged(1, ["bo", "ann", "bo"])))
}

test "a settled shot takes no more counts" {
  expect not is_allowed(
    :admin,
    db => set_stage(edit db, "005", logged(0, ["ann", "bo"], settled: 90)),
  )
  expect is_only_for(:producer, db => set_stage(edit db, "005", logged(0, ["ann"], settled: 95)))
  expect is_only_for(:producer, db => set_stage(edit db, "005", :coming))
}

test "a finished shot isn't edited or removed" {
  expect not is_allowed(:admin, db => put_shot(edit db, "010", logged(1, ["ann"]), frames: 5))
  expect not is_allowed(:admin, db => db.shots.remove("010"))
}

fn is_allowed_with_correction(make_edit: fn(edit State)) -> Bool {
  is_allowed(:admin, db => {
    make_edit(edit db)
    correct(edit db, "010")
  })
}

test "a correction changes nothing else about the film" {
  expect is_allowed_with_correction(_ => {})
  expect not is_allowed_with_correction(
    db => put_shot(edit db, "010", logged(1, ["ann"]), frames: 5)
  )
  expect not is_allowed_with_correction(
    db => put_shot(edit db, "010", logged(1, ["ann"]), position: 5)
  )
  for stage in [logged(1, ["ann", "bo"]), logged(1, ["ann"], settled: 90), :coming] {
    expect not is_allowed_with_correction(db => set_stage(edit db, "010", stage))
  }

  expect not is_allowed_with_correction(db => db.repairs.remove(("tail", 0)))
  expect not is_allowed_with_correction(db => correct(edit db, "005"))
}

test "a shot has one place in the log" {
  expect not is_allowed(:admin, db => log_next(edit db, "010", ["ann", "bo"]))
  expect not is_allowed(:admin, db => put_shot(edit db, "020", logged(1, ["bo"])))
  expect not is_allowed(:admin, db => put_shot(edit db, "020", logged(2, ["bo"])))
  expect not is_allowed(:admin, db => { db.last_log_number = 0 })
}

test "a repair never clears wear that's still to come" {
  expect not is_allowed(:admin, db => db.repairs.put(("tail", 2), a_repair()))
}

test "no row is left pointing at one that has gone" {
  expect not is_allowed(:admin, db => db.parts.put("other", tail_of("owl")))
  expect not is_allowed(:admin, db => put_shot(edit db, "030", :coming, puppet_id: "owl"))
  expect not is_allowed(:admin, db => db.repairs.put(("wing", 0), a_repair()))
  expect not is_allowed(:admin, db => db.puppets.remove("fox"))
  expect not is_allowed(:admin, db => db.parts.remove("tail"))
}
