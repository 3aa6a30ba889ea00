// Follows each part from its wear today through the shots to come. Every screen's wear and calls
// come from here, so the screens can't disagree. The "Too long" flags on the workshop's sheets need
// no wear, so long_shots.stet finds them without a forecast, by the same `planner.is_too_long`.
part proofs/forecast

import extra/text_order
import ./forecast_spec {
  appearances_of, are_coming_shots, has_parts_of, is_forecast_of_cast, is_in_running_order,
  is_in_shot, is_repaired_after, is_right, is_shot_on_set, places_repairs, runs_on, share_shots,
  shots_of, wear_from, wear_of,
}
import ./planner { Step }
import ./rows { Frames, Part, Puppet, Shot }
import ./state { State }
import ./wear

pub data ShotLabel { key id: Text, code: Text, title: Text }
pub data PuppetLabel { key id: Text, name: Text }

// One part in one shot.
pub data Appearance { shot: ShotLabel, frames: Frames, step: Step }

pub data PartForecast {
  key id: Text,
  name: Text,
  puppet: PuppetLabel,
  allowance: Frames,
  wear: Int,
  on_set: Appearance?,
  coming: List<Appearance>,
}

pub fn ShotLabel.new(id: Str, shot: Shot) -> ShotLabel {
  claim result.id == id and result.code == shot.plan.code and result.title == shot.plan.title

  ShotLabel { id, code: shot.plan.code, title: shot.plan.title }
}

pub fn PartForecast.appearances(self) -> List<Appearance> {
  claim result == appearances_of(self)

  var all = copy @coming
  if @on_set is some(current) { all.insert(0, current) }
  all
}

pub fn PartForecast.next_repair(self) -> ShotLabel? {
  @coming.first_where(appearance => appearance.step.is_repaired_first)?.shot
}

pub fn labels_by_name(puppets: Map<Text, Puppet>) -> List<PuppetLabel> {
  claim every id, _ in puppets {
    any label in result { label.id == id }
  }

  claim every label in result { puppets.has(label.id) }

  var labels = puppets.map((id, puppet) => PuppetLabel { id, name: puppet.name })
  text_order.sort_by(edit labels, label => label.name)
  labels
}

pub fn of_puppets(db: State, puppets: Map<Text, Puppet>) -> List<PartForecast> {
  claim every it in result { is_right(db, it) }
  claim every id, _ in puppets { has_parts_of(db, id, result) }

  labels_by_name(puppets).flat_map(label => of_puppet(db, label))
}

pub fn of_cast(db: State, shot: Shot) -> List<PartForecast> {
  claim is_forecast_of_cast(db, shot.plan.cast, result)

  cast_of(db, shot).flat_map(puppet => of_puppet(db, puppet))
}

pub fn of_puppet(db: State, puppet: PuppetLabel) -> List<PartForecast> {
  claim every it in result { it.puppet == puppet and is_right(db, it) }
  claim has_parts_of(db, puppet.id, result)
  claim result.all_distinct(it => it.id)
  claim share_shots(result)

  shots = shots_with(db, puppet.id)
  parts = db.parts.all_with_key(it => it.puppet, puppet.id).to_list()
  parts.map(((id, part)) => of_part(db, puppet, id, part, shots))
}

pub fn cast_of(db: State, shot: Shot) -> List<PuppetLabel> {
  claim every label in result { shot.plan.cast.has(label.id) and db.puppets.has(label.id) }
  claim every id in shot.plan.cast {
    if db.puppets.has(id) {
      any label in result { label.id == id }
    }
  }

  db.puppets.get_all(shot.plan.cast).map(((id, puppet)) => PuppetLabel { id, name: puppet.name })
}

// Returns a puppet's shots in running order, whatever stage they're at.
pub fn shots_with(db: State, puppet_id: Str) -> List<(Text, Shot)> {
  claim is_permutation(result, shots_of(db, puppet_id))
  claim are_shots_in_order(db, puppet_id, result)

  found = db.shots.all_with_key(it => it.puppet, puppet_id).to_list()

  // The index gives the rows that a search of the whole table would.
  spec wanted = shots_of(db, puppet_id)
  prove every row in found { wanted.has(row) }
  prove every row in wanted { found.has(row) }
  prove wanted.strictly_sorted((a, b) => a.0 < b.0)
  prove found.strictly_sorted((a, b) => a.0 < b.0)
  proof same_members_sorted(found, wanted, (a, b) => a.0 < b.0)
  found.sorted_by(((_, shot)) => shot.position)
}

// Whether these are all of the puppet's shots and no others, once each, in running order.
spec fn are_shots_in_order(db: State, puppet_id: Text, shots: [(Text, Shot)]) -> Bool {
  has_no_others = every (id, shot) in shots {
    db.shots.row(id) == shot and shot.plan.cast.has(puppet_id)
  }

  has_all = every id: Text {
    if is_in_shot(db, puppet_id, id) {
      any row in shots { row.0 == id }
    }
  }

  has_no_others and has_all and is_in_running_order(shots)
}

// Returns the break that the part was last repaired in.
pub fn last_repair(db: State, part_id: Str) -> Int? {
  claim if result is some(last) { db.repairs.row((part_id, last)) is not none }
  claim every number: Int {
    if db.repairs.row((part_id, number)) is not none { result is some(last) and number <= last }
  }

  db.repairs.all().under(part_id).keys().last()?.1
}

fn of_part(
  db: State,
  puppet: PuppetLabel,
  id: Str,
  part: Part,
  shots: [(Text, Shot)],
) -> PartForecast {
  proved require is_permutation(shots, shots_of(db, part.puppet_id))
  proved require are_shots_in_order(db, part.puppet_id, shots)
  proved require db.parts.row(id) == part and part.puppet_id == puppet.id
  claim result.id == id and result.puppet == puppet and is_right(db, result)
  claim goes_through(result, shots)

  wear_now = wear_so_far(db, id, part, shots)
  on_set = appearance_on_set(wear_now, part.allowance, shots)
  to_come = shots.filter(((_, shot)) => shot.stage is :coming)
  coming = coming_appearances(on_set?.step.wear_at_end else wear_now, part.allowance, to_come)
  prove is_shot_on_set(db, part.puppet_id, on_set)
  prove are_coming_shots(db, part.puppet_id, coming)
  PartForecast {
    id,
    name: part.name,
    puppet,
    allowance: part.allowance,
    wear: wear_now,
    on_set,
    coming,
  }
}

fn wear_so_far(db: State, id: Str, part: Part, shots: [(Text, Shot)]) -> Int {
  proved require is_permutation(shots, shots_of(db, part.puppet_id))
  claim result == wear_of(db, id, part)

  logs = shots.filter_map(((_, shot)) => shot.log())
  last = last_repair(db, id)
  prove every number: Int {
    is_repaired_after(db, id, number) == (last is some(n) and number <= n)
  }

  proof logs_add_up(db, id, shots)
  proof permutation_sum(shots, shots_of(db, part.puppet_id), row => wear_from(db, id, row.1))
  wear.current(logs, last, part.earlier_wear)
}

// The break before a shot that's on set has passed, so no repair is called there.
fn appearance_on_set(worn: Int, allowance: Frames, shots: [(Text, Shot)]) -> Appearance? {
  claim runs_on(worn, allowance, result)
  claim result?.frames == shots.first_where(row => row.1.stage is :on_set(_))?.1.plan.frames
  claim if result is some(current) {
    any row in shots { row.1.stage is :on_set(_) and shows(current, row) }
  } else {
    every row in shots { row.1.stage is not :on_set(_) }
  }

  (id, shot) = try shots.first_where(row => row.1.stage is :on_set(_))
  frames = shot.plan.frames
  step = Step {
    is_repaired_first: false,
    is_too_long: planner.is_too_long(allowance, frames),
    wear_at_break: worn,
    wear_at_end: worn + frames,
  }

  Appearance { shot: ShotLabel(id, shot), frames, step }
}

fn coming_appearances(worn: Int, allowance: Frames, coming: [(Text, Shot)]) -> List<Appearance> {
  claim places_repairs(worn, allowance, result)
  claim result.size == coming.size and every i, it in result { shows(it, coming[i]) }

  steps = planner.project(worn, allowance, coming.map(((_, shot)) => shot.plan.frames))
  List.filled_by(coming.size, i => {
    (id, shot) = coming[i]
    Appearance { shot: ShotLabel(id, shot), frames: shot.plan.frames, step: steps[i] }
  })
}

spec fn shows(appearance: Appearance, row: (Text, Shot)) -> Bool {
  appearance.shot == ShotLabel(row.0, row.1) and appearance.frames == row.1.plan.frames
}

spec fn goes_through(part: PartForecast, shots: [(Text, Shot)]) -> Bool {
  to_come = shots.filter(((_, shot)) => shot.stage is :coming)
  part.on_set?.frames == shots.first_where(row => row.1.stage is :on_set(_))?.1.plan.frames
    and part.coming.size == to_come.size
    and every i, it in part.coming { shows(it, to_come[i]) }
}
