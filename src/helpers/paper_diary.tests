// A studio that keeps a paper diary and counts one frame at a time. It's written from NOTES.md, and
// uses none of the server's code.

// There are two puppets. The first has parts 0 and 1, and the second has part 2.
pub const puppet_of = [0, 0, 1]

pub type PartNumber = Int where 0 <= it <= 2
pub type ShotNumber = Int where 0 <= it <= 4
pub type RepairNumber = Int where 0 <= it <= 1
pub type FewFrames = Int where 1 <= it <= 12
pub type LittleWear = Int where 0 <= it <= 12
pub type Percent = Int where 0 <= it <= 100
pub type Animator = ann | bo
pub type Person = animator(Animator) | workshop | producer
pub type Cast = first | second | both | neither

pub fn Cast.puppets(self) -> List<Int> {
  match self {
    :first => [0]
    :second => [1]
    :both => [0, 1]
    :neither => []
  }
}

// The parts that are ticked at a visit to the first puppet. The last has another puppet's.
pub type Ticks = nothing | first | second | both | with_a_stranger

pub fn Ticks.parts(self) -> List<Int> {
  match self {
    :nothing => []
    :first => [0]
    :second => [1]
    :both => [0, 1]
    :with_a_stranger => [0, 2]
  }
}

// What an animator does if they're asked whether to lower their count.
pub type IfLower = lower_it | keep_it

// Whether an animator ticks that their extra frames aren't in someone else's count.
pub type NewFramesBox = box_ticked | box_unticked

pub data Plan { cast: Cast, frames: FewFrames }
pub data Limits { allowance: FewFrames, earlier_wear: LittleWear }

pub type Event =
  | add_shot(ShotNumber, Plan)
  | edit_shot(ShotNumber, Plan)
  | remove_shot(ShotNumber)
  | move(ShotNumber, ShotNumber?)  // before that shot, or else last
  | start(ShotNumber, Animator)
  | put_back(ShotNumber, Person)
  | log(ShotNumber, Animator, FewFrames, IfLower)
  | add_frames(ShotNumber, Animator, FewFrames, NewFramesBox)
  | settle(ShotNumber, FewFrames)
  | correct(ShotNumber, Cast)
  | reopen(ShotNumber)
  | add_part(PartNumber, Limits)
  | edit_part(PartNumber, Limits)
  | remove_part(PartNumber)
  | repair(PartNumber, ShotNumber?)  // after that shot, or else before them all
  | take_back(PartNumber, RepairNumber)
  | set_margin(Percent)
  | visit(Ticks, ShotNumber?)

pub type Answer = done | invalid | forbidden | not_found

pub const first_day: List<Event> = [
  :add_part(0, Limits { allowance: 10, earlier_wear: 0 }),
  :add_part(1, Limits { allowance: 12, earlier_wear: 9 }),
  :add_part(2, Limits { allowance: 6, earlier_wear: 0 }),
  :add_shot(0, Plan { cast: :first, frames: 4 }),
  :add_shot(1, Plan { cast: :both, frames: 6 }),
  :add_shot(2, Plan { cast: :second, frames: 3 }),
  :add_shot(3, Plan { cast: :both, frames: 7 }),
  :add_shot(4, Plan { cast: :first, frames: 5 }),
]

// A shot that's reopened is struck out.
pub type Entry = filmed(Int) | struck_out | repaired(Int)

pub data Diary {
  // What has happened, in the order that it did.
  entries: List<Entry> = [],
  // In the order that they were listed.
  parts: Map<Int, Limits> = Map(),
  plans: Map<Int, Plan> = Map(),
  order: List<Int> = [],
  on_set: Map<Int, Animator> = Map(),
  counted: Map<(Int, Animator), Int> = Map(),
  settled: Map<Int, Int> = Map(),
  margin: Int = 0,
}

// Returns what the server should answer. An event that it should refuse changes nothing.
pub fn Diary.note(edit self, event: Event) -> Answer {
  if @is_about_nothing(event) { return :not_found }
  match event {
    :add_shot(shot, plan) if not @plans.has(shot) => {
      @plans[shot] = plan
      @order.push(shot)
    }
    :edit_shot(shot, plan)
      if @is_coming(shot) or (@on_set.has(shot) and plan.cast == @plans[shot].cast) =>
        @plans[shot] = plan
    :remove_shot(shot) if @is_coming(shot) => {
      @plans.retain((other, _) => other != shot)
      @order.retain(other => other != shot)
    }
    :move(shot, before) if @is_coming(shot) => return @move(shot, before)
    :start(shot, animator)
      if @is_coming(shot) and @plans[shot].cast.puppets().all(it => @shot_on_set(it) is none) =>
        @on_set[shot] = animator
    :put_back(shot, person) => return @put_back(shot, person)
    :log(shot, animator, frames, if_lower) if not @settled.has(shot) => {
      if @counted.get((shot, animator)) is some(own) and frames < own and if_lower == :keep_it {
        return :invalid
      }

      @counted[(shot, animator)] = frames
      @on_set.retain((other, _) => other != shot)
      if not @is_filmed(shot) { @entries.push(:filmed(shot)) }
    }
    :add_frames(shot, animator, extra, box) if @is_filmed(shot) and not @settled.has(shot) =>
      return @add_frames(shot, animator, extra, box == :box_ticked)
    :settle(shot, frames) if @is_filmed(shot) => @settled[shot] = frames
    :correct(shot, cast) if @is_filmed(shot) => @plans[shot].cast = cast
    :reopen(shot) if @entries.find(:filmed(shot)) is some(at) => {
      @entries[at] = :struck_out
      @counted.retain((key, _) => key.0 != shot)
      @settled.retain((other, _) => other != shot)
    }
    :add_part(part, limits) if not @parts.has(part) => @parts[part] = limits
    :edit_part(part, limits) => @parts[part] = limits
    :remove_part(part) => {
      @parts.retain((other, _) => other != part)
      @entries.retain(entry => entry != :repaired(part))
    }
    :repair(part, after) if @break_after(part, after) is some(at) =>
      @entries.insert(at, :repaired(part))
    :take_back(part, nth) => @entries.remove(@repairs_of(part).get(nth) else return :not_found)
    :set_margin(percent) => @margin = percent
    :visit(ticks, after) => return @visit(ticks.parts(), after)
    else => return :invalid
  }

  :done
}

fn Diary.is_about_nothing(self, event: Event) -> Bool {
  match event {
    :add_shot(_, _) | :add_part(_, _) | :set_margin(_) | :visit(_, _) => false
    :edit_part(part, _) | :remove_part(part) | :repair(part, _) | :take_back(part, _) =>
      not @parts.has(part)
    :edit_shot(shot, _)
      | :remove_shot(shot)
      | :move(shot, _)
      | :start(shot, _)
      | :put_back(shot, _)
      | :log(shot, _, _, _)
      | :add_frames(shot, _, _, _)
      | :settle(shot, _)
      | :correct(shot, _)
      | :reopen(shot) => not @plans.has(shot)
  }
}

fn Diary.move(edit self, shot: Int, before: ShotNumber?) -> Answer {
  if before is some(next) {
    if not @plans.has(next) { return :not_found }
    if not @is_coming(next) { return :invalid }
  }

  var moved = List<Int>()
  for other in @order {
    if before is some(next) and other == next { moved.push(shot) }
    if other != shot { moved.push(other) }
  }

  if before is none { moved.push(shot) }
  @order = moved
  :done
}

// The frames are tried on a copy, which is only kept if they wore every part in the shot.
fn Diary.add_frames(edit self, shot: Int, animator: Animator, extra: Int, are_new: Bool) -> Answer {
  if not are_new and @counted.get((shot, animator)) != @actual_frames(shot) { return :invalid }
  var tried = copy self
  tried.counted[(shot, animator)] = @actual_frames(shot) + extra
  for part, _ in @parts {
    if @is_in(puppet_of[part], shot) and tried.wear(part) != @wear(part) + extra { return :invalid }
  }

  @counted = tried.counted
  :done
}

// The repairs are tried on a copy, which is only kept if they could all be made.
fn Diary.visit(edit self, parts: [Int], after: ShotNumber?) -> Answer {
  if parts.is_empty() { return :invalid }
  var tried = copy self
  for part in parts {
    if puppet_of[part] != 0 or tried.note(:repair(part, after)) != :done { return :invalid }
  }

  @entries = tried.entries
  :done
}

fn Diary.put_back(edit self, shot: Int, person: Person) -> Answer {
  if person == :workshop { return :forbidden }
  starter = @on_set.get(shot) else return :invalid
  if person != :producer and person != :animator(starter) { return :forbidden }
  @on_set.retain((other, _) => other != shot)
  :done
}

// Returns where a repair after this shot would be written, or none if there can't be one.
pub fn Diary.break_after(self, part: Int, after: ShotNumber?) -> Int? {
  var at = 0
  if after is some(shot) {
    at = (try @entries.find(:filmed(shot))) + 1
    if not @is_in(puppet_of[part], shot) { return none }
  }

  if @wear_by(part, at) == 0 or @entries[at..].has(:repaired(part)) { return none }
  at
}

// Returns where the part's repairs are written.
pub fn Diary.repairs_of(self, part: Int) -> List<Int> {
  List.filled_by(@entries.size, at => Int(at)).filter(at => @entries[at] == :repaired(part))
}

// The shot that the repair written here is listed after. That's the one that it was recorded after,
// whoever is in it now. If that has been struck out, it's the puppet's shot before.
pub fn Diary.listed_after(self, puppet: Int, at: Int) -> Int? {
  var is_own_break = true
  for entry in reverse @entries[..at] {
    if entry is :filmed(shot) and (is_own_break or @is_in(puppet, shot)) { return shot }
    if entry is :struck_out { is_own_break = false }
  }

  none
}

pub fn Diary.parts_of(self, puppet: Int) -> List<Int> {
  @parts.keys().filter(part => puppet_of[part] == puppet)
}

pub fn Diary.is_filmed(self, shot: Int) -> Bool { @entries.has(:filmed(shot)) }

pub fn Diary.is_coming(self, shot: Int) -> Bool { not @is_filmed(shot) and not @on_set.has(shot) }

pub fn Diary.is_in(self, puppet: Int, shot: Int) -> Bool { @plans[shot].cast.puppets().has(puppet) }

fn Diary.shot_on_set(self, puppet: Int) -> Int? {
  @order.first_where(shot => @on_set.has(shot) and @is_in(puppet, shot))
}

pub fn Diary.counts(self, shot: Int) -> List<Int> {
  Animator.all.filter_map(animator => @counted.get((shot, animator)))
}

pub fn Diary.actual_frames(self, shot: Int) -> Int {
  @settled.get(shot) else @counts(shot).max() else panic("it hasn't been logged")
}

pub fn Diary.wear(self, part: Int) -> Int { @wear_by(part, @entries.size) }

fn Diary.wear_by(self, part: Int, at: Int) -> Int {
  var total: Int = @parts[part].earlier_wear
  for entry in @entries[..at] {
    if entry == :repaired(part) { total = 0 }
    if entry is :filmed(shot) and @is_in(puppet_of[part], shot) { total += @actual_frames(shot) }
  }

  total
}

pub fn Diary.shots_ahead(self) -> List<Int> {
  @order.filter(shot => @on_set.has(shot)) + @order.filter(shot => @is_coming(shot))
}

// How a part would get through one shot.
pub data Rehearsal { shot: Int, is_repaired_first: Bool, is_too_long: Bool, wear_at_end: Int }

// Goes through the shot on set, and then the coming ones. If a used part gives out in one of those,
// the shot is begun again with a fresh one.
pub fn Diary.rehearse(self, part: Int) -> List<Rehearsal> {
  var total = @wear(part), rehearsals = List<Rehearsal>()
  for shot in @shots_ahead().filter(it => @is_in(puppet_of[part], it)) {
    is_repaired_first = @is_coming(shot) and total > 0 and @gives_out(part, total, shot)
    if is_repaired_first { total = 0 }
    total += @plans[shot].frames
    is_too_long = @gives_out(part, 0, shot)
    rehearsals.push(Rehearsal { shot, is_repaired_first, is_too_long, wear_at_end: total })
  }

  rehearsals
}

// Whether the part's puppet is between shots, and it's to be repaired before the next or is used
// up.
pub fn Diary.is_for_the_bench(self, part: Int) -> Bool {
  if @shot_on_set(puppet_of[part]) is not none { return false }
  @rehearse(part).first()?.is_repaired_first else (@wear(part) >= @parts[part].allowance)
}

// Films the shot a frame at a time, with a part that begins with this wear.
pub fn Diary.gives_out(self, part: Int, worn: Int, shot: Int) -> Bool {
  var left = @parts[part].allowance - worn
  for _ in 0..@plans[shot].frames {
    if left <= 0 { return true }
    left -= 1
  }

  false
}

// The fewest whole frames that hold the shot and its margin.
fn Diary.with_margin(self, shot: Int) -> Int {
  var frames = 0
  while 100 * frames < (100 + @margin) * @plans[shot].frames { frames += 1 }
  frames
}

pub fn Diary.is_tight(self, part: Int, shot: Int) -> Bool {
  not @gives_out(part, 0, shot) and @with_margin(shot) > @parts[part].allowance
}

pub data Mending { part: Int, wear: Int, is_due: Bool }
pub data PaperVisit { puppet: Int, before: Int, waits_for: Int?, parts: List<Mending> }

pub fn Diary.visits(self, puppet: Int) -> List<PaperVisit> {
  coming = @order.filter(shot => @is_coming(shot) and @is_in(puppet, shot))
  on_set = @shot_on_set(puppet)
  parts = @parts_of(puppet)
  var worn = Map.of(parts, it => (it, @wear(it) + (on_set.map(shot => @with_margin(shot)) else 0)))
  var visits = List<PaperVisit>(), at = 0
  var next = parts.filter_map(part => @first_stop(part, worn[part], coming)).min()
  while next is some(shots_between) {
    for shot in coming[at..at + shots_between] {
      for part in parts { worn[part] += @with_margin(shot) }
    }

    at += shots_between
    ahead = coming[at..]
    next = parts.filter_map(part => @first_stop(part, 0, ahead)).min()
    stretch = ahead[..next else ahead.size].sum(shot => @with_margin(shot))
    mendings = parts
      .filter(part => worn[part] > 0 and worn[part] + stretch > @parts[part].allowance)
      .map(part => Mending {
        part,
        wear: worn[part],
        is_due: @first_stop(part, worn[part], ahead) == 0,
      })

    for mending in mendings { worn[mending.part] = 0 }
    waits_for = if at == 0 { on_set } else { some(coming[at - 1]) }
    visits.push(PaperVisit { puppet, before: coming[at], waits_for, parts: mendings })
  }

  visits
}

// The visits that the shot's own screen shows.
pub fn Diary.visits_to_warn_of(self, shot: Int) -> List<PaperVisit> {
  (@visits(0) + @visits(1)).filter(visit => @margin != 0 and visit.before == shot)
}

// Returns the place of the first of these shots that the part would come to used, and not last.
fn Diary.first_stop(self, part: Int, worn: Int, shots: [Int]) -> Int? {
  var total = worn
  for at, shot in shots {
    is_used = total > 0
    total += @with_margin(shot)
    if is_used and total > @parts[part].allowance { return at }
  }

  none
}
