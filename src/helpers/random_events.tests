// Long runs of the paper diary's events. A list that's generated for a test's parameter is short,
// and seldom gets as far as a part's second repair.
import random { Rng }
import ./paper_diary {
  Animator, Answer, Cast, Diary, Event, IfLower, Limits, NewFramesBox, Person, Plan, ShotNumber,
  Ticks, first_day,
}

pub const seeds = [1, 2, 3, 4, 6]

test "the long shoots get every answer that each kind of event can have" {
  var answered = Set<(Kind, Answer)>()
  for seed in seeds {
    var diary = Diary {}
    for event in first_day { _ = diary.note(event) }
    for (kind, event) in with_kinds(seed) { answered.add((kind, diary.note(event))) }
  }

  for kind in Kind.all {
    expect (kind, Answer.all.count(answer => answered.has((kind, answer))))
      == (kind, kind.answer_count)
  }
}

// Removing is rare, so that the film stays full.
table Kind    | weight: Int | answer_count: Int {
  add_shot    | 3           | 2
  edit_shot   | 3           | 3
  remove_shot | 1           | 3
  move        | 4           | 3
  start       | 5           | 3
  put_back    | 4           | 4
  log         | 5           | 3
  add_frames  | 5           | 3
  settle      | 2           | 3
  correct     | 5           | 3
  reopen      | 7           | 3
  add_part    | 4           | 2
  edit_part   | 2           | 2
  remove_part | 1           | 2
  repair      | 10          | 3
  take_back   | 3           | 2
  set_margin  | 2           | 1
  visit       | 6           | 2
}

pub fn of_seed(seed: Int) -> List<Event> { with_kinds(seed).map(((_, event)) => event) }

fn with_kinds(seed: Int) -> List<(Kind, Event)> {
  kinds = Kind.all.flat_map(kind => List.filled(kind.weight, kind))
  var rng = random.new(seed), events = List<(Kind, Event)>()
  for _ in 0..250 {
    kind = kinds[rng.below(kinds.size)]
    events.push((kind, draw(edit rng, kind)))
  }

  events
}

fn draw(edit rng: Rng, kind: Kind) -> Event {
  (shot, part, frames) = (rng.below(5), rng.below(3), 1 + rng.below(12))
  other_shot = ShotNumber.of(rng.below(6))
  animator = Animator.all[rng.below(2)]
  people: List<Person> = [:animator(:ann), :animator(:bo), :workshop, :producer]
  plan = Plan { cast: Cast.all[rng.below(4)], frames }
  limits = Limits { allowance: frames, earlier_wear: 3 * rng.below(4) }
  match kind {
    :add_shot => :add_shot(shot, plan)
    :edit_shot => :edit_shot(shot, plan)
    :remove_shot => :remove_shot(shot)
    :move => :move(shot, other_shot)
    :start => :start(shot, animator)
    :put_back => :put_back(shot, people[rng.below(4)])
    :log => :log(shot, animator, frames, IfLower.all[rng.below(2)])
    :add_frames => :add_frames(shot, animator, frames, NewFramesBox.all[rng.below(2)])
    :settle => :settle(shot, frames)
    :correct => :correct(shot, plan.cast)
    :reopen => :reopen(shot)
    :add_part => :add_part(part, limits)
    :edit_part => :edit_part(part, limits)
    :remove_part => :remove_part(part)
    :repair => :repair(part, other_shot)
    :take_back => :take_back(part, rng.below(2))
    :set_margin => :set_margin([0, 10, 25, 100][rng.below(4)])
    :visit => :visit(Ticks.all[rng.below(5)], other_shot)
  }
}
