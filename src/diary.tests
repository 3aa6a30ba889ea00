// Compares the server with the paper diary: its answer to each event, and then all that it shows.
import server/scenarios
import ./call_sheet
import ./finished
import ./helpers/paper_diary {
  Animator, Cast, Diary, Event, IfLower, Mending, NewFramesBox, PaperVisit, Rehearsal, ShotNumber,
  Ticks, first_day, puppet_of,
}
import ./helpers/random_events
import ./helpers/studio { Studio, details, open_studio }
import ./long_shots
import ./main { play }
import ./parts
import ./planner { Step }
import ./repairs { PastBreak }
import ./schedule
import ./visit_repairs
import ./visits { Visit }

test "the server agrees with the diary after every event" (events: List<Event>) with scenarios {
  set_time_limit(5m)
  compare_after_each(events)
}

test "the server agrees with the diary all through a long shoot" with scenarios {
  set_time_limit(5m)
  compare_after_each(random_events.of_seed(each(random_events.seeds)))
}

test "either of a part's two repairs is taken back, and the other stays" with scenarios {
  compare_after_each([
    :log(0, :ann, 4, :keep_it),
    :log(1, :bo, 7, :keep_it),
    :log(4, :ann, 2, :keep_it),
    :repair(1, 0),
    :repair(1, 1),
    :take_back(1, each(0, 1)),
    :take_back(1, 0),
  ])
}

test "repairs outlast the shots that they followed, which are then filmed again" with scenarios {
  compare_after_each([
    :log(0, :ann, 4, :keep_it),
    :repair(1, 0),
    :log(1, :bo, 7, :keep_it),
    :repair(1, 1),
    :reopen(0),
    :reopen(1),
    :log(0, :bo, 3, :keep_it),
    :take_back(1, 1),
    :take_back(1, 0),
  ])
}

test "any shot is given any puppets, among repairs and while both puppets are on set"
    with scenarios {
  set_time_limit(2m)
  compare_after_each([
    :log(0, :ann, 4, :keep_it),
    :log(1, :bo, 7, :keep_it),
    :log(2, :ann, 2, :keep_it),
    :repair(0, 0),
    :repair(2, 1),
    :start(3, :bo),
    :correct(each(0, 1, 2), each(Cast.all)),
    :repair(1, 1),
    :take_back(2, 0),
  ])
}

test "any parts are ticked, in a break before, at or after one's last repair" with scenarios {
  set_time_limit(2m)
  choices: List<ShotNumber?> = [none, 0, 1, 4]
  compare_after_each([
    :log(0, :ann, 4, :keep_it),
    :log(1, :bo, 7, :keep_it),
    :repair(0, 0),
    :visit(each(Ticks.all), each(choices)),
  ])
}

test "either animator adds frames to any shot, among repairs and counts that differ"
    with scenarios {
  set_time_limit(2m)
  compare_after_each([
    :log(0, :ann, 4, :keep_it),
    :log(1, :bo, 7, :keep_it),
    :log(1, :ann, 5, :keep_it),
    :log(2, :ann, 2, :keep_it),
    :repair(0, 0),
    :add_frames(each(0, 1, 2), each(Animator.all), 3, each(NewFramesBox.all)),
    :repair(2, 1),
    :add_frames(1, :bo, 1, :box_ticked),
    :add_frames(2, :ann, 1, :box_unticked),
  ])
}

test "either animator logs a shot lower, the same or higher, and agrees to lower it or doesn't"
    with scenarios {
  set_time_limit(2m)
  compare_after_each([
    :log(1, :ann, 7, :keep_it),
    :log(1, :bo, 5, :keep_it),
    :log(1, each(Animator.all), each(4, 5, 6, 7), each(IfLower.all)),
  ])
}

fn compare_after_each(events: [Event]) {
  play(() => {
    var studio = open_studio(), diary = Diary {}
    for event in first_day { expect studio.answer_to(event) == diary.note(event) }
    compare(studio, diary)
    for event in events {
      expect (event, studio.answer_to(event)) == (event, diary.note(event))
      compare(studio, diary)
    }
  })
}

fn compare(studio: Studio, diary: Diary) {
  for puppet in 0..2 {
    compare_parts(studio, diary, puppet)
    compare_repairs(studio, diary, puppet)
    compare_visit_form(studio, diary, puppet)
  }

  for part, _ in diary.parts { compare_offered_breaks(studio, diary, part) }
  for shot in diary.order { compare_sheet(studio, diary, shot) }
  compare_running_order(studio, diary)
  compare_call_sheet(studio, diary)
  compare_visits(studio, diary)
  compare_long_shots(studio, diary)
  compare_log(studio, diary)
}

fn compare_parts(studio: Studio, diary: Diary, puppet: Int) {
  listed = studio.crew.ann.send(Server.parts.of_puppet(studio.puppet_ids[puppet]))
  own = diary.parts_of(puppet)
  expect listed.map(it => it.part.details) == own.map(part => details(part, diary.parts[part]))
  for i, part in own {
    expect listed[i].forecast.wear == diary.wear(part)
    expect listed[i].forecast.appearances().map(it => as_rehearsal(it.shot.code, it.step))
      == diary.rehearse(part)
  }
}

fn compare_repairs(studio: Studio, diary: Diary, puppet: Int) {
  var expected = List<(Text, Text?)>()
  for part in diary.parts_of(puppet) {
    for at in diary.repairs_of(part) {
      expected.push(("{part}", diary.listed_after(puppet, at).map(shot => "{shot}")))
    }
  }

  history = studio.crew.ann.send(Server.repairs.of_puppet(studio.puppet_ids[puppet]))
  expect history.map(it => (it.part, it.after_shot)) == expected
}

// The workshop is offered just the breaks that it can use, each with the wear that it would leave.
fn compare_offered_breaks(studio: Studio, diary: Diary, part: Int) {
  var expected = List<PastBreak>()
  choices: List<ShotNumber?> = [none, 0, 1, 2, 3, 4]
  for after in choices {
    var tried = copy diary
    if tried.note(:repair(part, after)) != :done { continue }
    expected.push(PastBreak {
      number: after.map(shot => studio.break_after(shot)) else 0,
      after_shot: after.map(shot => "{shot}"),
      wear_since: tried.wear(part),
    })
  }

  asking = Server.repairs.choices(studio.part_ids[part])
  if expected.is_empty() {
    expect studio.crew.workshop.send(asking) fails e
      and e.kind is :invalid
      and e.message.contains("already been recorded") == (diary.repairs_of(part).size > 0)
  } else {
    expect studio.crew.workshop.send(asking).breaks == expected.sorted_by(it => -it.number)
  }
}

// The form has the used parts, with the next visit's ticked, and each break that one could go in.
fn compare_visit_form(studio: Studio, diary: Diary, puppet: Int) {
  asking = Server.visit_repairs.choices(studio.puppet_ids[puppet])
  used = diary.parts_of(puppet).filter(part => diary.wear(part) > 0)
  if used.is_empty() {
    expect studio.crew.workshop.send(asking) fails e and e.kind is :invalid
    return
  }

  form = studio.crew.workshop.send(asking)
  listed = diary.visits(puppet).first()?.parts.map(it => it.part) else []
  expect form.parts.map(it => (it.name, it.wear, it.is_in_next_visit))
    == used.map(part => ("{part}", diary.wear(part), listed.has(part)))

  choices: List<ShotNumber?> = [none, 0, 1, 2, 3, 4]
  numbers = choices
    .filter(after => used.any(part => diary.break_after(part, after) is not none))
    .map(after => after.map(shot => studio.break_after(shot)) else 0)
  expect form.breaks.map(it => it.number) == numbers.sorted().reversed()
}

fn compare_sheet(studio: Studio, diary: Diary, shot: Int) {
  sheet = studio.sheet(shot) else panic("shot {shot} has gone")
  expect sheet.shot.plan == studio.written(shot, diary.plans[shot])
  expect sheet.shot.on_set?.animator == diary.on_set.get(shot).map(animator => Text(animator.name))
  expect sheet.shot.parts.map(it => (it.name, as_rehearsal("{shot}", it.step)))
    == named(parts_in(diary, shot))
  expect sheet.shot.tight.map(it => it.name) == tight_parts(diary, shot)

  weak = parts_in(diary, shot).filter(((part, _)) => diary.gives_out(part, diary.wear(part), shot))
  at_risk = weak.map(((part, _)) => "{puppet_of[part]}: {part}")
  expect sheet.readiness?.at_risk == if diary.is_coming(shot) { some(at_risk) } else { none }
}

fn compare_running_order(studio: Studio, diary: Diary) {
  order = studio.crew.ann.send(Server.schedule.running_order())
  unfinished = diary.order.filter(shot => not diary.is_filmed(shot))
  expect order.map(it => Text(it.plan.code)) == unfinished.map(shot => "{shot}")
  for i, shot in unfinished {
    marked = parts_in(diary, shot).filter(
      ((part, it)) => it.is_repaired_first
        or it.is_too_long
        or it.wear_at_end > diary.parts[part].allowance
    )
    expect order[i].parts.map(it => (it.name, as_rehearsal("{shot}", it.step))) == named(marked)
    expect order[i].tight.map(it => it.name) == tight_parts(diary, shot)
  }
}

data CalledRepair { before: Text, frames_ahead: Int, part: Text, waits_for: Text? }

fn compare_call_sheet(studio: Studio, diary: Diary) {
  var expected = List<CalledRepair>()
  var frames_ahead = diary.on_set.keys().sum(shot => Int(diary.plans[shot].frames))
  for shot in diary.order.filter(it => diary.is_coming(it)) {
    for (part, rehearsal) in parts_in(diary, shot) {
      if not rehearsal.is_repaired_first { continue }
      expected.push(CalledRepair {
        before: "{shot}",
        frames_ahead,
        part: "{part}",
        waits_for: shot_before(diary, part, shot),
      })
    }

    frames_ahead += diary.plans[shot].frames
  }

  sheet = studio.crew.ann.send(Server.call_sheet.current())
  called = sheet.breaks.flat_map(it => it.calls.map(call => CalledRepair {
    before: it.before.code,
    frames_ahead: it.frames_ahead,
    part: call.part.name,
    waits_for: call.waits_for?.code,
  }))

  expect called == expected and sheet.breaks.all(it => not it.calls.is_empty())

  worn_out = all_parts(diary).filter(
    part => diary.wear(part) >= diary.parts[part].allowance
      and not diary.rehearse(part).any(it => diary.is_coming(it.shot))
  )
  expect sheet.worn_out.map(it => it.name) == worn_out.map(part => "{part}")
}

fn compare_visits(studio: Studio, diary: Diary) {
  both = diary.visits(0) + diary.visits(1)
  sheet = studio.crew.ann.send(Server.visits.sheet())
  expect sheet.visits.map(as_paper)
    == diary.order.flat_map(shot => both.filter(visit => visit.before == shot))
  for puppet, id in studio.puppet_ids {
    expect studio.crew.ann.send(Server.visits.next(id)).map(as_paper)
      == diary.visits(puppet).first()
  }

  for shot in diary.order {
    expect studio.crew.ann.send(Server.visits.before_shot(studio.shot_ids[shot])).map(as_paper)
      == diary.visits_to_warn_of(shot)
  }

  called = all_parts(diary).flat_map(part => {
    diary.rehearse(part).filter(it => it.is_repaired_first).map(it => (puppet_of[part], it.shot))
  })

  expect (sheet.called_visits, sheet.called_repairs) == (Set.of(called).size, called.size)
}

fn compare_long_shots(studio: Studio, diary: Diary) {
  var expected = List<(Text, Text)>()
  for shot in diary.shots_ahead() {
    for (part, rehearsal) in parts_in(diary, shot) {
      if rehearsal.is_too_long { expected.push(("{shot}", "{part}")) }
    }
  }

  flags = studio.crew.ann.send(Server.long_shots.flags())
  expect flags.map(it => (it.shot.code, it.part.name)) == expected
}

fn as_paper(visit: Visit) -> PaperVisit {
  PaperVisit {
    puppet: number_in(visit.puppet.name),
    before: number_in(visit.before.code),
    waits_for: visit.waits_for.map(shot => number_in(shot.code)),
    parts: visit.parts.map(it => Mending {
      part: number_in(it.name),
      wear: it.wear,
      is_due: it.is_due,
    }),
  }
}

fn number_in(name: Str) -> Int { name.to_int() else never }

fn compare_log(studio: Studio, diary: Diary) {
  filmed = diary.order.filter(shot => diary.is_filmed(shot))
  disputed =
    filmed.filter(shot => not diary.settled.has(shot) and Set.of(diary.counts(shot)).size > 1)
  expect studio.crew.ann.send(Server.finished.list())
      .map(it => (it.code, it.actual, it.is_disputed))
    == filmed.map(shot => ("{shot}", diary.actual_frames(shot), disputed.has(shot)))
  expect studio.crew.ann.send(Server.finished.disputed()).map(it => it.code)
    == disputed.map(shot => "{shot}")
}

// Screens list parts puppet by puppet.
fn all_parts(diary: Diary) -> List<Int> { diary.parts_of(0) + diary.parts_of(1) }

fn parts_in(diary: Diary, shot: Int) -> List<(Int, Rehearsal)> {
  all_parts(diary)
    .filter_map(part => (part, try diary.rehearse(part).first_where(it => it.shot == shot)))
}

fn tight_parts(diary: Diary, shot: Int) -> List<Text> {
  parts_in(diary, shot)
    .filter(((part, _)) => diary.is_tight(part, shot))
    .map(((part, _)) => "{part}")
}

fn named(rehearsals: [(Int, Rehearsal)]) -> List<(Text, Rehearsal)> {
  rehearsals.map(((part, rehearsal)) => ("{part}", rehearsal))
}

fn shot_before(diary: Diary, part: Int, shot: Int) -> Text? {
  ahead = diary.rehearse(part).map(it => it.shot)
  "{try ahead.get((try ahead.find(shot)) - 1)}"
}

fn as_rehearsal(code: Str, step: Step) -> Rehearsal {
  Step { is_repaired_first, is_too_long, wear_at_end, .. } = step
  Rehearsal { shot: number_in(code), is_repaired_first, is_too_long, wear_at_end }
}
