// Compares the server with a studio that keeps a paper diary and counts one frame at a time.
import calls { Seen }
import server/scenarios
import ./call_sheet
import ./counts
import ./crew { Crew, hire, logging }
import ./filming
import ./main { play }
import ./repairs
import ./schedule
import ./shots

// There are two puppets, which each have one part, and five shots.
type PuppetNumber = Int where 0 <= it <= 1
type ShotNumber = Int where 0 <= it <= 4
type FewFrames = Int where 1 <= it <= 12

const allowances = [10, 6]
const planned = [4, 6, 3, 7, 5]
const casts: List<List<Int>> = [[0], [0, 1], [1], [0, 1], [0]]

type Event =
  | log(ShotNumber, Bool, FewFrames)
  | settle(ShotNumber, FewFrames)
  | reopen(ShotNumber)
  | start(ShotNumber)
  | move_last(ShotNumber)
  | repair(PuppetNumber)

type Entry = filmed(Int) | repaired(Int)

data Diary {
  entries: List<Entry> = [],
  order: List<Int> = [0, 1, 2, 3, 4],
  on_set: List<Int> = [],
  // By the shot, and whether it was Ann who counted.
  counted: Map<(Int, Bool), Int> = Map(),
  settled: Map<Int, Int> = Map(),
}

// An event that the server should refuse changes nothing.
fn Diary.note(edit self, event: Event) {
  match event {
    :log(shot, is_ann, frames) if not @settled.has(shot) => {
      @counted[(shot, is_ann)] = frames
      @on_set.retain(other => other != shot)
      if not @entries.has(:filmed(shot)) { @entries.push(:filmed(shot)) }
    }
    :settle(shot, frames) if @entries.has(:filmed(shot)) => @settled[shot] = frames
    :reopen(shot) => {
      @entries.retain(entry => entry != :filmed(shot))
      @counted.retain((key, _) => key.0 != shot)
      @settled.retain((key, _) => key != shot)
    }
    :start(shot) if @is_coming(shot) and casts[shot].all(puppet => @frames_on_set(puppet) == 0) =>
      @on_set.push(shot)
    :move_last(shot) if @is_coming(shot) => {
      @order.retain(other => other != shot)
      @order.push(shot)
    }
    :repair(puppet) if @wear(puppet) > 0 => @entries.push(:repaired(puppet))
    else => {}
  }
}

fn Diary.is_coming(self, shot: Int) -> Bool {
  not @entries.has(:filmed(shot)) and not @on_set.has(shot)
}

fn Diary.frames_on_set(self, puppet: Int) -> Int {
  @on_set.filter(shot => casts[shot].has(puppet)).sum(shot => planned[shot])
}

fn Diary.wear(self, puppet: Int) -> Int {
  var total = 0
  for entry in @entries {
    if entry == :repaired(puppet) { total = 0 }
    if entry is :filmed(shot) and casts[shot].has(puppet) {
      total += @settled.get(shot)
        else max(@counted.get((shot, true)) else 0, @counted.get((shot, false)) else 0)
    }
  }

  total
}

// Films a frame at a time. If a used part gives out, the shot is begun again with a fresh one.
fn Diary.repaired_before(self, puppet: Int) -> List<Text> {
  var total = @wear(puppet) + @frames_on_set(puppet), codes = List<Text>()
  for shot in @order.filter(it => @is_coming(it) and casts[it].has(puppet)) {
    was_used = total > 0
    for _ in 0..planned[shot] {
      total += 1
      if total > allowances[puppet] and was_used {
        codes.push("{shot}")
        total = planned[shot]
        break
      }
    }
  }

  codes
}

data Studio { crew: Crew, puppet_ids: List<Text>, part_ids: List<Text>, shot_ids: List<Text> }

fn open_studio() -> Studio {
  crew = hire()
  puppet_ids = List.filled_by(2, i => crew.add_puppet("{i}"))
  part_ids = List.filled_by(2, i => crew.add_part(puppet_ids[i], "Neck", allowances[i]))
  shot_ids =
    List.filled_by(5, i => crew.add_shot("{i}", casts[i].map(it => puppet_ids[it]), planned[i]))
  Studio { crew, puppet_ids, part_ids, shot_ids }
}

fn Studio.sheet(self, shot: Int) -> schedule.ShotSheet {
  @crew.ann.send(Server.schedule.sheet(@shot_ids[shot]))
}

fn Studio.send(self, event: Event) {
  Crew { workshop, producer, ann, bo } = @crew
  match event {
    :log(shot, is_ann, frames) => {
      animator = if is_ann { ann } else { bo }
      _ = animator.send(logging(@shot_ids[shot], @sheet(shot).shot.plan.cast, frames))
    }
    :settle(shot, frames) =>
      producer.send(Server.counts.settle(Seen.of(@sheet(shot).tally else return), frames))
    :reopen(shot) => producer.send(Server.counts.reopen(Seen.of(@sheet(shot).tally else return)))
    :start(shot) => ann.send(Server.filming.start(Seen.of(@sheet(shot).readiness else return)))
    :move_last(shot) => producer.send(Server.shots.move(@shot_ids[shot], none))
    :repair(puppet) => {
      offered = workshop.send(Server.repairs.choices(@part_ids[puppet]))
      workshop.send(Server.repairs.record(@part_ids[puppet], offered.breaks[0].number, ""))
    }
  }
}

test "the server agrees with the diary after every event" (events: List<Event>) with scenarios {
  set_time_limit(5m)
  play(() => {
    studio = open_studio()
    var diary = Diary {}
    for event in events {
      diary.note(event)
      studio.send(event) catch refusal { expect refusal.kind is :invalid }
      breaks = studio.crew.ann.send(Server.call_sheet.current()).breaks
      for puppet, part_id in studio.part_ids {
        expect studio.crew.wear(studio.puppet_ids[puppet]) == [diary.wear(puppet)]
        called = breaks.filter(it => it.calls.any(call => call.part.id == part_id))
        expect called.map(it => it.before.code) == diary.repaired_before(puppet)
      }
    }
  })
}
