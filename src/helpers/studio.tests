// Has the crew send the server each event of the paper diary, even one that it should refuse.
import calls { Edit, Seen }
import server/scenarios { TestClient }
import ../counts { Tally }
import ./crew { Crew, adding, hire, logging, visiting }
import ../filming { OnSet, Readiness }
import ./paper_diary { Answer, Cast, Event, Limits, Person, Plan, puppet_of }
import ../parts { Part, PartDetails }
import ../repairs { RecordedRepair }
import ../rows { ShotPlan }
import ../schedule { ShotSheet }
import ../shots { PlannedShot }

// A puppet, a part or a shot has its number for a name. One that's removed keeps its id here, as it
// would on an old screen.
pub data Studio {
  crew: Crew,
  puppet_ids: List<Text>,
  part_ids: Map<Int, Text> = Map(),
  shot_ids: Map<Int, Text> = Map(),
  // Each shot as it was first logged, and again if that was after being reopened.
  logged: List<Int> = [],
}

pub fn open_studio() -> Studio {
  crew = hire()
  Studio { crew, puppet_ids: List.filled_by(2, i => crew.add_puppet("{i}")) }
}

pub fn Studio.answer_to(edit self, event: Event) -> Answer {
  @send(event) catch refusal {
    return match refusal.kind {
      :invalid => :invalid
      :forbidden => :forbidden
      :not_found => :not_found
      else => panic("the server failed: {refusal}")
    }
  }

  :done
}

fn Studio.send(edit self, event: Event) {
  (workshop, producer) = (@client(:workshop), @client(:producer))
  match event {
    :add_shot(shot, plan) => @shot_ids[shot] = producer.send(Server.shots.add(@written(shot, plan)))
    :edit_shot(shot, plan) => {
      change = Edit.of(@plan(shot), @written(shot, plan))
      _ = producer.send(Server.shots.update(@shot_ids[shot], change))
    }
    :remove_shot(shot) => {
      seen = Seen.of(PlannedShot { id: @shot_ids[shot], plan: @plan(shot) })
      producer.send(Server.shots.remove(seen))
    }
    :move(shot, before) =>
      producer.send(Server.shots.move(@shot_ids[shot], before.map(next => copy @shot_ids[next])))
    :start(shot, animator) => {
      seen = Seen.of(@sheet(shot)?.readiness
        else Readiness { id: @shot_ids[shot], cast: [], at_risk: [] })
      @client(:animator(animator)).send(Server.filming.start(seen))
    }
    :put_back(shot, person) => @client(person).send(Server.filming.put_back(Seen.of(@on_set(shot))))
    :log(shot, animator, frames, if_lower) => {
      is_first = @sheet(shot)?.tally is none
      own = @tally(shot).counts.first_where(it => it.animator == animator.name)?.frames
      call = logging(
        @shot_ids[shot],
        @plan(shot).cast,
        frames,
        in_place_of: if if_lower == :lower_it { own } else { none },
      )
      _ = @client(:animator(animator)).send(call)
      if is_first { @logged.push(shot) }
    }
    :add_frames(shot, animator, extra, box) => {
      on_top_of = if box == :box_ticked { some(@tally(shot).frames) } else { none }
      call = adding(@shot_ids[shot], @plan(shot).cast, extra, on_top_of: on_top_of)
      _ = @client(:animator(animator)).send(call)
    }
    :settle(shot, frames) => producer.send(Server.counts.settle(Seen.of(@tally(shot)), frames))
    :correct(shot, cast) => @crew.correct(@shot_ids[shot], "{shot}", @ids_of(cast))
    :reopen(shot) => producer.send(Server.counts.reopen(Seen.of(@tally(shot))))
    :add_part(part, limits) => @part_ids[part] =
      workshop.send(Server.parts.add(@puppet_ids[puppet_of[part]], details(part, limits)))
    :edit_part(part, limits) => {
      change = Edit.of(@part(part).details, details(part, limits))
      _ = workshop.send(Server.parts.update(@part_ids[part], change))
    }
    :remove_part(part) => workshop.send(Server.parts.remove(Seen.of(@part(part))))
    :repair(part, after) => {
      number = after.map(shot => @break_after(shot)) else 0
      workshop.send(Server.repairs.record(@part_ids[part], number, ""))
    }
    :take_back(part, nth) => workshop.send(Server.repairs.take_back(Seen.of(@repair(part, nth))))
    :set_margin(percent) => @crew.set_margin(percent)
    :visit(ticks, after) => {
      number = after.map(shot => @break_after(shot)) else 0
      workshop.send(
        visiting(@puppet_ids[0], ticks.parts().map(part => copy @part_ids[part]), number)
      )
    }
  }
}

// For a shot that has never been logged, this is a break that's still to come.
pub fn Studio.break_after(self, shot: Int) -> Int {
  (@logged.find_last_where(it => it == shot) else @logged.size) + 1
}

fn Studio.client(self, person: Person) -> TestClient {
  match person {
    :animator(:ann) => @crew.ann
    :animator(:bo) => @crew.bo
    :workshop => @crew.workshop
    :producer => @crew.producer
  }
}

pub fn Studio.written(self, shot: Int, plan: Plan) -> ShotPlan {
  ShotPlan { code: "{shot}", title: "", cast: @ids_of(plan.cast), frames: plan.frames }
}

fn Studio.ids_of(self, cast: Cast) -> List<Text> {
  cast.puppets().map(puppet => copy @puppet_ids[puppet])
}

pub fn details(part: Int, limits: Limits) -> PartDetails {
  PartDetails { name: "{part}", allowance: limits.allowance, earlier_wear: limits.earlier_wear }
}

pub fn Studio.sheet(self, shot: Int) -> ShotSheet? {
  some(@crew.ann.send(Server.schedule.sheet(@shot_ids[shot]))) catch refusal {
    expect refusal.kind is :not_found
    none
  }
}

// The rest return what a screen shows. If it shows no such thing they make one up, so that it's the
// server that refuses the event.
fn Studio.plan(self, shot: Int) -> ShotPlan {
  @sheet(shot)?.shot.plan else @written(shot, Plan { cast: :neither, frames: 1 })
}

fn Studio.on_set(self, shot: Int) -> OnSet {
  @sheet(shot)?.shot.on_set else OnSet { id: @shot_ids[shot], animator: "", since: Moment.epoch() }
}

fn Studio.tally(self, shot: Int) -> Tally {
  @sheet(shot)?.tally else Tally {
    id: @shot_ids[shot],
    logged_at: Moment.epoch(),
    counts: [],
    frames: 1,
    is_disputed: false,
    is_settled: false,
  }
}

fn Studio.part(self, part: Int) -> Part {
  id = @part_ids[part]
  listed = @crew.ann.send(Server.parts.of_puppet(@puppet_ids[puppet_of[part]]))
  listed.first_where(it => it.part.id == id)?.part
    else Part { id, details: PartDetails { name: "{part}", allowance: 1 }, repair_count: 0 }
}

fn Studio.repair(self, part: Int, nth: Int) -> RecordedRepair {
  part_id = @part_ids[part]
  history = @crew.ann.send(Server.repairs.of_puppet(@puppet_ids[puppet_of[part]]))
  own = history.filter(it => it.part_id == part_id)
  own.get(nth) else RecordedRepair {
    part_id,
    break_number: @logged.size + 1,
    part: "{part}",
    after_shot: none,
    mender: "",
    recorded_at: Moment.epoch(),
    note: "",
  }
}
