// A studio's people, and short ways for a scene to have them do their jobs.
//
// `Server.FILE.NAME(…)` makes the call that the page would. A client's `send` sends it and returns
// the result, or fails as it would on the page. `post_call` returns the whole reply.
import calls { Edit, Seen }
import test_tabs { BrowserTab }
import server/scenarios { TestClient }
import ../counts { Filmed, Tally }
import ../filming { Readiness }
import ../parts { PartDetails }
import ../puppets { PuppetDetails }
import ../rows { Frames, Margin, ShotPlan }
import ../schedule
import ../shots { Correction }
import ../visit_repairs { TickedPart }
import ../overruns
import ./accounts { invited }

// Ann and Bo are the animators.
pub data Crew { workshop: TestClient, producer: TestClient, ann: TestClient, bo: TestClient }

pub fn hire() -> Crew {
  Crew {
    workshop: invited("wen", :workshop).0,
    producer: invited("pia", :producer).0,
    ann: invited("ann").0,
    bo: invited("bo").0,
  }
}

pub fn Crew.add_puppet(self, name: Str) -> ignorable Text {
  @workshop.send(Server.puppets.add(PuppetDetails { name, note: "" }, none))
}

pub fn Crew.add_part(
  self,
  puppet_id: Str,
  name: Str,
  allowance: Int,
  worn: Int = 0,
) -> ignorable Text {
  @workshop.send(Server.parts.add(puppet_id, PartDetails { name, allowance, earlier_wear: worn }))
}

pub fn Crew.add_shot(
  self,
  code: Str,
  cast: List<Text>,
  frames: Int,
  title: Str = "",
) -> ignorable Text {
  @producer.send(Server.shots.add(ShotPlan { code, title, cast, frames }))
}

// Returns the producer's tab, with "New shot" open and filled in but for its puppets.
pub fn Crew.begin_new_shot(self, code: Str, frames: Int) -> BrowserTab {
  tab = @producer.open_tab("/")
  tab.click("New shot")
  tab.type("Shot number", code)
  tab.type("Planned frames", "{frames}")
  tab
}

pub fn starting(id: Str, cast: List<Text>, at_risk: List<Text> = []) -> calls.ExportCall<()> {
  Server.filming.start(Seen.of(Readiness { id, cast, at_risk }))
}

pub fn logging(
  id: Str,
  cast: List<Text>,
  frames: Int,
  in_place_of: Frames? = none,
) -> calls.ExportCall<Tally> {
  Server.counts.log(Seen.of(Filmed { id, cast }), frames, in_place_of)
}

pub fn adding(
  id: Str,
  cast: List<Text>,
  extra: Int,
  on_top_of: Frames? = none,
) -> calls.ExportCall<Tally> {
  Server.counts.add_frames(Seen.of(Filmed { id, cast }), extra, on_top_of)
}

pub fn visiting(
  puppet_id: Str,
  part_ids: [Text],
  break_number: Int,
  note: Str = "",
) -> calls.ExportCall<()> {
  ticked = part_ids.map(id => TickedPart { id, name: "A part" })
  Server.visit_repairs.record(puppet_id, ticked, break_number, note)
}

// Returns the call that a form which is opened now would send. For a shot that isn't finished, it
// makes up a time.
pub fn Crew.correcting(
  self,
  id: Str,
  code: Str,
  cast: List<Text>,
  title: Str = "",
) -> calls.ExportCall<Correction> {
  sheet = @producer.send(Server.schedule.sheet(id))
  plan = sheet.shot.plan
  shown = Correction { code: plan.code, title: plan.title, cast: plan.cast }
  logged_at = sheet.tally?.logged_at else Moment.epoch()
  Server.shots.correct(id, logged_at, Edit.of(shown, Correction { code, title, cast }))
}

pub fn Crew.correct(self, id: Str, code: Str, cast: List<Text>, title: Str = "") {
  saved = @producer.send(@correcting(id, code, cast, title: title))
  expect saved == Correction { code, title, cast }
}

pub fn Crew.set_margin(self, margin: Margin) {
  change = Edit.of(@producer.send(Server.overruns.margin()), margin)
  expect @producer.send(Server.overruns.set_margin(change)) == margin
}

// The wear of each of the puppet's parts.
pub fn Crew.wear(self, puppet_id: Str) -> List<Int> {
  @workshop.send(Server.parts.of_puppet(puppet_id)).map(listed => listed.forecast.wear)
}
