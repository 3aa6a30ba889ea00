// A studio's people, and short ways for a scene to have them do their jobs.
import calls { Seen }
import server/scenarios { TestClient }
import ./counts { Filmed, Tally }
import ./filming { Readiness }
import ./parts { PartDetails }
import ./people { invited }
import ./puppets { PuppetDetails }
import ./rows { ShotPlan }
import ./shots

// Ann and Bo are the animators.
pub data Crew { workshop: TestClient, producer: TestClient, ann: TestClient, bo: TestClient }

pub fn hire() -> Crew {
  Crew {
    workshop: invited("wen", :workshop).0,
    producer: invited("pia", :producer).0,
    ann: invited("ann").0,
    bo: invited("bo").0,
  }
}

pub fn Crew.add_puppet(self, name: Str) -> ignorable Text {
  @workshop.send(Server.puppets.add(PuppetDetails { name, note: "" }, none))
}

pub fn Crew.add_part(
  self,
  puppet_id: Str,
  name: Str,
  allowance: Int,
  worn: Int = 0,
) -> ignorable Text {
  @workshop.send(Server.parts.add(puppet_id, PartDetails { name, allowance, earlier_wear: worn }))
}

pub fn Crew.add_shot(
  self,
  code: Str,
  cast: List<Text>,
  frames: Int,
  title: Str = "",
) -> ignorable Text {
  @producer.send(Server.shots.add(ShotPlan { code, title, cast, frames }))
}

pub fn starting(id: Str, at_risk: List<Text> = []) -> calls.ExportCall<()> {
  Server.filming.start(Seen.of(Readiness { id, at_risk }))
}

pub fn logging(id: Str, cast: List<Text>, frames: Int) -> calls.ExportCall<Tally> {
  Server.counts.log(Seen.of(Filmed { id, cast }), frames)
}

// Adds a fox whose tail stands 500 frames, and its shot 010 of 100 frames. Returns both ids.
pub fn Crew.add_fox_and_shot(self) -> (Text, Text) {
  fox = @add_puppet("Fox")
  @add_part(fox, "Tail", 500)
  (fox, @add_shot("010", [fox], 100))
}

// The wear of each of the puppet's parts.
pub fn Crew.wear(self, puppet_id: Str) -> List<Int> {
  @workshop.send(Server.parts.of_puppet(puppet_id)).map(listed => listed.forecast.wear)
}
