// A studio in the middle of a film, to try all the screens on and to take pictures of.
import server/scenarios { wait }
import ../parts
import ../puppets { PuppetDetails }
import ../repairs
import ./accounts { invited }
import ./crew { Crew, logging, starting }

pub data BusyStudio { crew: Crew, vodnik: Text, shots: List<Text> }

pub fn busy_studio() -> BusyStudio {
  crew = Crew {
    workshop: invited("marek", :workshop, full_name: "Marek Dvořák").0,
    producer: invited("hana", :producer, full_name: "Hana Veselá").0,
    ann: invited("tereza", :animator, full_name: "Tereza Malá").0,
    bo: invited("ondrej", :animator, full_name: "Ondřej Král").0,
  }

  vodnik = build(crew, "Vodník", "The water goblin. Aluminium wire, latex hands", [
    ("Neck", 2_400, 900), ("Left elbow", 1_200, 350), ("Right elbow", 1_200, 80),
    ("Fingers", 600, 0),
  ])
  liska = build(crew, "Liška", "The vixen. Felt over twisted copper", [
    ("Tail", 900, 420), ("Front legs", 1_500, 300), ("Jaw", 3_000, 0),
  ])
  anicka = build(crew, "Anička", "The miller's daughter", [
    ("Knees", 1_800, 1_100), ("Wrists", 800, 0), ("Spine", 4_000, 600),
  ])
  shots: List<Text> = [
    crew.add_shot("010", [vodnik], 240, title: "Mist over the millpond"),
    crew.add_shot("020", [anicka, liska], 180, title: "Anička carries the washing down"),
    crew.add_shot("030", [vodnik], 300, title: "He counts his teacups"),
    crew.add_shot("040", [liska], 216, title: "The vixen on the weir"),
    crew.add_shot("050", [vodnik, anicka], 264, title: "A ribbon in the willows"),
    crew.add_shot("060", [anicka], 120, title: "The footbridge gives way"),
    crew.add_shot("070", [vodnik, liska], 720, title: "The chase through the reeds, in one take"),
    crew.add_shot("075A", [], 96, title: "The mill wheel stops"),
    crew.add_shot("080", [anicka, liska], 168, title: "Home by lantern light"),
  ]

  _ = crew.ann.send(logging(shots[0], [vodnik], 252))
  _ = crew.bo.send(logging(shots[1], [anicka, liska], 174))
  wait(3h)
  _ = crew.ann.send(logging(shots[2], [vodnik], 312))
  _ = crew.bo.send(logging(shots[2], [vodnik], 321))
  elbow = copy crew.ann.send(Server.parts.of_puppet(vodnik))[2].part.id
  crew.workshop.send(Server.repairs.record(elbow, 1, "New wire, twisted double"))
  crew.bo.send(starting(shots[3], [liska]))
  wait(2h)
  BusyStudio { crew, vodnik, shots }
}

// Each part is a name, an allowance and the wear that it came with.
fn build(crew: Crew, name: Str, note: Str, joints: [(Str, Int, Int)]) -> Text {
  id = crew.workshop.send(Server.puppets.add(PuppetDetails { name, note }, none))
  for (joint, allowance, worn) in joints { crew.add_part(id, joint, allowance, worn: worn) }
  id
}
