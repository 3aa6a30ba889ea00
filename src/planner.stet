// Places one part's repairs among the coming shots that it's in.
import ./rows { Frames }

// What happens to a part in one shot. A repair can only be in the break before it, so there's no
// way to write one that falls within a shot.
pub data Step {
  is_repaired_first: Bool,
  is_too_long: Bool,
  // The wear as the break begins, before any repair.
  wear_at_break: Int,
  wear_at_end: Int,
}

// Every "Too long" flag is decided here: even a fresh part wouldn't last a shot of this length.
pub fn is_too_long(allowance: Int, frames: Int) -> Bool { frames > allowance }

// Whether a part has to be repaired before a shot of this length. Repairing a fresh part wouldn't
// help, however long the shot is.
pub fn needs_repair(wear: Int, allowance: Frames, frames: Int) -> Bool {
  wear > 0 and wear > allowance - frames
}

// Returns a step for each shot, for a part that has `wear` before the first.
pub fn project(wear: Int, allowance: Frames, shots: [Frames]) -> List<Step> {
  claim result.size == shots.size

  // Wear is carried from shot to shot, and only a repair takes any away.
  claim if shots.size > 0 { result[0].wear_at_break == wear }
  claim every i in 1..shots.size { result[i].wear_at_break == result[i - 1].wear_at_end }
  claim every i, step in result {
    step.wear_at_end == shots[i] + (if step.is_repaired_first { 0 } else { step.wear_at_break })
  }

  // A used part is repaired in the last break before it would go over, and in no other.
  claim every i, step in result {
    step.is_repaired_first == (step.wear_at_break > 0 and step.wear_at_break + shots[i] > allowance)
  }

  // Just those shots are flagged that a fresh part couldn't stand.
  claim every i, step in result { step.is_too_long == (shots[i] > allowance) }

  // The harm to avoid is a part that gives out on camera with nobody warned.
  claim every step in result { step.wear_at_end <= allowance or step.is_too_long }

  var steps = List<Step>(), carried = wear
  for frames in shots {
    is_repaired_first = needs_repair(carried, allowance, frames)
    wear_at_end: Int = if is_repaired_first { frames } else { carried + frames }
    steps.push(Step {
      is_repaired_first,
      is_too_long: is_too_long(allowance, frames),
      wear_at_break: carried,
      wear_at_end,
    })

    carried = wear_at_end
  }

  steps
}
