// The warnings about a shot, for the Schedule, the shot's own screen and the workshop's two sheets.
import icons { Icon }
import ../../src/long_shots { TooLong }
import ../../src/schedule { ScheduledShot }
import ../../src/visits { Visit }

// The repairs that are called before the shot, if there are any.
pub view RepairBreak(shot: ScheduledShot) {
  live repairs = shot.parts.filter(part => part.step.is_repaired_first)

  if @repairs.is_empty() { return }
  <div class="repair-break">
    <strong><Icon name={icons.wrench}/>"Repair before {shot.plan.code}"</strong>
    for part in @repairs {
      <a href="/puppets/{part.puppet.id}" draggable="false">"{part.puppet.name}: {part.name}"</a>
    }
  </div>
}

pub view VisitBreak(visit: Visit, note: Str = "") {
  <div class="repair-break visit-break">
    <strong><Icon name={icons.toolbox}/>"Visit before {visit.before.code}"</strong>
    for part in visit.parts {
      <a href="/puppets/{visit.puppet.id}" draggable="false">
        "{visit.puppet.name}: {part.name}"
        if not part.is_due { <span class="muted">" (early)"</span> }
      </a>
    }
    if not note.is_empty() { <span>{note}</span> }
  </div>
}

// The parts that won't last the shot, even if every call is followed, and then those that
// won't if it overruns by the margin.
pub view Flags(shot: ScheduledShot) {
  for part in shot.parts if part.step.wear_at_end > part.allowance {
    if part.step.is_too_long {
      <Flag kind={:too_long}>
        "{part.puppet.name}: {part.name} can stand only {part.allowance.with_noun("frame", "frames")}, even when fresh."
      </Flag>
    } else {
      <Flag kind={:at_risk}>
        "{part.puppet.name}: {part.name} will go {(part.step.wear_at_end - part.allowance).with_noun("frame", "frames")} over its allowance."
      </Flag>
    }
  }
  for part in shot.tight {
    <Flag kind={:tight}>
      "{part.puppet.name}: {part.name} can stand {part.allowance.with_noun("frame", "frames")} when fresh, and with the margin this shot is {shot.padded_frames.with_commas()}."
    </Flag>
  }
}

// The "Too long" flags of every shot, for the workshop's sheets.
pub view LongShots(flags: List<TooLong>) {
  if flags.is_empty() { return }
  <div class="stack long-shots">
    for it in flags key (it.shot.id, it.part.id) {
      <Flag kind={:too_long}>
        <a href="/shots/{it.shot.id}">"Shot {it.shot.code}"</a>
        " has {it.frames.with_noun("frame", "frames")}, and {it.part.puppet.name}: {it.part.name} can stand only {it.part.allowance.with_commas()}, even when fresh."
      </Flag>
    }
  </div>
}

table FlagKind | label: Str {
  too_long     | "Too long"
  at_risk      | "At risk"
  tight        | "Tight"
}

view Flag(kind: FlagKind, children: view()) {
  <p class="flag" class.tight={kind == :tight}>
    <Icon name={icons.triangle_alert}/>
    <span><strong>"{kind.label}. "</strong>children()</span>
  </p>
}
