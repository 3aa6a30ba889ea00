// A shot in the running order, under the repairs that have to come before it.
import icons { Icon }
import locale
import widgets/relative_time { RelativeTime }
import ../../src/long_shots { TooLong }
import ../../src/schedule { PartInShot, ScheduledShot }
import ../../src/visits { Visit }

// If it's given `visits`, they take the place of the calls.
pub view ShotRow(shot: ScheduledShot, visits: List<Visit>?) {
  live repairs = shot.parts.filter(part => part.step.is_repaired_first)

  <div class="shot-row">
    if visits is some(shown) {
      for visit in shown key visit.puppet.id { <VisitBreak visit={visit}/> }
    } else if not @repairs.is_empty() {
      <RepairBreak code={shot.plan.code} repairs={@repairs}/>
    }
    <div class="shot">
      <ShotLink
        id={shot.id}
        code={shot.plan.code}
        title={shot.plan.title}
        cast={locale.list(shot.cast.map(puppet => puppet.name))}
      />
      if shot.on_set is some(on_set) {
        <small class="muted">
          "{on_set.animator} started " <RelativeTime at={on_set.since} is_past={true}/>
        </small>
      }
      <span class="number frames">{shot.plan.frames.with_noun("frame", "frames")}</span>
    </div>
    <Flags shot={shot}/>
  </div>
}

pub view ShotLink(id: Str, code: Str, title: Str, cast: Str) {
  <a class="shot-name" href="/shots/{id}" draggable="false">
    <span class="slate">{code}</span>
    <span>
      <strong>{title}</strong>
      <small class="cast">
        if cast.is_empty() { "No puppets" } else { {cast} }
      </small>
    </span>
  </a>
}

pub view RepairBreak(code: Str, repairs: List<PartInShot>) {
  <div class="repair-break">
    <strong><Icon name={icons.wrench}/>"Repair before {code}"</strong>
    for part in repairs {
      <a href="/puppets/{part.puppet.id}" draggable="false">"{part.puppet.name}: {part.name}"</a>
    }
  </div>
}

pub view VisitBreak(visit: Visit, note: Str = "") {
  <div class="repair-break visit-break">
    <strong><Icon name={icons.toolbox}/>"Visit before {visit.before.code}"</strong>
    for part in visit.parts {
      <a href="/puppets/{visit.puppet.id}" draggable="false">
        "{visit.puppet.name}: {part.name}"
        if not part.is_due { <span class="muted">" (early)"</span> }
      </a>
    }
    if not note.is_empty() { <span>{note}</span> }
  </div>
}

// The parts that won't last the shot, even if every call is followed, and then those that
// won't if it overruns by the margin.
pub view Flags(shot: ScheduledShot) {
  for part in shot.parts if part.step.wear_at_end > part.allowance {
    <p class="flag">
      <Icon name={icons.triangle_alert}/>
      <span>
        if part.step.is_too_long {
          <strong>"Too long. "</strong>
          "{part.puppet.name}: {part.name} can stand only {part.allowance.with_noun("frame", "frames")}, even when fresh."
        } else {
          <strong>"At risk. "</strong>
          "{part.puppet.name}: {part.name} will go {(part.step.wear_at_end - part.allowance).with_noun("frame", "frames")} over its allowance."
        }
      </span>
    </p>
  }
  for part in shot.tight {
    <p class="flag tight">
      <Icon name={icons.triangle_alert}/>
      <span>
        <strong>"Tight. "</strong>
        "{part.puppet.name}: {part.name} can stand {part.allowance.with_noun("frame", "frames")} when fresh, and with the margin this shot is {shot.padded_frames.with_commas()}."
      </span>
    </p>
  }
}

// The "Too long" flags of every shot, for the workshop's sheets.
pub view LongShots(flags: List<TooLong>) {
  if flags.is_empty() { return }
  <div class="stack long-shots">
    for it in flags key (it.shot.id, it.part.id) {
      <p class="flag">
        <Icon name={icons.triangle_alert}/>
        <span>
          <strong>"Too long. "</strong>
          <a href="/shots/{it.shot.id}">"Shot {it.shot.code}"</a>
          " has {it.frames.with_noun("frame", "frames")}, and {it.part.puppet.name}: {it.part.name} can stand only {it.part.allowance.with_commas()}, even when fresh."
        </span>
      </p>
    }
  </div>
}
