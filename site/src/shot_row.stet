// A shot in the running order, under the repairs that have to come before it.
import locale
import widgets/relative_time { RelativeTime }
import ../../src/schedule { ScheduledShot }
import ../../src/visits { Visit }
import ./warnings { Flags, RepairBreak, VisitBreak }

// If it's given `visits`, they take the place of the calls.
pub view ShotRow(shot: ScheduledShot, visits: List<Visit>?) {
  <div class="shot-row">
    if visits is some(shown) {
      for visit in shown key visit.puppet.id { <VisitBreak visit={visit}/> }
    } else {
      <RepairBreak shot={shot}/>
    }
    <div class="shot">
      <ShotLink
        id={shot.id}
        code={shot.plan.code}
        title={shot.plan.title}
        cast={locale.list(shot.cast.map(puppet => puppet.name))}
      />
      if shot.on_set is some(on_set) {
        <small class="muted">
          "{on_set.animator} started " <RelativeTime at={on_set.since} is_past={true}/>
        </small>
      }
      <span class="number frames">{shot.plan.frames.with_noun("frame", "frames")}</span>
    </div>
    <Flags shot={shot}/>
  </div>
}

pub view ShotLink(id: Str, code: Str, title: Str, cast: Str) {
  <a class="shot-name" href="/shots/{id}" draggable="false">
    <span class="slate">{code}</span>
    <span>
      <strong>{title}</strong>
      <small class="cast">
        if cast.is_empty() { "No puppets" } else { {cast} }
      </small>
    </span>
  </a>
}
