// One planned visit, with the parts to repair.
import icons
import ../../src/visits { Visit, VisitPart }
import ./wear_meter { WearMeter }
import ./work_card { ShotAhead, WorkCard, WorkTime }

// `children` is the heading, which goes on with the shot that the visit is before.
pub view VisitCard(visit: Visit, may_record: Bool, note: Str = "", children: view(), on.record) {
  <WorkCard class="visit">
    view heading() {
      <div class="row">
        <h2>children()</h2>
        <ShotAhead shot={visit.before}/>
        <div class="row end">
          <WorkTime
            waits_for={visit.waits_for}
            may_record={may_record}
            button_label="Record the visit of {visit.puppet.name}"
            icon={icons.toolbox}
            on.record={await on.record()}
          />
        </div>
      </div>
      if not note.is_empty() { <p class="muted">{note}</p> }
    }
    for part in visit.parts { <PartRow part={part}/> }
  </WorkCard>
}

view PartRow(part: VisitPart) {
  <li>
    <div class="row">
      <strong class="part-name">{part.name}</strong>
      <span class="badge" class.warning={part.is_due}>{urgency(part)}</span>
    </div>
    <WearMeter name="By then" wear={part.wear} allowance={part.allowance}/>
  </li>
}

fn urgency(part: VisitPart) -> Str {
  if part.is_due { "Due" } else { "Early" }
}
