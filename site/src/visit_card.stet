// One planned visit, with the parts to repair.
import icons { Icon }
import ../../src/visits { Visit, VisitPart }
import ./wear_meter { WearMeter }

// `children` is the heading, which goes on with the shot that the visit is before.
pub view VisitCard(visit: Visit, may_record: Bool, note: Str = "", children: view(), on.record) {
  <article class="card stack visit">
    <div class="row">
      <h2>children()</h2>
      <a class="slate" href="/shots/{visit.before.id}">{visit.before.code}</a>
      <span>{visit.before.title}</span>
      <div class="row end">
        if visit.waits_for is some(shot) {
          <span class="status">"After {shot.code}"</span>
        } else {
          <span class="status success">"Free now"</span>
          if may_record {
            <button
              class="small"
              aria-label="Record the visit of {visit.puppet.name}"
              on.click={await on.record()}
            >
              <Icon name={icons.toolbox}/>"Record"
            </button>
          }
        }
      </div>
    </div>
    if not note.is_empty() { <p class="muted">{note}</p> }
    <ul>
      for part in visit.parts { <PartRow part={part}/> }
    </ul>
  </article>
}

view PartRow(part: VisitPart) {
  <li>
    <div class="row">
      <strong class="part-name">{part.name}</strong>
      <span class="badge" class.warning={part.is_due}>{urgency(part)}</span>
    </div>
    <WearMeter name="By then" wear={part.wear} allowance={part.allowance}/>
  </li>
}

fn urgency(part: VisitPart) -> Str {
  if part.is_due { "Due" } else { "Early" }
}
