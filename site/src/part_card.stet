// One part on its puppet's screen.
import calls
import icons { Icon }
import widgets/dialog
import widgets/menus { MenuItem }
import ../../src/parts { ListedPart, Part }
import ./controls { MoreMenu }
import ./part_forms { EditPartDialog }
import ./wear_chart { WearChart }
import ./wear_meter { WearMeter }

pub view PartCard(listed: ListedPart, may_mend: Bool, on.repair) {
  live part = listed.forecast
  live left = @part.allowance - @part.wear
  live verdict: Text = if @left < 0 {
    "{(-@left).with_commas()} over"
  } else {
    "{@left.with_commas()} left"
  }

  <article class="card part-card">
    <div class="stack">
      <div class="row">
        <h2>{@part.name}</h2>
        if may_mend { <div class="end"><PartMenu part={listed.part}/></div> }
      </div>
      <WearMeter name={@verdict} wear={@part.wear} allowance={@part.allowance}/>
      if @part.coming.first_where(it => it.step.is_repaired_first) is some(due) {
        <small class="warning next-repair">"Repair before {due.shot.code}"</small>
      }
      if may_mend and @part.wear > 0 {
        <div>
          <button
            class="small"
            aria-label="Record a repair of {@part.name}"
            on.click={await on.repair()}
          >
            <Icon name={icons.wrench}/>"Record a repair"
          </button>
        </div>
      }
    </div>
    if @part.on_set is none and @part.coming.is_empty() {
      <p class="muted">"No coming shot has this puppet."</p>
    } else {
      <WearChart part={@part}/>
    }
  </article>
}

view PartMenu(part: Part) {
  live decision = calls.deciding_on(part)
  var is_editing = false

  fn remove() {
    question: Text = "Remove {part.details.name}?"
    detail = "Its repairs go with it, and no more will be called for it."
    if await dialog.confirm(question, detail: detail, accept: "Remove", is_destructive: true) {
      await Server.parts.remove(@decision.seen)
    }
  }

  <MoreMenu subject={part.details.name}>
    <MenuItem on.click={@is_editing = true}>"Edit part"</MenuItem>
    <MenuItem on.click={await remove()}>"Remove part"</MenuItem>
  </MoreMenu>
  if @is_editing {
    <EditPartDialog key={part.id} part={part} on.close={@is_editing = false}/>
  }
}
