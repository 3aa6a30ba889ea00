// One puppet, with what lies ahead for each of its parts.
import calls
import icons { Icon }
import router
import widgets/dialog
import widgets/menus { MenuItem }
import ../../src/account
import ../../src/overruns
import ../../src/parts
import ../../src/puppets { Puppet }
import ../../src/repairs { RepairChoices }
import ../../src/rows { Margin }
import ../../src/visit_repairs { VisitChoices }
import ../../src/visits
import ./controls { Empty, MoreMenu }
import ./layout { Studio }
import ./part_card { PartCard }
import ./part_forms { NewPartForm }
import ./puppet_forms { EditPuppetDialog }
import ./repair_form { RepairDialog, VisitDialog }
import ./repair_history { RepairHistory }
import ./visit_card { VisitCard }
import ./wear_chart { ChartKey }

view PuppetScreen(id: Text) at "/puppets/{id}" in Studio {
  live me = await Server.account.me()
  live puppet = await Server.puppets.one(id)
  live its_parts = await Server.parts.of_puppet(id)
  live recorded = await Server.repairs.of_puppet(id)
  live next_visit = await Server.visits.next(id)
  live margin = await Server.overruns.margin()
  var repairing: RepairChoices? = none
  var recording: VisitChoices? = none

  fn begin_visit() { @recording = await Server.visit_repairs.choices(id) }

  <title>{@puppet.details.name}</title>
  <header>
    <hgroup><h1>{@puppet.details.name}</h1><p>{@puppet.details.note}</p></hgroup>
    if @me.may_mend and @its_parts.any(it => it.forecast.wear > 0) {
      <button on.click={await begin_visit()}><Icon name={icons.toolbox}/>"Record a visit"</button>
    }
    if @me.may_mend { <WorkshopButtons puppet={@puppet}/> }
  </header>
  if @next_visit is some(visit) {
    <VisitCard
      visit={visit}
      note={margin_note(@margin)}
      may_record={@me.may_mend}
      on.record={await begin_visit()}
    >
      "Next visit, before"
    </VisitCard>
  } else if not @its_parts.is_empty() {
    <p class="muted">"No visit is planned."</p>
  }
  if @its_parts.is_empty() {
    <Empty icon={icons.bone} title="No parts yet">
      "The workshop lists each joint that tires, with the frames that it can stand."
    </Empty>
  } else if @puppet.shot_count > 0 {
    <ChartKey/>
  }
  for listed in @its_parts key listed.part.id {
    <PartCard
      listed={listed}
      may_mend={@me.may_mend}
      on.repair={@repairing = await Server.repairs.choices(listed.part.id)}
    />
  }
  if @me.may_mend { <NewPartForm puppet_id={id}/> }
  if not @recorded.is_empty() {
    <RepairHistory recorded={@recorded} may_mend={@me.may_mend}/>
  }
  if @repairing is some(choices) {
    <RepairDialog choices={choices} on.close={@repairing = none}/>
  }
  if @recording is some(choices) {
    <VisitDialog choices={choices} on.close={@recording = none}/>
  }
}

// With a margin, the visit can come before the repairs that the parts' cards call.
fn margin_note(margin: Margin) -> Text {
  if margin == 0 { return "" }
  "This visit allows {margin}% for overruns. The parts' cards below don't allow for it."
}

view WorkshopButtons(puppet: Puppet) {
  live decision = calls.deciding_on(puppet)
  var is_editing = false

  fn remove() {
    question: Text = "Remove {puppet.details.name}?"
    detail = "Its parts and their repairs go with it."
    if await dialog.confirm(question, detail: detail, accept: "Remove", is_destructive: true) {
      await Server.puppets.remove(@decision.seen)
      router.push("/puppets")
    }
  }

  <MoreMenu subject={puppet.details.name}>
    <MenuItem on.click={@is_editing = true}>"Edit puppet"</MenuItem>
    if puppet.shot_count == 0 {
      <MenuItem on.click={await remove()}>"Remove puppet"</MenuItem>
    }
  </MoreMenu>
  if @is_editing {
    <EditPuppetDialog puppet={puppet} on.close={@is_editing = false}/>
  }
}
