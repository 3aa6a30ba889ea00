// The sheet of workshop visits, and the margin that they're planned with.
import editing { Draft }
import icons { Icon }
import widgets/menus { Menu, MenuItem }
import ../../src/account
import ../../src/long_shots
import ../../src/overruns
import ../../src/puppets
import ../../src/rows { Margin }
import ../../src/visit_repairs { VisitChoices }
import ../../src/visits { VisitSheet }
import ./controls { Empty, Field, FormButtons, FormDialog, only_record }
import ./layout { Studio }
import ./repair_form { VisitDialog }
import ./visit_card { VisitCard }
import ./warnings { LongShots }

view VisitsScreen() at "/visits" in Studio {
  live me = await Server.account.me()
  live margin = await Server.overruns.margin()
  live sheet = await Server.visits.sheet()
  live too_long = await Server.long_shots.flags()
  live labels = await Server.puppets.labels()
  var is_setting_margin = false
  var recording: VisitChoices? = none

  fn begin_visit(puppet_id: Text) { @recording = await Server.visit_repairs.choices(puppet_id) }

  <title>"Workshop visits"</title>
  <header>
    <hgroup>
      <h1>"Workshop visits"</h1>
      <p>"Each puppet's repairs, gathered into as few breaks as they can be."</p>
    </hgroup>
    // This is for a visit that wasn't planned, or was made sooner than its break.
    if @me.may_mend and not @labels.is_empty() {
      <Menu>
        view label() { <Icon name={icons.toolbox}/>"Record a visit" }
        for puppet in @labels {
          <MenuItem on.click={await begin_visit(puppet.id)}>{puppet.name}</MenuItem>
        }
      </Menu>
    }
    if @me.may_produce {
      <button on.click={@is_setting_margin = true}>"Set the margin"</button>
    }
    <button class="wide-only" on.click={Window.print()}><Icon name={icons.printer}/>"Print"</button>
  </header>
  <Totals sheet={@sheet} margin={@margin}/>
  <LongShots flags={@too_long}/>
  if @sheet.visits.is_empty() {
    <Empty icon={icons.toolbox} title="No visits are planned">
      "A visit appears here as soon as a used part wouldn't last a coming shot."
    </Empty>
  }
  for visit in @sheet.visits key (visit.before.id, visit.puppet.id) {
    <VisitCard
      visit={visit}
      may_record={@me.may_mend}
      on.record={await begin_visit(visit.puppet.id)}
    >
      <a href="/puppets/{visit.puppet.id}">{visit.puppet.name}</a>
      ", before"
    </VisitCard>
  }
  if @recording is some(choices) {
    <VisitDialog choices={choices} on.close={@recording = none}/>
  }
  if @is_setting_margin {
    <MarginDialog margin={@margin} on.close={@is_setting_margin = false}/>
  }
}

view Totals(sheet: VisitSheet, margin: Margin) {
  <dl class="stats">
    <div>
      <dt>"Visits"</dt>
      <dd>{sheet.visits.size.with_commas()}</dd>
      <dd>"The calls take {sheet.called_visits.with_commas()}"</dd>
    </div>
    <div>
      <dt>"Repairs"</dt>
      <dd>{sheet.visits.sum(visit => Int(visit.parts.size)).with_commas()}</dd>
      <dd>"The calls take {sheet.called_repairs.with_commas()}"</dd>
    </div>
    <div><dt>"Margin"</dt><dd>"{margin}%"</dd><dd>"The calls have none"</dd></div>
  </dl>
}

view MarginDialog(margin: Margin, on.close) {
  var draft = Draft.of(margin)

  <FormDialog title="Room for overruns" on.close={on.close()}>
    <form
      edits={edit @draft}
      key={only_record}
      on.submit={
        await Server.overruns.set_margin(form)
        on.close()
      }
    >
      <Field
        label="Margin in percent"
        hint="Visits are planned as if each unfinished shot overran by this much. The calls don't change."
        inputmode="numeric"
        value={edit @draft}
        required
        autofocus
      />
      <FormButtons submit="Save" on.cancel={on.close()}/>
    </form>
  </FormDialog>
}
