// The workshop's call sheet: which parts to repair, and before which shot.
import icons { Icon }
import ../../src/account
import ../../src/call_sheet { Break, Call }
import ../../src/forecast { PuppetLabel }
import ../../src/long_shots
import ../../src/repairs { RepairChoices }
import ./controls { Empty }
import ./layout { Studio }
import ./repair_form { RepairDialog }
import ./warnings { LongShots }
import ./wear_meter { WearMeter }
import ./work_card { ShotAhead, WorkCard, WorkTime }

view CallsScreen() at "/calls" in Studio {
  live me = await Server.account.me()
  live sheet = await Server.call_sheet.current()
  live too_long = await Server.long_shots.flags()
  var repairing: RepairChoices? = none

  fn begin_repair(part_id: Text) { @repairing = await Server.repairs.choices(part_id) }

  <title>"Repair calls"</title>
  <header>
    <hgroup>
      <h1>"Repair calls"</h1>
      <p>"What the workshop has to repair, in the order that it's needed."</p>
    </hgroup>
    <button class="wide-only" on.click={Window.print()}><Icon name={icons.printer}/>"Print"</button>
  </header>
  <LongShots flags={@too_long}/>
  if @sheet.breaks.is_empty() {
    <Empty icon={icons.wrench} title="No repairs are called">
      "A call appears here as soon as a coming shot needs a worn part to be repaired first."
    </Empty>
  }
  for pause in @sheet.breaks key pause.before.id {
    <WorkCard class="break">
      view heading() { <BreakHeading pause={pause}/> }
      for call in pause.calls key call.part.id {
        <CallRow call={call} may_mend={@me.may_mend} on.repair={await begin_repair(call.part.id)}/>
      }
    </WorkCard>
  }
  if not @sheet.worn_out.is_empty() {
    <WorkCard class="worn-out">
      view heading() { <h2>"Worn out, with no shot to come"</h2> }
      for part in @sheet.worn_out {
        <li>
          <PartName puppet={part.puppet} part={part.name}/>
          <WearMeter name="Now" wear={part.wear} allowance={part.allowance}/>
          <div class="when">
            <WorkTime
              waits_for={part.on_set?.shot}
              may_record={@me.may_mend}
              button_label={record_label(part.puppet, part.name)}
              icon={icons.wrench}
              on.record={await begin_repair(part.id)}
            />
          </div>
        </li>
      }
    </WorkCard>
  }
  if @repairing is some(choices) {
    <RepairDialog choices={choices} on.close={@repairing = none}/>
  }
}

view BreakHeading(pause: Break) {
  <div class="row">
    <h2>"Before"</h2>
    <ShotAhead shot={pause.before}/>
    if pause.frames_ahead == 0 {
      <span class="due badge warning end">"Next shot"</span>
    } else {
      <small class="due muted end">"{pause.frames_ahead.with_noun("frame", "frames")} away"</small>
    }
  </div>
}

view CallRow(call: Call, may_mend: Bool, on.repair) {
  live part = call.part

  <li>
    <div>
      <PartName puppet={@part.puppet} part={@part.name}/>
      if @part.step.is_too_long {
        <small class="danger">"The shot is too long even for a fresh one"</small>
      }
    </div>
    <WearMeter name="By then" wear={@part.step.wear_at_break} allowance={@part.allowance}/>
    <div class="when">
      <WorkTime
        waits_for={call.waits_for}
        may_record={may_mend}
        button_label={record_label(@part.puppet, @part.name)}
        icon={icons.wrench}
        on.record={await on.repair()}
      />
    </div>
  </li>
}

view PartName(puppet: PuppetLabel, part: Str) {
  <a class="part-name" href="/puppets/{puppet.id}">"{puppet.name}: " <strong>{part}</strong></a>
}

fn record_label(puppet: PuppetLabel, part: Str) -> Text {
  "Record a repair of {puppet.name}: {part}"
}
