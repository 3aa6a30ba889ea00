// The dialogs that record a repair, and a visit.
import widgets/toasts
import ../../src/repairs { PastBreak, RepairChoices }
import ../../src/rows { Note }
import ../../src/visit_repairs { TickedPart, VisitChoices }
import ./controls { Field, FormButtons, FormDialog }

// `choices` is fetched once, as this opens, so a shot that's logged meanwhile isn't cleared unseen.
pub view RepairDialog(choices: RepairChoices, on.close) {
  <FormDialog title="Repair of {choices.title}" on.close={on.close()}>
    // allow(unchecked-edit): it adds a repair, and replaces nothing.
    <form
      on.submit={
        await Server.repairs.record(choices.part_id, form)
        toasts.show("The repair is recorded.", kind: :success)
        on.close()
      }
    >
      <RepairFields subject={:one_part} shot_on_set={choices.shot_on_set} breaks={choices.breaks}/>
      <FormButtons submit="Record repair" on.cancel={on.close()}/>
    </form>
  </FormDialog>
}

// These `choices` are fetched once too.
pub view VisitDialog(choices: VisitChoices, on.close) {
  fn record(part_ids: List<Text>, break_number: Int, note: Note) {
    ticked = choices.parts
      .filter(part => part_ids.has(part.id))
      .map(part => TickedPart { id: part.id, name: part.name })
    await Server.visit_repairs.record(choices.puppet.id, ticked, break_number, note)
  }

  <FormDialog title="Visit for {choices.puppet.name}" on.close={on.close()}>
    // allow(unchecked-edit): it adds repairs, and the ticks are only a suggestion.
    <form
      on.submit={
        await record(form)
        toasts.show("The visit is recorded.", kind: :success)
        on.close()
      }
    >
      <fieldset>
        <legend>"Parts repaired"</legend>
        for part in choices.parts {
          <div class="row used-part">
            <label>
              <input
                type="checkbox"
                name="part_ids"
                value={part.id}
                checked={part.is_in_next_visit}
              />
              {part.name}
            </label>
            <small class="muted number end">
              "{part.wear.with_commas()} / {part.allowance.with_commas()}"
            </small>
          </div>
        }
      </fieldset>
      <RepairFields
        subject={:ticked_parts}
        shot_on_set={choices.shot_on_set}
        breaks={choices.breaks}
      />
      <FormButtons submit="Record visit" on.cancel={on.close()}/>
    </form>
  </FormDialog>
}

table Subject  | noun: Str | question: Str              | is_fresh: Str {
  one_part     | "part"    | "When was it repaired?"    | "it's fresh"
  ticked_parts | "parts"   | "When were they repaired?" | "they're fresh"
}

view RepairFields(subject: Subject, shot_on_set: Text?, breaks: List<PastBreak>) {
  if shot_on_set is some(code) {
    <p class="alert warning">
      "This puppet is on set, so all of shot {code} will count against the fresh {subject.noun}. If that shot is over, have it logged first."
    </p>
  }
  <label>
    {subject.question}
    <select name="break_number">
      for past in breaks {
        <option value="{past.number}">{describe(past, subject)}</option>
      }
    </select>
  </label>
  <Field label="What was done" name="note" placeholder="New wire, twisted double" autofocus/>
}

fn describe(past: PastBreak, subject: Subject) -> Text {
  when: Text = if past.after_shot is some(code) {
    "After shot {code}"
  } else {
    "Before its first shot"
  }

  if past.wear_since == 0 { return "{when}, so {subject.is_fresh}" }
  "{when}, with {past.wear_since.with_noun("frame", "frames")} since"
}
