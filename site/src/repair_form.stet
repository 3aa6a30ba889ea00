// The dialog that records a repair.
import widgets/toasts
import ../../src/repairs { PastBreak, RepairChoices }
import ./controls { Field, FormButtons, FormDialog }

// `choices` is fetched once, as this opens, so a shot that's logged meanwhile isn't cleared unseen.
pub view RepairDialog(choices: RepairChoices, on.close) {
  <FormDialog title="Repair of {choices.title}" on.close={on.close()}>
    <form
      on.submit={
        await Server.repairs.record(choices.part_id, form)
        toasts.show("The repair is recorded.", kind: :success)
        on.close()
      }
    >
      if choices.shot_on_set is some(code) {
        <p class="alert warning">
          "This puppet is on set, so all of shot {code} will count against the fresh part. If that shot is over, have it logged first."
        </p>
      }
      <label>
        "When was it repaired?"
        <select name="break_number">
          for past in choices.breaks { <option value="{past.number}">{describe(past)}</option> }
        </select>
      </label>
      <Field label="What was done" name="note" placeholder="New wire, twisted double" autofocus/>
      <FormButtons submit="Record repair" on.cancel={on.close()}/>
    </form>
  </FormDialog>
}

fn describe(past: PastBreak) -> Text {
  when: Text = if past.after_shot is some(code) {
    "After shot {code}"
  } else {
    "Before its first shot"
  }

  if past.wear_since == 0 { return "{when}, so it's fresh" }
  "{when}, with {past.wear_since.with_noun("frame", "frames")} since"
}
