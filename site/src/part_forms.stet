// The forms that add and edit a part.
import editing { Draft }
import ../../src/parts { Part, PartDetails }
import ./controls { Field, FormButtons, FormDialog }

// This stays on the screen, since a new puppet's parts are typed in one after another.
pub view NewPartForm(puppet_id: Text) {
  var draft = Draft<PartDetails>.blank()

  <form
    class="card one-line"
    edits={edit @draft}
    key={puppet_id}
    on.submit={
      _ = await Server.parts.add(puppet_id, form)
      form.reset()
      Window.focus("new-part-name")
    }
  >
    <div class="fields">
      <Field
        label="New part"
        id="new-part-name"
        placeholder="Left elbow"
        value={edit @draft.name}
        required
      />
      <Field
        label="Frames it can stand"
        inputmode="numeric"
        value={edit @draft.allowance}
        required
      />
      <Field
        label="Earlier wear in frames"
        inputmode="numeric"
        value={edit @draft.earlier_wear}
        required
      />
    </div>
    <button class="primary">"Add part"</button>
    <small class="muted">
      "A part begins with its earlier wear, plus the frames of any shots that are already logged for this puppet. A newly fitted part is made fresh by recording a repair."
    </small>
  </form>
}

pub view EditPartDialog(part: Part, on.close) {
  var draft = Draft.of(part.details)

  // This is fixed as the dialog opens, since what was typed in a field is sent even once it's
  // hidden.
  var shows_earlier_wear = part.repair_count == 0

  <FormDialog title="Edit this part" on.close={on.close()}>
    <form
      edits={edit @draft}
      key={part.id}
      on.submit={
        await Server.parts.update(part.id, form)
        on.close()
      }
    >
      <Field label="Name" value={edit @draft.name} required autofocus/>
      <Field
        label="Allowance"
        hint="The frames that it can stand between repairs."
        inputmode="numeric"
        value={edit @draft.allowance}
        required
      />
      if @shows_earlier_wear {
        <Field
          label="Earlier wear"
          hint="Frames from shots that aren't logged here."
          inputmode="numeric"
          value={edit @draft.earlier_wear}
          required
        />
      }
      <FormButtons submit="Save" on.cancel={on.close()}/>
    </form>
  </FormDialog>
}
