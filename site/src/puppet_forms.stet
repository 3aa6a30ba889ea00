// The dialogs that add and edit a puppet.
import editing { Draft }
import router
import ../../src/puppets { Puppet }
import ./controls { Field, FormButtons, FormDialog }

pub view NewPuppetDialog(others: List<Puppet>, on.close) {
  <FormDialog title="Add a puppet" on.close={on.close()}>
    <form
      on.submit={
        id = await Server.puppets.add(form)
        router.push("/puppets/{id}")
      }
    >
      <Field label="Name" name="name" required autofocus autocomplete="off"/>
      <Field label="Note" name="note" hint="Such as its armature, or who built it."/>
      if not others.is_empty() {
        <label>
          "Parts"
          <select name="double_of">
            <option value="">"Begin with none"</option>
            for other in others {
              <option value={other.id}>"Same as {other.details.name}, but fresh"</option>
            }
          </select>
        </label>
      }
      <FormButtons submit="Add puppet" on.cancel={on.close()}/>
    </form>
  </FormDialog>
}

pub view EditPuppetDialog(puppet: Puppet, on.close) {
  var draft = Draft.of(puppet.details)

  <FormDialog title="Edit this puppet" on.close={on.close()}>
    <form
      edits={edit @draft}
      key={puppet.id}
      on.submit={
        await Server.puppets.update(puppet.id, form)
        on.close()
      }
    >
      <Field label="Name" value={edit @draft.name} required autofocus/>
      <Field label="Note" value={edit @draft.note}/>
      <FormButtons submit="Save" on.cancel={on.close()}/>
    </form>
  </FormDialog>
}
