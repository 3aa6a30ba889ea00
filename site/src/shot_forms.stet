// The dialogs that add, edit and correct a shot.
import editing { Draft }
import text_search
import widgets/combobox { MultiSelect, Option }
import widgets/toasts
import ../../src/puppets
import ../../src/rows { ShotPlan }
import ../../src/schedule { ScheduledShot }
import ../../src/shots { Correction }
import ./controls { Field, FormButtons, FormDialog }

pub view NewShotDialog(on.close) {
  var draft = Draft<ShotPlan>.blank()
  live picker = cast_picker(@draft.cast.value() else [], on.change: @draft.cast.set(value))

  <FormDialog title="Add a shot" on.close={on.close()}>
    <form
      edits={edit @draft}
      key={1}
      on.submit={
        @picker.keep_typed()
        _ = await Server.shots.add(form)
        toasts.show("The shot is at the end of the schedule.", kind: :success)
        on.close()
      }
    >
      <ShotFields plan={edit @draft}/>
      <CastField picker={@picker}/>
      <FormButtons submit="Add shot" on.cancel={on.close()}/>
    </form>
  </FormDialog>
}

pub view EditShotDialog(shot: ScheduledShot, on.close) {
  var draft = Draft.of(shot.plan)
  live picker = cast_picker(@draft.cast.value() else [], on.change: @draft.cast.set(value))

  // This is fixed as the dialog opens, so a change of puppets that's refused can still be undone.
  var shows_cast = shot.on_set is none

  <FormDialog title="Edit this shot" on.close={on.close()}>
    <form
      edits={edit @draft}
      key={shot.id}
      on.submit={
        @picker.keep_typed()
        await Server.shots.update(shot.id, form)
        on.close()
      }
    >
      <ShotFields plan={edit @draft}/>
      if @shows_cast { <CastField picker={@picker}/> }
      <FormButtons submit="Save" on.cancel={on.close()}/>
    </form>
  </FormDialog>
}

pub view CorrectShotDialog(shot: ScheduledShot, logged_at: Moment, on.close) {
  var draft =
    Draft.of(Correction { code: shot.plan.code, title: shot.plan.title, cast: shot.plan.cast })
  live picker = cast_picker(@draft.cast.value() else [], on.change: @draft.cast.set(value))

  <FormDialog title="Correct this shot" on.close={on.close()}>
    <form
      edits={edit @draft}
      key={shot.id}
      on.submit={
        @picker.keep_typed()
        await Server.shots.correct(shot.id, logged_at, form)
        on.close()
      }
    >
      <p class="muted">
        "It keeps its counts and its place in the log. Its wear goes to the puppets that you list here."
      </p>
      <Field label="Shot number" value={edit @draft.code} required autofocus autocomplete="off"/>
      <Field label="What happens" value={edit @draft.title} autocomplete="off"/>
      <CastField picker={@picker}/>
      <FormButtons submit="Save" on.cancel={on.close()}/>
    </form>
  </FormDialog>
}

view ShotFields(edit plan: Draft<ShotPlan>) {
  <div class="fields">
    <Field label="Shot number" value={edit @plan.code} required autofocus autocomplete="off"/>
    <Field label="Planned frames" inputmode="numeric" value={edit @plan.frames} required/>
  </div>
  <Field label="What happens" value={edit @plan.title} autocomplete="off"/>
}

// A form calls `keep_typed` before it reads its draft, since it can be sent from inside the field.
helper cast_picker(ids: List<Text>, on.change: List<Text>) {
  live labels = Server.puppets.labels()
  pub live all = (@labels else []).map(puppet => Option { value: puppet.id, label: puppet.name })
  var typed = ""

  // Enter picks the first of these.
  pub live offered = @all
    .filter(option => text_search.contains(option.label, @typed.trim()))
    .sorted_by(option => not is_called(option, @typed))

  // What was entered keeps its chip even if it isn't listed, so that it can be taken out.
  var entered: List<Option> = []
  live known = @all + @entered
  pub live chosen = ids.filter_map(id => @known.first_where(option => option.value == id))

  pub fn search(text: Str) { @typed = text }

  pub fn choose(options: List<Option>) {
    @entered = options
    on.change(options.map(option => option.value))
  }

  // The field drops what wasn't picked from its list, and the shot would then wear nothing. A name
  // that isn't a puppet's is kept too, so the server refuses the shot until it's put right.
  pub fn keep_typed() {
    if @typed.is_blank() { return }
    entry = @all.first_where(option => is_called(option, @typed))
      else Option { value: @typed, label: @typed }
    if ids.has(entry.value) { return }
    on.change(ids + [entry.value])
    @entered.push(entry)
  }
}

view CastField(picker: cast_picker) {
  <div class="field">
    <label for="cast">"Puppets in the shot"</label>
    <MultiSelect
      id="cast"
      chosen={picker.chosen}
      options={picker.offered}
      on.search={picker.search(value)}
      on.change={picker.choose(value)}
      on.blur={picker.keep_typed()}
    >
      view chip(option) {
        {option.label}
        if not picker.all.has(option) { <span class="danger">" (not listed)"</span> }
      }
    </MultiSelect>
  </div>
}

fn is_called(puppet: Option, name: Str) -> Bool {
  text_search.equals_no_case(puppet.label.trim(), name.trim())
}
