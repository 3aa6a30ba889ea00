// The dialogs that add, edit and correct a shot.
import editing { Draft }
import widgets/toasts
import ../../src/rows { ShotPlan }
import ../../src/schedule { ScheduledShot }
import ../../src/shots { Correction }
import ./cast_form { CastForm }
import ./controls { Field, FormDialog, only_record }

pub view NewShotDialog(on.close) {
  var draft = Draft<ShotPlan>.blank()

  <FormDialog title="Add a shot" on.close={on.close()}>
    <CastForm
      edits={edit @draft}
      key={only_record}
      cast={edit @draft.cast}
      submit="Add shot"
      on.submit={
        _ = await Server.shots.add(form)
        toasts.show("The shot is at the end of the schedule.", kind: :success)
        on.close()
      }
      on.cancel={on.close()}
    >
      <ShotFields plan={edit @draft}/>
    </CastForm>
  </FormDialog>
}

pub view EditShotDialog(shot: ScheduledShot, on.close) {
  var draft = Draft.of(shot.plan)

  // This is fixed as the dialog opens, so a change of puppets that's refused can still be undone.
  var shows_cast = shot.on_set is none

  <FormDialog title="Edit this shot" on.close={on.close()}>
    <CastForm
      edits={edit @draft}
      key={shot.id}
      cast={edit @draft.cast}
      shows_cast={@shows_cast}
      submit="Save"
      on.submit={
        await Server.shots.update(shot.id, form)
        on.close()
      }
      on.cancel={on.close()}
    >
      <ShotFields plan={edit @draft}/>
    </CastForm>
  </FormDialog>
}

pub view CorrectShotDialog(shot: ScheduledShot, logged_at: Moment, on.close) {
  var draft =
    Draft.of(Correction { code: shot.plan.code, title: shot.plan.title, cast: shot.plan.cast })

  <FormDialog title="Correct this shot" on.close={on.close()}>
    <CastForm
      edits={edit @draft}
      key={shot.id}
      cast={edit @draft.cast}
      submit="Save"
      on.submit={
        await Server.shots.correct(shot.id, logged_at, form)
        on.close()
      }
      on.cancel={on.close()}
    >
      <p class="muted">
        "It keeps its counts and its place in the log. Its wear goes to the puppets that you list here."
      </p>
      <Field label="Shot number" value={edit @draft.code} required autofocus autocomplete="off"/>
      <Field label="What happens" value={edit @draft.title} autocomplete="off"/>
    </CastForm>
  </FormDialog>
}

view ShotFields(edit plan: Draft<ShotPlan>) {
  <div class="fields">
    <Field label="Shot number" value={edit @plan.code} required autofocus autocomplete="off"/>
    <Field label="Planned frames" inputmode="numeric" value={edit @plan.frames} required/>
  </div>
  <Field label="What happens" value={edit @plan.title} autocomplete="off"/>
}
