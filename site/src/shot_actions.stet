// The buttons at the top of a shot's screen.
import calls
import icons { Icon }
import locale
import router
import widgets/dialog
import widgets/menus { MenuItem }
import ../../src/counts { Tally }
import ../../src/filming { OnSet, Readiness }
import ../../src/schedule { ScheduledShot }
import ../../src/shots { PlannedShot }
import ./controls { MoreMenu }
import ./shot_forms { CorrectShotDialog, EditShotDialog }

pub view StartButton(readiness: Readiness) {
  live decision = calls.deciding_on(readiness)

  fn start() {
    if not readiness.at_risk.is_empty() {
      detail: Text =
        "As things stand, this shot is more than is left in {locale.list(readiness.at_risk)}."
      is_sure = await dialog.confirm(
        "Start with parts that won't last?",
        detail: detail,
        accept: "Start anyway",
        is_destructive: true,
      )
      if not is_sure { return }
    }

    await Server.filming.start(@decision.seen)
  }

  <button class="primary" on.click={await start()}>
    <Icon name={icons.video}/>"Start filming"
  </button>
}

pub view PutBackButton(on_set: OnSet) {
  live decision = calls.deciding_on(on_set)

  fn put_back() {
    detail = "It will add no wear, so if the puppets have been moved, log the frames instead."
    if await dialog.confirm("Take this shot off the set?", detail: detail, accept: "Put back") {
      await Server.filming.put_back(@decision.seen)
    }
  }

  <button on.click={await put_back()}>"Put back in the schedule"</button>
}

// The dialog stays if someone reopens the shot meanwhile, so that its Save can say why it's
// refused.
pub view CorrectButton(shot: ScheduledShot, tally: Tally?) {
  var correcting: Tally? = none

  if tally is not none {
    <button on.click={@correcting = tally}><Icon name={icons.pencil}/>"Correct shot"</button>
  }
  if @correcting is some(correcting) {
    <CorrectShotDialog
      key={shot.id}
      shot={shot}
      logged_at={correcting.logged_at}
      on.close={@correcting = none}
    />
  }
}

pub view ShotMenu(shot: ScheduledShot) {
  live decision = calls.deciding_on(PlannedShot { id: shot.id, plan: shot.plan })
  var is_editing = false

  fn remove() {
    if await dialog.confirm(
      "Remove shot {shot.plan.code}?",
      accept: "Remove",
      is_destructive: true,
    ) {
      await Server.shots.remove(@decision.seen)
      router.push("/")
    }
  }

  <button on.click={@is_editing = true}><Icon name={icons.pencil}/>"Edit shot"</button>
  if shot.on_set is none {
    <MoreMenu subject="shot {shot.plan.code}">
      <MenuItem on.click={await remove()}>"Remove shot"</MenuItem>
    </MoreMenu>
  }
  if @is_editing {
    <EditShotDialog key={shot.id} shot={shot} on.close={@is_editing = false}/>
  }
}
