// Logging a shot's frames, adding to them, and what has been logged for it.
import avatar { Avatar }
import calls
import locale
import widgets/dialog
import widgets/toasts
import ../../src/counts { Filmed, Tally }
import ../../src/forecast { PuppetLabel }
import ../../src/rows { Frames }
import ../../src/schedule { ScheduledShot, ShotSheet }
import ./controls { Field }

pub view LogForm(shot: ScheduledShot, is_logged: Bool) {
  live decision = calls.deciding_on(Filmed { id: shot.id, cast: shot.plan.cast })

  // Returns none if they decline to lower their count. That's fetched afresh, since the screen may
  // be out of date.
  fn log(frames: Frames) -> Tally? {
    // A save waits out an outage, and a query doesn't. The server still won't lower a count
    // unasked.
    own_count = await Server.counts.own_count(shot.id) catch _ { none }
    if own_count is some(own) and frames < own and not await confirm_lowering(own, frames) {
      return none
    }

    // Their count is sent even if they weren't asked, and then makes no difference.
    await Server.counts.log(@decision.seen, frames, own_count)
  }

  <form
    class="card"
    on.submit={
      tally = await log(form) else return
      form.reset()
      toasts.show(outcome(tally), kind: if tally.is_disputed { :warning } else { :success })
    }
  >
    <h2>
      if is_logged { "Log the whole count" } else { "Finished filming?" }
    </h2>
    <p class="muted">
      if is_logged {
        "Enter the shot's total, which replaces any count of yours. The shot still counts once. For just the extra frames, use “Add frames”."
      } else {
        "Log every frame that the puppets were moved for, including retakes."
      }
    </p>
    <Field label="Actual frames" name="frames" inputmode="numeric" required autocomplete="off"/>
    <button class.primary={shot.on_set is not none}>"Log frames"</button>
  </form>
}

fn confirm_lowering(own: Int, frames: Int) -> Bool {
  detail: Text = "Your count of this shot is {own.with_commas()}, and {frames.with_commas()} would replace it. Extra frames go under “Add frames”."
  await dialog.confirm(
    "Lower your count?",
    detail: detail,
    accept: "Lower my count",
    is_destructive: true,
  )
}

fn outcome(tally: Tally) -> Text {
  frames = tally.frames.with_noun("frame", "frames")
  if tally.is_disputed {
    return "The counts differ, so it's {frames} until a producer settles it."
  }

  if tally.counts.size > 1 {
    return "Someone else logged this too. It counts once, as {frames}."
  }

  "Logged {frames}."
}

// Once it's there, the form stays if someone settles or reopens the shot, so that it can say why
// frames are refused.
pub view AddFramesForm(sheet: ShotSheet) {
  live decision = calls.deciding_on(Filmed { id: sheet.shot.id, cast: sheet.shot.plan.cast })
  live takes_frames = sheet.tally?.is_settled == false
  var has_appeared = false

  task stay {
    run while @takes_frames

    @has_appeared = true
  }

  if not @takes_frames and not @has_appeared { return }
  <form
    class="card add-frames"
    on.submit={
      tally = await Server.counts.add_frames(@decision.seen, form)
      form.reset()
      toasts.show(new_total(tally), kind: if tally.is_disputed { :warning } else { :success })
    }
  >
    <h2>"Filmed a few more?"</h2>
    <p class="muted">{where_frames_go(sheet.tally)}</p>
    <Field label="Extra frames" name="extra" inputmode="numeric" required autocomplete="off"/>
    // A tick is about one count, so it's cleared when that changes.
    if @takes_frames and not sheet.is_agreed_by_user and sheet.tally is some(tally) {
      <label key={tally.frames}>
        <input type="checkbox" name="on_top_of" value="{tally.frames}" data-never-store=""/>
        "They aren't among the {tally.frames.with_commas()} that someone else logged"
      </label>
    }
    <button>"Add frames"</button>
  </form>
}

fn where_frames_go(tally: Tally?) -> Text {
  shown = tally else return "This shot has been reopened, so it has no count to add to."
  if shown.is_settled {
    return "This shot has been settled, so it takes no more frames."
  }

  "Enter just the extra frames. They go on top of the {shown.frames.with_commas()} already counted."
}

fn new_total(tally: Tally) -> Text {
  total: Text = "The shot now comes to {tally.frames.with_commas()} frames."
  if tally.is_disputed { "{total} The counts differ, and yours is the highest." } else { total }
}

pub view TallyCard(tally: Tally, cast: List<PuppetLabel>, may_produce: Bool) {
  <article class="card stack tally">
    <hgroup>
      <h2>"{tally.frames.with_noun("frame", "frames")} counted"</h2>
      <p>
        "Logged {locale.date_time(tally.logged_at)}"
        for puppet in cast { " · " <a href="/puppets/{puppet.id}">{puppet.name}</a> }
      </p>
    </hgroup>
    if tally.is_settled {
      <p class="alert success">"A producer has settled this count."</p>
    }
    <ul class="list">
      for i, count in tally.counts key i {
        <li>
          <Avatar name={count.animator}/>
          <div>{count.animator}</div>
          <span class="number">{count.frames.with_noun("frame", "frames")}</span>
        </li>
      }
    </ul>
  </article>
  if may_produce { <SettleOrReopenForm tally={tally}/> }
}

view SettleOrReopenForm(tally: Tally) {
  live decision = calls.deciding_on(tally)

  fn reopen() {
    detail = "Its counts are dropped, and it goes back in the schedule. When it's logged again, it counts as filmed after every repair so far. For a wrong number, title or puppet, use “Correct shot” instead."
    if await dialog.confirm(
      "Reopen this shot?",
      detail: detail,
      accept: "Reopen",
      is_destructive: true,
    ) {
      await Server.counts.reopen(@decision.seen)
    }
  }

  <form
    class="card"
    on.submit={
      await Server.counts.settle(@decision.seen, form)
      form.reset()
    }
  >
    <h2>"Put it right"</h2>
    <Field
      label="Final count"
      hint="Once it's settled, animators can't change it."
      name="frames"
      inputmode="numeric"
      value={tally.frames}
      required
    />
    <footer>
      <button type="button" class="ghost" on.click={await reopen()}>"Reopen shot"</button>
      <button class.primary={tally.is_disputed}>"Settle"</button>
    </footer>
  </form>
}
