// One shot: what it will do to each part, and where it's started and logged.
import ../../src/account
import ../../src/overruns
import ../../src/rows { Margin }
import ../../src/schedule { PartInShot, ScheduledShot, ShotSheet }
import ../../src/visits { Visit }
import ./layout { Studio }
import ./shot_actions { CorrectButton, PutBackButton, ShotMenu, StartButton }
import ./shot_counts { AddFramesForm, LogForm, TallyCard }
import ./warnings { Flags, RepairBreak, VisitBreak }
import ./wear_meter { WearMeter }

view ShotScreen(id: Text) at "/shots/{id}" in Studio {
  live me = await Server.account.me()
  live sheet = await Server.schedule.sheet(id)
  live planned = await Server.visits.before_shot(id)
  live margin = await Server.overruns.margin()
  live shot = @sheet.shot
  live plan = @shot.plan

  <title>"Shot {@plan.code}"</title>
  <header>
    <span class="slate">{@plan.code}</span>
    <hgroup>
      <h1>
        if @plan.title.is_blank() { "Shot {@plan.code}" } else { {@plan.title} }
      </h1>
      <p class="summary">
        if @shot.on_set is some(on_set) {
          "On set with {on_set.animator}"
        } else if @sheet.tally is none {
          "Coming up"
        } else {
          "Finished"
        }
        " · {@plan.frames.with_noun("frame", "frames")} planned"
      </p>
    </hgroup>
    if @me.may_animate and @sheet.readiness is some(readiness) {
      <StartButton readiness={readiness}/>
    }
    if @sheet.may_put_back and @shot.on_set is some(on_set) { <PutBackButton on_set={on_set}/> }
    if @me.may_produce and @sheet.tally is none { <ShotMenu shot={@shot}/> }
    if @me.may_produce { <CorrectButton shot={@shot} tally={@sheet.tally}/> }
  </header>
  <Warnings sheet={@sheet} planned={@planned} margin={@margin}/>
  <div class="sheet">
    <div class="stack">
      if @sheet.tally is some(tally) {
        <TallyCard tally={tally} cast={@shot.cast} may_produce={@me.may_produce}/>
      } else {
        <ProjectedWear shot={@shot}/>
      }
    </div>

    if @me.may_animate {
      <div class="stack counting">
        // This stays when someone else logs the shot, so a second animator keeps what they've
        // typed.
        if @sheet.tally?.is_settled != true {
          <LogForm shot={@shot} is_logged={@sheet.tally is not none}/>
        }
        <AddFramesForm sheet={@sheet}/>
      </div>
    }
  </div>
}

view Warnings(sheet: ShotSheet, planned: List<Visit>, margin: Margin) {
  <RepairBreak shot={sheet.shot}/>
  for visit in planned key visit.puppet.id {
    <VisitBreak visit={visit} note="It allows for the margin of {margin}%."/>
  }
  <Flags shot={sheet.shot}/>
  if sheet.tally?.is_disputed == true {
    <p class="alert warning">
      "The counts differ. The highest is used until a producer settles it."
    </p>
  }
}

view ProjectedWear(shot: ScheduledShot) {
  if shot.cast.is_empty() {
    <p class="empty">"No puppets are in this shot, so it wears nothing."</p>
  }
  for puppet in shot.cast {
    <article class="card stack">
      <hgroup>
        <h2><a href="/puppets/{puppet.id}">{puppet.name}</a></h2>
        <small class="muted">"Wear at the end of this shot, if all goes to schedule"</small>
      </hgroup>
      for part in shot.parts if part.puppet.id == puppet.id { <ProjectedPart part={part}/> }
    </article>
  }
}

view ProjectedPart(part: PartInShot) {
  <div>
    <WearMeter name={part.name} wear={part.step.wear_at_end} allowance={part.allowance}/>
    if part.step.is_repaired_first {
      <small class="warning">
        "Needs a repair first, since it arrives with {part.step.wear_at_break.with_commas()}"
      </small>
    }
  </div>
}
