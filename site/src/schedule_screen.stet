// The running order, with each repair in the break that it's called for.
import icons
import ../../src/account
import ../../src/schedule { ScheduledShot }
import ./controls { Empty }
import ./layout { Studio }
import ./shot_row { ShotRow }

view ScheduleScreen() at "/" in Studio {
  live me = await Server.account.me()
  live order = await Server.schedule.running_order()
  live on_set = @order.filter(shot => shot.on_set is not none)
  live coming = @order.filter(shot => shot.on_set is none)

  <title>"Schedule"</title>
  <header>
    <hgroup>
      <h1>"Schedule"</h1>
      <p>"Each repair is called in the last break before its part would give out."</p>
    </hgroup>
  </header>
  if @order.is_empty() {
    <Empty icon={icons.clapperboard} title="No shots to come">
      "First the workshop "
      <a href="/puppets">"lists the puppets"</a>
      ". Then a producer adds the shots here, and the repairs appear between them."
    </Empty>
  } else {
    <Totals order={@order}/>
  }
  if not @on_set.is_empty() {
    <h2>"On set now"</h2>
    <ul class="shots on-set">
      for shot in @on_set { <li><ShotRow shot={shot}/></li> }
    </ul>
  }
  if not @coming.is_empty() {
    <h2>"Coming up"</h2>
    <ul class="shots coming">
      for shot in @coming { <li><ShotRow shot={shot}/></li> }
    </ul>
  }
}

view Totals(order: List<ScheduledShot>) {
  live repairs = order.sum(shot => shot.parts.count(part => part.step.is_repaired_first))
  live too_long = order.count(shot => shot.parts.any(part => part.step.is_too_long))

  <dl class="stats">
    <div><dt>"Shots to finish"</dt><dd>{order.size.with_commas()}</dd></div>
    <div>
      <dt>"Frames planned"</dt><dd>{order.sum(shot => Int(shot.plan.frames)).with_commas()}</dd>
    </div>
    <div><dt>"Repairs called"</dt><dd>{@repairs.with_commas()}</dd></div>
    <div><dt>"Shots too long"</dt><dd class.danger={@too_long > 0}>"{@too_long}"</dd></div>
  </dl>
}
