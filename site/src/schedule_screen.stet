// The running order, with each repair in the break that it's called for.
import icons { Icon }
import extra/sortable { Sortable }
import ../../src/account
import ../../src/finished
import ../../src/schedule { ScheduledShot }
import ../../src/shots
import ./controls { Empty }
import ./layout { Studio }
import ./shot_forms { NewShotDialog }
import ./shot_row { ShotRow }

view ScheduleScreen() at "/" in Studio {
  live me = await Server.account.me()
  live order = await Server.schedule.running_order()
  live disputed = await Server.finished.disputed()
  live on_set = @order.filter(shot => shot.on_set is not none)
  live coming = @order.filter(shot => shot.on_set is none)
  var is_adding = false

  <title>"Schedule"</title>
  <header>
    <hgroup>
      <h1>"Schedule"</h1>
      <p>"Each repair is called in the last break before its part would give out."</p>
    </hgroup>
    if @me.may_produce {
      <button class="primary" on.click={@is_adding = true}>
        <Icon name={icons.plus}/>"New shot"
      </button>
    }
  </header>
  if @is_adding { <NewShotDialog on.close={@is_adding = false}/> }
  if @me.may_produce and not @disputed.is_empty() {
    <p class="alert warning row">
      "Animators have logged different counts for {@disputed.size.with_noun("shot", "shots")}."
      for shot in @disputed { <a href="/shots/{shot.id}">"Settle {shot.code}"</a> }
    </p>
  }
  if @order.is_empty() {
    <Empty icon={icons.clapperboard} title="No shots to come">
      "First the workshop "
      <a href="/puppets">"lists the puppets"</a>
      ". Then a producer adds the shots here, and the repairs appear between them."
    </Empty>
  } else {
    <Totals order={@order}/>
  }
  if not @on_set.is_empty() {
    <h2>"On set now"</h2>
    <ul class="shots on-set">
      for shot in @on_set {
        <li>
          <ShotRow shot={shot}/>
          if @me.may_animate {
            <a class="button primary" href="/shots/{shot.id}">"Log {shot.plan.code}"</a>
          }
        </li>
      }
    </ul>
  }
  if not @coming.is_empty() {
    <h2>"Coming up"</h2>
    if @me.may_produce {
      <SortableShots saved={@coming}/>
    } else {
      <ul class="shots">
        for shot in @coming { <li><ShotRow shot={shot}/></li> }
      </ul>
    }
  }
}

view SortableShots(saved: List<ScheduledShot>) {
  live moves = Server.shots.move.pending.map(call => (call.args.id, call.args.before))

  <Sortable
    class="shots"
    items={after_moves(saved, @moves)}
    id={shot => shot.id}
    name={shot => "shot {shot.plan.code}"}
    label="Coming shots"
    on.move={Server.shots.move(value.id, value.before)}
  >
    view row(shot) { <ShotRow shot={shot}/> }
  </Sortable>
}

// A shot stays where it was dropped while the move is on its way to the server.
fn after_moves(take order: List<ScheduledShot>, moves: [(Text, Text?)]) -> List<ScheduledShot> {
  for (id, before) in moves {
    moved = order.remove(order.find_where(shot => shot.id == id) else continue)
    order.insert(order.find_where(shot => shot.id == before) else order.size, moved)
  }

  order
}

view Totals(order: List<ScheduledShot>) {
  live repairs = order.sum(shot => shot.parts.count(part => part.step.is_repaired_first))
  live too_long = order.count(shot => shot.parts.any(part => part.step.is_too_long))

  <dl class="stats">
    <div><dt>"Shots to finish"</dt><dd>{order.size.with_commas()}</dd></div>
    <div>
      <dt>"Frames planned"</dt><dd>{order.sum(shot => Int(shot.plan.frames)).with_commas()}</dd>
    </div>
    <div><dt>"Repairs called"</dt><dd>{@repairs.with_commas()}</dd></div>
    <div><dt>"Shots too long"</dt><dd class.danger={@too_long > 0}>"{@too_long}"</dd></div>
  </dl>
}
