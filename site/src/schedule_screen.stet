// The running order, with each call, or else each visit, in its break.
import icons { Icon }
import extra/sortable { Sortable }
import ../../src/account { Me }
import ../../src/finished
import ../../src/schedule { ScheduledShot }
import ../../src/shots
import ../../src/visits { Visit }
import ./controls { Empty }
import ./layout { Studio }
import ./shot_forms { NewShotDialog }
import ./shot_row { ShotRow }

table Shown | label: Str | summary: Str {
  calls     | "Calls"    | "Each repair is called in the last break before its part would give out."
  visits    | "Visits"   | "Each puppet's repairs are gathered into as few breaks as they can be."
}

view ScheduleScreen(edit show: Shown = :calls) at "/" in Studio {
  live me = await Server.account.me()
  live order = await Server.schedule.running_order()
  live disputed = await Server.finished.disputed()
  var is_adding = false

  <title>"Schedule"</title>
  <header>
    <hgroup>
      <h1>"Schedule"</h1>
      <p>{@show.summary}</p>
    </hgroup>
    <div class="segmented" role="group" aria-label="Show in the breaks">
      for choice in Shown.all {
        <button
          aria-label="Show {choice.name}"
          aria-pressed={@show == choice}
          on.click={@show = choice}
        >
          {choice.label}
        </button>
      }
    </div>
    if @me.may_produce {
      <button class="primary" on.click={@is_adding = true}>
        <Icon name={icons.plus}/>"New shot"
      </button>
    }
  </header>
  if @is_adding { <NewShotDialog on.close={@is_adding = false}/> }
  if @me.may_produce and not @disputed.is_empty() {
    <p class="alert warning row">
      "Animators have logged different counts for {@disputed.size.with_noun("shot", "shots")}."
      for shot in @disputed { <a href="/shots/{shot.id}">"Settle {shot.code}"</a> }
    </p>
  }
  if @order.is_empty() {
    <Empty icon={icons.clapperboard} title="No shots to come">
      "First the workshop "
      <a href="/puppets">"lists the puppets"</a>
      ". Then a producer adds the shots here, and the repairs appear between them."
    </Empty>
  } else if @show is :visits {
    <OrderWithVisits me={@me} order={@order}/>
  } else {
    <Order me={@me} order={@order} planned={none}/>
  }
}

// The visits are only fetched while they're shown.
view OrderWithVisits(me: Me, order: List<ScheduledShot>) {
  live sheet = Server.visits.sheet()

  if @sheet is some(sheet) {
    <Order me={me} order={order} planned={by_shot(sheet.visits)}/>
  }
}

// By the id of the shot that they're before.
type VisitsByShot = Map<Text, List<Visit>>

fn by_shot(all: [Visit]) -> VisitsByShot {
  var found = VisitsByShot()
  for visit in all { found.get_or_insert(visit.before.id, []).push(visit) }
  found
}

fn visits_before(shot: ScheduledShot, planned: VisitsByShot?) -> List<Visit>? {
  planned.map(all => all.get(shot.id) else [])
}

// If there are `planned` visits, they take the place of the calls.
view Order(me: Me, order: List<ScheduledShot>, planned: VisitsByShot?) {
  live on_set = order.filter(shot => shot.on_set is not none)
  live coming = order.filter(shot => shot.on_set is none)

  <Totals order={order} planned={planned}/>
  if not @on_set.is_empty() {
    <h2>"On set now"</h2>
    <ul class="shots on-set">
      for shot in @on_set {
        <li>
          <ShotRow shot={shot} visits={visits_before(shot, planned)}/>
          if me.may_animate {
            <a class="button primary" href="/shots/{shot.id}">"Log {shot.plan.code}"</a>
          }
        </li>
      }
    </ul>
  }
  if not @coming.is_empty() {
    <h2>"Coming up"</h2>
    if me.may_produce {
      <SortableShots saved={@coming} planned={planned}/>
    } else {
      <ul class="shots">
        for shot in @coming {
          <li><ShotRow shot={shot} visits={visits_before(shot, planned)}/></li>
        }
      </ul>
    }
  }
}

view SortableShots(saved: List<ScheduledShot>, planned: VisitsByShot?) {
  live moves = Server.shots.move.pending.map(call => (call.args.id, call.args.before))

  <Sortable
    class="shots"
    items={after_moves(saved, @moves)}
    id={shot => shot.id}
    name={shot => "shot {shot.plan.code}"}
    label="Coming shots"
    on.move={Server.shots.move(value.id, value.before)}
  >
    view row(shot) {
      <ShotRow shot={shot} visits={visits_before(shot, planned)}/>
    }
  </Sortable>
}

// A shot stays where it was dropped while the move is on its way to the server.
fn after_moves(take order: List<ScheduledShot>, moves: [(Text, Text?)]) -> List<ScheduledShot> {
  for (id, before) in moves {
    moved = order.remove(order.find_where(shot => shot.id == id) else continue)
    order.insert(order.find_where(shot => shot.id == before) else order.size, moved)
  }

  order
}

view Totals(order: List<ScheduledShot>, planned: VisitsByShot?) {
  live repairs = order.sum(shot => shot.parts.count(part => part.step.is_repaired_first))
  live too_long = order.count(shot => shot.parts.any(part => part.step.is_too_long))

  <dl class="stats">
    <div><dt>"Shots to finish"</dt><dd>{order.size.with_commas()}</dd></div>
    <div>
      <dt>"Frames planned"</dt><dd>{order.sum(shot => Int(shot.plan.frames)).with_commas()}</dd>
    </div>
    if planned is some(all) {
      <div>
        <dt>"Visits planned"</dt>
        <dd>{all.values().sum(visits => Int(visits.size)).with_commas()}</dd>
      </div>
    } else {
      <div><dt>"Repairs called"</dt><dd>{@repairs.with_commas()}</dd></div>
    }
    <div><dt>"Shots too long"</dt><dd class.danger={@too_long > 0}>"{@too_long}"</dd></div>
  </dl>
}
