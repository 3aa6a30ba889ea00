// What the server saves, and the rules that it follows. Rows are held in memory, and each change is
// synced to a log on disk before the reply is sent.
import server/members
import server/saved_state
import server/store
import ./indexes { PartIndexes, PuppetIndexes, ShotIndexes }
import ./roles { Role }
import ./rows { Margin, Part, Puppet, Repair, Shot }
import ./shot_rules

// A form shows the message that follows each `where`.
pub type UserName = Text
  where not it.is_blank() and it.char_count() <= 100, "Enter a name of up to 100 characters."

pub type State {
  // By user id. Show these to others, and not email addresses.
  pub names: store.Table<Text, UserName> = store.Table(),

  // By user id, the id of whoever last invited them. It isn't known for the oldest invitations.
  pub inviters: store.Table<Text, Text> = store.Table(),

  // These three are by id.
  pub puppets: store.Table<Text, Puppet, store.InMemory, PuppetIndexes> = store.Table(),
  pub parts: store.Table<Text, Part, store.InMemory, PartIndexes> = store.Table(),
  pub shots: store.Table<Text, Shot, store.InMemory, ShotIndexes> = store.Table(),

  // By the part's id and the break, so a repair can't be within a shot, or be recorded twice. A
  // break goes by the log number of the shot before it, and the one before all the shots is 0.
  pub repairs: store.Table<(Text, Int), Repair> = store.Table(),
  pub last_log_number: Int = 0,
  pub margin: Margin = 0,
}

pub State is store.Tables

pub const database = saved_state.Database<State>.new()

// Users sign in with an email address that they've shown is theirs. Their session is in a cookie.
pub const store_options: saved_state.Options = saved_state.Options {
  members: members.Options {
    token_transport: :cookie,
    names: :confirmed_emails,
    // So that an admin who leaves can be removed by another.
    top_role: Role.admin.rank(),
  },
}

pub State is saved_state.Stored {
  keeps_members = true
  keeps_jobs = true
  staff_role = Role.producer.rank()  // The lowest rank for an export that takes `Staff`.

  // This runs after every change, whichever mutation or job made it. If a rule is broken, nothing
  // is saved.
  //
  // Each rule's answer has a name because Stet wants it in a `proved require` on the next line.
  // That never runs, but has `stet prove` show that no mutation or job can break the rule. A
  // function only passes such lines on to its callers if it has one of its own, so the rules for
  // people are here, and not in a group like the film's.
  fn rules(before: State, after: State, edit tx: saved_state.Tx) {
    // A new field won't compile until it's listed here, so that it isn't left with no rules.
    State {
      names,
      inviters,
      puppets: _,
      parts: _,
      shots: _,
      repairs: _,
      last_log_number: _,
      margin: _,
    } = after

    own_name = tx.keeps_rule(
      "only a producer or an admin can set someone else's name",
      names.all_changes(before.names, (member_id, _, _) => member_id == tx.user_id)
        or tx.role >= Role.producer.rank(),
    )
    proved require own_name

    own_invitations = tx.keeps_rule(
      "nobody invites in someone else's name",
      inviters.all_changes(
        before.inviters,
        (_, _, inviter) => inviter is none or inviter == tx.user_id,
      ),
    )
    proved require own_invitations

    rules_for_roles(before, after, edit tx)
    rules_for_shots_on_set(before, after, edit tx)
    rules_for_counts(before, after, edit tx)
    rules_for_the_log(before, after, edit tx)
  }

  // No row is left pointing at one that has gone.
  fn invariants(before: State, after: State, edit checks: saved_state.Checks) {
    State { puppets, parts, shots, repairs, .. } = after

    have_puppets = parts.all_new_values(before.parts, part => part.puppet_id, id => puppets.has(id))
      and shots.all_new_values(
        before.shots,
        shot => shot.plan.cast,
        cast => cast.all(id => puppets.has(id)),
      )
      and puppets.all_changes(before.puppets, (id, _, puppet) => {
        puppet is not none
          or (parts.count_by(it => it.puppet, id) == 0 and shots.count_by(it => it.puppet, id) == 0)
      })

    checks.guard_rule("the puppets of each part and shot exist", have_puppets)

    have_parts = repairs.all_changes(
      before.repairs,
      (key, _, repair) => repair is none or parts.has(key.0),
    )
      and parts.all_changes(
        before.parts,
        (id, _, part) => part is not none or repairs.count_under(id) == 0,
      )
    checks.guard_rule("a repair's part exists", have_parts)
  }
}

fn rules_for_roles(before: State, after: State, edit tx: saved_state.Tx) {
  by_workshop = tx.keeps_rule(
    "only the workshop changes puppets, parts and repairs",
    acts_as(tx.role, :workshop) or spares_workshop(before, after),
  )
  proved require by_workshop

  by_producer = tx.keeps_rule(
    "only a producer plans, corrects, settles or reopens a shot",
    acts_as(tx.role, :producer) or all_shots(before, after, shot_rules.spares_producers_work),
  )
  proved require by_producer

  producers_margin = tx.keeps_rule(
    "only a producer sets the margin",
    acts_as(tx.role, :producer) or after.margin == before.margin,
  )
  proved require producers_margin

  by_animator = tx.keeps_rule(
    "only an animator starts or logs a shot",
    acts_as(tx.role, :animator)
      or all_shots(before, after, (was, now) => not shot_rules.is_animators_work(was, now)),
  )
  proved require by_animator
}

fn rules_for_shots_on_set(before: State, after: State, edit tx: saved_state.Tx) {
  own_starts = tx.keeps_rule(
    "nobody starts a shot in someone else's name",
    all_shots(before, after, (was, now) => shot_rules.starts_in_own_name(was, now, tx.user_id)),
  )
  proved require own_starts

  may_put_back = tx.keeps_rule(
    "only a producer or its own animator puts a shot back",
    acts_as(tx.role, :producer) or all_shots(before, after, (was, now) => {
      animator_id = shot_rules.taken_off_set(was, now) else return true
      animator_id == tx.user_id and acts_as(tx.role, :animator)
    }),
  )
  proved require may_put_back

  fixed_casts = tx.keeps_rule(
    "a shot on set isn't removed or given other puppets",
    all_shots(before, after, shot_rules.keeps_cast_on_set),
  )
  proved require fixed_casts
}

fn rules_for_counts(before: State, after: State, edit tx: saved_state.Tx) {
  own_counts = tx.keeps_rule(
    "nobody logs in someone else's name",
    all_shots(before, after, (was, now) => shot_rules.keeps_others_counts(was, now, tx.user_id)),
  )
  proved require own_counts

  one_count = tx.keeps_rule(
    "an animator has one count of a shot",
    all_shots(before, after, shot_rules.keeps_one_count_each),
  )
  proved require one_count

  last_word = tx.keeps_rule(
    "a settled shot takes no more counts",
    all_shots(before, after, shot_rules.keeps_settled_counts),
  )
  proved require last_word
}

fn rules_for_the_log(before: State, after: State, edit tx: saved_state.Tx) {
  fixed_plans = tx.keeps_rule(
    "a finished shot isn't edited or removed, except by a correction alone",
    after.shots.all_changes(before.shots, (id, was, now) => {
      if shot_rules.keeps_finished_plan(was, now) { return true }
      shot_rules.is_correction(was, now)
        and spares_workshop(before, after)
        and after.shots.all_changes(before.shots, (other_id, _, _) => other_id == id)
    }),
  )
  proved require fixed_plans

  logged_once = tx.keeps_rule(
    "a shot has one place in the log",
    after.last_log_number >= before.last_log_number and all_shots(before, after, (was, now) => {
      shot_rules.has_one_place_in_log(was, now, before.last_log_number, after.last_log_number)
    }),
  )
  proved require logged_once

  past_breaks = tx.keeps_rule(
    "a repair never clears wear that's still to come",
    after.repairs.all_changes(
      before.repairs,
      (key, _, repair) => repair is none or key.1 <= before.last_log_number,
    ),
  )
  proved require past_breaks
}

// Whether each shot that was added, edited or removed passes the test, as it was and as it is now.
fn all_shots(before: State, after: State, passes: fn(Shot?, Shot?) -> Bool) -> Bool {
  after.shots.all_changes(before.shots, (_, was, now) => passes(was, now))
}

fn spares_workshop(before: State, after: State) -> Bool {
  after.puppets.all_changes(before.puppets, (_, _, _) => false)
    and after.parts.all_changes(before.parts, (_, _, _) => false)
    and after.repairs.all_changes(before.repairs, (_, _, _) => false)
}

fn acts_as(rank: Int, role: Role) -> Bool { rank == role.rank() or rank == Role.admin.rank() }
