// Compares People, and who can join, with a plain guest list. It's written from NOTES.md.
import random { Rng }
import server/scenarios
import ./helpers/accounts { invite, joins_by, signed_in }
import ./main { play }
import ./people
import ./roles { Role }

const names: List<Text> = ["admin", "ann", "bo", "cy", "di", "ed", "flo", "gus"]

type Act = invite(Role) | withdraw | set_role(Role) | disable | enable

// `sender` is none once they've joined. Disabling someone who is only invited ends their link.
data Guest { role: Role, sender: Text? = none, has_link: Bool = false, is_disabled: Bool = false }

type GuestList = Map<Text, Guest>

// Returns whether the server should accept this from `actor`, who is a producer or an admin.
fn note(edit guests: GuestList, actor: Str, act: Act, name: Str) -> Bool {
  is_admin = guests[actor].role == :admin
  found = copy guests.get(name)
  if name == actor or (found?.role is some(:producer | :admin) and not is_admin) { return false }
  if act is :invite(role) {
    if role is :producer | :admin and not is_admin { return false }
    if found is some(it) and (it.sender is none or it.is_disabled) { return false }
    guests[name] = Guest { role, sender: actor, has_link: true }
    return true
  }

  guest = found else return false
  match act {
    :withdraw if guest.sender is not none => guests.retain((other, _) => other != name)
    :set_role(role) if is_admin => guests[name].role = role
    :disable => guests[name] = Guest { ..guest, has_link: false, is_disabled: true }
    :enable => guests[name].is_disabled = false
    else => return false
  }

  if act == :disable or (act is :set_role(role) and role.rank() < guest.role.rank()) {
    guests.retain((_, other) => other.sender != name)
  }

  true
}

// Each name's latest account and link. One that has been withdrawn stays, so that it's tried.
data Office { ids: Map<Text, Text> = Map(), codes: Map<Text, Text> = Map() }

fn Office.send(edit self, actor: Str, act: Act, name: Str) {
  (client, id) = (signed_in(actor), Text(@ids.get(name) else "nobody"))
  match act {
    :invite(role) => @codes[name] = invite(client, name, role)
    :withdraw => client.send(Server.people.withdraw(id))
    :set_role(role) => client.send(Server.people.set_role(id, role))
    :disable | :enable => client.send(Server.people.set_disabled(id, act == :disable))
  }
}

fn Office.accepts(edit self, actor: Str, act: Act, name: Str) -> Bool {
  @send(actor, act, name) catch refusal {
    expect refusal.kind is :forbidden | :not_found | :invalid
    return false
  }

  true
}

fn Office.compare(edit self, reader: Str, guests: GuestList) {
  everyone = signed_in(reader).send(Server.people.list())
  for person in everyone { @ids[person.email.cut('@').0] = person.id }
  listed = everyone.map(it => (it.email, it.role, it.is_invited, it.is_disabled))
  expected =
    guests.map((name, it) => ("{name}@example.com", it.role, it.sender is not none, it.is_disabled))
  expect listed.sorted_by(it => it.0) == expected.sorted_by(it => it.0)
}

fn draw_staff(edit rng: Rng, guests: GuestList) -> Text {
  staff = guests.keys().filter(name => {
    Guest { role, sender, is_disabled, .. } = guests[name]
    role is :producer | :admin and sender is none and not is_disabled
  })

  staff[rng.below(staff.size)]
}

fn draw_act(edit rng: Rng) -> Act {
  role = Role.all[rng.below(Role.all.size)]
  acts: List<Act> = [
    :invite(role), :invite(role), :invite(:admin), :withdraw, :set_role(role), :set_role(:admin),
    :disable, :enable,
  ]

  acts[rng.below(acts.size)]
}

test "just the invitations on the guest list are in People, and can be used" (seed: u16)
    with scenarios {
  set_time_limit(5m)
  play(() => {
    var rng = random.new(seed), office = Office {}, guests = GuestList()
    guests["admin"] = Guest { role: :admin }
    for _ in 0..150 {
      (actor, name) = (draw_staff(edit rng, guests), names[rng.below(names.size)])
      office.compare(actor, guests)
      if rng.below(6) == 0 and office.codes.get(name) is some(code) {
        may_join = guests.get(name)?.has_link == true
        expect joins_by(code) == may_join
        if may_join { guests[name] = Guest { role: guests[name].role } }
      } else {
        act = draw_act(edit rng)
        expect (act, office.accepts(actor, act, name)) == (act, note(edit guests, actor, act, name))
      }
    }
  })
}
