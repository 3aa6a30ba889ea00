// What becomes of an invitation when its sender is disabled, or is given a lower role.
import server/scenarios { TestClient, anonymous, checkpoint }
import ./account { mailed_code, signed_in }
import ./main { play }
import ./people { invited }
import ./reset
import ./roles { Role }

// Returns the code in their link.
pub fn invite(sender: TestClient, name: Str, role: Role) -> Text {
  since = checkpoint()
  sender.send(Server.people.invite(name, "{name}@example.com", role))
  mailed_code(name, since)
}

pub fn joins_by(code: Str) -> Bool {
  anonymous().send(Server.reset.set_password(code, "a-password")) catch refusal {
    expect refusal.code == "bad-link"
    return false
  }

  true
}

fn names_in_people(staff: TestClient) -> List<Text> {
  staff.send(Server.people.list()).map(it => it.name).sorted()
}

test "an admin who is disabled or demoted can't come back by an invitation that they sent"
    with scenarios {
  play(() => {
    (first, (second, id)) = (signed_in("admin"), invited("ada", :admin))
    [ann, _, cy] = ["ann", "bo", "cy"].map(name => invite(second, name, :admin)) else never
    expect joins_by(ann)
    bo = invite(first, "bo", :admin)

    is_disabled = each(true, false)
    for is_out in [true, false] {
      if is_disabled {
        first.send(Server.people.set_disabled(id, is_out))
      } else {
        first.send(Server.people.set_role(id, if is_out { :producer } else { :admin }))
      }

      expect not joins_by(cy)
      expect names_in_people(first) == ["Admin", "ada", "ann", "bo"]
    }

    expect joins_by(bo)
    for name in ["ann", "bo"] {
      expect signed_in(name).send(Server.account.me()).role == :admin
    }
  })
}
