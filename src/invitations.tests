// What becomes of an invitation when its sender is disabled, or is given a lower role.
import tasks
import test_tabs
import server/scenarios { TestClient, anonymous, checkpoint, kill, set_peer, start, wait }
import ./account
import ./helpers/accounts { invite, invited, joins_by, signed_in }
import ./main { play }
import ./people
import ./reset

fn names_in_people(staff: TestClient) -> List<Text> {
  staff.send(Server.people.list()).map(it => it.name).sorted()
}

test "an admin who is disabled or demoted can't come back by an invitation that they sent"
    with scenarios {
  play(() => {
    (first, (second, id)) = (signed_in("admin"), invited("ada", :admin))
    [ann, _, cy] = ["ann", "bo", "cy"].map(name => invite(second, name, :admin)) else never
    expect joins_by(ann)
    bo = invite(first, "bo", :admin)

    is_disabled = each(true, false)
    for is_out in [true, false] {
      if is_disabled {
        first.send(Server.people.set_disabled(id, is_out))
      } else {
        first.send(Server.people.set_role(id, if is_out { :producer } else { :admin }))
      }

      expect not joins_by(cy)
      expect names_in_people(first) == ["Admin", "ada", "ann", "bo"]
    }

    expect joins_by(bo)
    for name in ["ann", "bo"] {
      expect signed_in(name).send(Server.account.me()).role == :admin
    }
  })
}

test "a withdrawn invitation isn't mailed late, or when its address asks for a new link"
    with scenarios {
  play(() => {
    (first, (second, id)) = (signed_in("admin"), invited("ada", :admin))
    _ = invite(second, "ann", :admin)
    set_peer("smtp", :down)
    _ = second.send(Server.people.invite("bo", "bo@example.com", :admin))
    _ = first.send(Server.people.invite("cy", "cy@example.com", :admin))
    wait(2s)
    first.send(Server.people.set_disabled(id, true))

    since = checkpoint()
    set_peer("smtp", :ok)
    wait(15m)
    _ = anonymous().send(Server.reset.send_link("ann@example.com"))
    wait(20s)
    expect since.places_reached("/reset#") == [:mail("cy@example.com")]
  })
}

test "an admin is disabled just as they invite one person, and as another joins" with scenarios {
  play(() => {
    (first, (second, id)) = (signed_in("admin"), invited("ada", :admin))
    code = invite(second, "ann", :admin)
    simulate(only: [], () => {
      (_, _, has_joined) = tasks.all(
        () => first.send(Server.people.set_disabled(id, true)),
        () => second.post_call(Server.people.invite("bo", "bo@example.com", :admin)),
        () => joins_by(code),
      )
      expect names_in_people(first).join(" ")
        == if has_joined { "Admin ada ann" } else { "Admin ada" }
    })
  })
}

test "after a crash, either the sender is disabled and their invitation has gone, or neither"
    with scenarios {
  play(() => {
    (first, (second, id)) = (signed_in("admin"), invited("ada", :admin))
    code = invite(second, "ann", :admin)
    _ = simulate(() => first.post_call(Server.people.set_disabled(id, true)))
    kill()
    start([])
    is_disabled = first.send(Server.people.list()).any(it => it.is_disabled)
    expect joins_by(code) != is_disabled
  })
}

test "People says that a sender's invitations go, and then shows that they have"
    with scenarios, test_tabs {
  play(() => {
    _ = invite(invited("pia", :producer).0, "ann", :animator)
    tab = signed_in("admin").open_tab("/people")
    expect tab.is_visible("ann@example.com")
    expect tab.screen().contains("withdraws every unused invitation that they sent")
    tab.click("More for pia@example.com")
    expect tab.is_visible("Disabling them, or a lower role, withdraws their unused invitations.")
    tab.click(each("Disable", "Make animator"))
    expect tab.is_visible("pia@example.com") and not tab.is_visible("ann@example.com")
  })
}
