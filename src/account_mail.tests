import test_tabs { BrowserTab }
import server/scenarios {
  TestClient, anonymous, checkpoint, mail_relay_address, set_peer, start, wait,
}
import ./account { mailed_code, signed_in }
import ./main { play }
import ./people
import ./reset

test "a link goes to its owner's mailbox and never to the log, even if the relay fails at first"
    with scenarios {
  trouble: scenarios.PeerResponse = each(:ok, :down, :drop, :status(451))
  play(() => {
    (admin, since) = (signed_in("admin"), checkpoint())
    set_peer("smtp", trouble)
    admin.send(Server.people.invite("ann", "ann@example.com", :animator))
    anonymous().send(Server.reset.send_link("admin@example.com"))
    wait(2s)
    set_peer("smtp", :ok)
    wait(10m)  // A mail that the relay put off is tried again after five minutes.

    for name in ["ann", "admin"] {
      expect since.places_reached(mailed_code(name, since)) == [:mail("{name}@example.com")]
    }

    expect not since.was_logged("/reset#")
  })
}

test "with a relay but no sender or no site address, a link is refused and isn't printed instead"
    with scenarios {
  settings: [Str] = [
    "ADMIN_EMAIL=admin@example.com",
    "ADMIN_PASSWORD=a-password",
    "SMTP={mail_relay_address("smtp")}",
    each("MAIL_FROM=app@example.com", "SITE_URL=https://app.example"),
  ]

  scenarios.run(main.main, settings: settings, () => {
    (admin, since) = (signed_in("admin"), checkpoint())
    inviting = Server.people.invite("ann", "ann@example.com", :animator)
    expect admin.send(inviting) fails e and e.message == "This site can't send email yet."
    expect anonymous().send(Server.reset.send_link("admin@example.com")) fails e
      and e.message == "This site can't send email yet."
    wait(20s)
    expect since.places_reached("/reset#").is_empty()
  })
}

fn invite_by_form(sender: TestClient) -> BrowserTab {
  tab = sender.open_tab("/people")
  tab.type("Their name", "ann")
  tab.type("Their email", "ann@example.com")
  tab.click("Invite")
  tab
}

test "a producer is told to hand over the link from the log, if no mail was sent"
    with scenarios, test_tabs {
  play(() => {
    (producer, _) = people.invited("pia", :producer)
    expect invite_by_form(producer).is_visible("The invitation is on its way.")

    start(["SMTP=log"])
    tab = invite_by_form(producer)
    expect not tab.is_visible("The invitation is on its way.")
    wait(8s)  // It asks them to do something, so it outlasts an ordinary notice.
    expect tab.is_visible(
      "No mail was sent. The link is in the server's log, and has to be handed over from there."
    )
  })
}
