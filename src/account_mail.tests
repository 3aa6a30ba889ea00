import test_tabs { BrowserTab }
import server/scenarios {
  TestClient, anonymous, checkpoint, mail_relay_address, set_peer, start, wait,
}
import ./helpers/accounts { invited, mailed_code, signed_in }
import ./main { play }
import ./people
import ./reset

test "a link goes to its owner's mailbox and never to the log, even if the relay fails at first"
    with scenarios {
  trouble: scenarios.PeerResponse = each(:ok, :down, :drop, :status(451))
  play(() => {
    (admin, since) = (signed_in("admin"), checkpoint())
    set_peer("smtp", trouble)
    _ = admin.send(Server.people.invite("ann", "ann@example.com", :animator))
    _ = anonymous().send(Server.reset.send_link("admin@example.com"))
    wait(2s)
    set_peer("smtp", :ok)
    wait(10m)  // A mail that the relay put off is tried again after five minutes.

    for name in ["ann", "admin"] {
      expect since.places_reached(mailed_code(name, since)) == [:mail("{name}@example.com")]
    }

    expect not since.was_logged("/reset#")
  })
}

test "with a relay but no sender or no site address, a link is refused and isn't printed instead"
    with scenarios {
  settings: [Str] = [
    "ADMIN_EMAIL=admin@example.com",
    "ADMIN_PASSWORD=a-password",
    "SMTP={mail_relay_address("smtp")}",
    each("MAIL_FROM=app@example.com", "SITE_URL=https://app.example"),
  ]

  scenarios.run(main.main, settings: settings, () => {
    (admin, since) = (signed_in("admin"), checkpoint())
    inviting = Server.people.invite("ann", "ann@example.com", :animator)
    expect admin.send(inviting) fails e and e.message == "This site can't send email yet."
    expect anonymous().send(Server.reset.send_link("admin@example.com")) fails e
      and e.message == "This site can't send email yet."
    wait(20s)
    expect since.places_reached("/reset#").is_empty()
  })
}

fn invite_by_form(sender: TestClient) -> BrowserTab {
  tab = sender.open_tab("/people")
  tab.type("Their name", "ann")
  tab.type("Their email", "ann@example.com")
  tab.click("Invite")
  tab
}

test "a producer is told to hand over the link from the log, if no mail was sent"
    with scenarios, test_tabs {
  play(() => {
    (producer, _) = invited("pia", :producer)
    expect invite_by_form(producer).is_visible("The invitation is on its way.")

    start(["SMTP=log"])
    tab = invite_by_form(producer)
    expect not tab.is_visible("The invitation is on its way.")
    wait(8s)  // It asks them to do something, so it outlasts an ordinary notice.
    expect tab.is_visible(
      "No mail was sent. The link is in the server's log, and has to be handed over from there."
    )
  })
}

fn ask_for_link(email: Str) -> BrowserTab {
  tab = anonymous().open_tab("/forgot-password")
  tab.type("Email", email)
  tab.click("Send a link")
  tab
}

fn logged_code(since: scenarios.Checkpoint) -> Text {
  line = since.log_lines().first_where(it => it.contains("/reset#")) else panic("none was logged")
  (line.cut('#').1 else never).cut('"').0
}

test "each form that sends a link says where it really went, and never gets the link"
    with scenarios, test_tabs {
  set_time_limit(3m)
  play(() => {
    if each(true, false) { start(["SMTP=log"]) }
    (admin, since) = (signed_in("admin"), checkpoint())
    name = each("admin", "ann")
    tab = if name == "admin" { ask_for_link("admin@example.com") } else { invite_by_form(admin) }
    shown = tab.screen()
    wait(2s)

    [place] = since.places_reached("/reset#") else panic("a link goes to just one place")
    expect shown.contains("on its way") == (place is :mail(_))
    expect shown.contains("No mail was sent") == (place is :log)
    expect shown.contains("server's log") == (place is :log)
    code = if place is :log { logged_code(since) } else { mailed_code(name, since) }
    expect not tab.received_text().contains(code)
  })
}
