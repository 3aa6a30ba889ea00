import test_tabs { BrowserTab, css, open_tab }
import server/scenarios { Reply, TestClient, anonymous, as_user, becomes_true, checkpoint }
import ./helpers/accounts { invited, mailed_code, sign_in_by_form }
import ./helpers/films { film_first_shot }
import ./main { play }

// `Server.FILE.NAME(…)` makes the call that the page would. A client's `send` sends it and returns
// the result, or fails as it would on the page. `post_call` returns the whole reply.
pub fn joined(name: Str) -> TestClient {
  if not anyone_may_join { return invited(name).0 }
  since = checkpoint()
  _ = post_join(name, none)
  as_user(name).with_login(post_join(name, mailed_code(name, since)))
}

fn post_join(name: Str, code: Text?) -> Reply {
  anonymous().post_call(Server.account.join(name, "{name}@example.com", "a-password", code))
}

pub fn join_by_form(tab: BrowserTab, name: Str) {
  if not anyone_may_join {
    _ = invited(name)
    return sign_in_by_form(tab, name, "a-password")
  }

  tab.click("Create an account")
  tab.type("Email", "{name}@example.com")
  tab.type("Name", name)
  tab.type("Password", "a-password")
  since = checkpoint()
  tab.click("Join")
  tab.type("Code", mailed_code(name, since))
  tab.click("Join")
}

test "signing in takes the right password, which its owner can change" with scenarios, test_tabs {
  play(() => {
    (_, tab) = (joined("ann"), open_tab("/"))
    sign_in_by_form(tab, "ann", "a-wrong-one")
    expect tab.is_visible("Those details don't match an account.")
    sign_in_by_form(tab, "ann", "a-password")
    tab.visit("/account")
    tab.type("Current password", "a-password")
    tab.type("New password", "another-password")
    tab.click("Change password")
    expect tab.is_visible("Your password has been changed.")
  })
}

test "nobody joins without the code that was mailed to their address" with scenarios {
  play(() => {
    since = checkpoint()
    _ = post_join("ann", none)
    code = if anyone_may_join { mailed_code("ann", since) } else { "" }
    refusal = if anyone_may_join { "That code is wrong" } else { "You need an invitation" }
    expect post_join("bo", code).contains(refusal)
    expect anonymous().send(Server.account.sign_in("bo@example.com", "a-password")) fails _
  })
}

test "a visitor gets the sign-in form, and can't join" with scenarios, test_tabs {
  play(() => {
    _ = film_first_shot()
    tab = anonymous().open_tab("/calls")
    expect tab.is_visible("New to the studio? Ask your producer for an invitation.")
    expect tab.texts(css("button, a")) == ["Sign in", "Forgot your password?"]
    reply = post_join("cy", none)
    expect reply.status() == 403 and reply.text_at("message") == "You need an invitation to join."
  })
}

test "a session that ends hides the film, and what was typed is there after signing in"
    with scenarios, test_tabs {
  play(() => {
    (crew, film) = film_first_shot()
    tab = crew.ann.open_tab("/shots/{film.shots[1]}")
    tab.type("Actual frames", "190")
    expect crew.ann.post("/_calls/sign_out", "").status() == 204
    expect becomes_true(1m, () => tab.is_visible("Your session has ended."))
    for secret in ["020", "Fox", "Tail", "190"] {
      expect not tab.screen().contains(secret) and not tab.title().contains(secret)
    }

    sign_in_by_form(tab, "ann", "a-password")
    expect tab.value("Actual frames") == "190"
  })
}
