import json
import test_tabs { css, open_tab }
import server/scenarios { Reply, anonymous, becomes_true }
import ./helpers/accounts { invited, sign_in_by_form }
import ./helpers/films { film_first_shot }
import ./main { play }

// The page has no such request, so it's written out as any other caller would send it.
fn post_join(name: Str, code: Text?) -> Reply {
  body = json.fill(
    `{"name": ?, "email": ?, "password": "a-password", "code": ?}`,
    name,
    "{name}@example.com",
    code,
  )
  anonymous().post("/_calls/account/join", body)
}

test "signing in takes the right password, which its owner can change" with scenarios, test_tabs {
  play(() => {
    (_, tab) = (invited("ann"), open_tab("/"))
    sign_in_by_form(tab, "ann", "a-wrong-one")
    expect tab.is_visible("Those details don't match an account.")
    sign_in_by_form(tab, "ann", "a-password")
    tab.visit("/account")
    tab.type("Current password", "a-password")
    tab.type("New password", "another-password")
    tab.click("Change password")
    expect tab.is_visible("Your password has been changed.")
  })
}

test "a request to join is refused, with a code or without" with scenarios {
  play(() => {
    reply = post_join("bo", each(none, some(Text(""))))
    expect reply.status() == 403 and reply.text_at("message") == "You need an invitation to join."
    expect anonymous().send(Server.account.sign_in("bo@example.com", "a-password")) fails _
  })
}

test "a visitor gets the sign-in form, and can't join" with scenarios, test_tabs {
  play(() => {
    _ = film_first_shot()
    tab = anonymous().open_tab("/calls")
    expect tab.is_visible("New to the studio? Ask your producer for an invitation.")
    expect tab.texts(css("button, a")) == ["Sign in", "Forgot your password?"]
    reply = post_join("cy", none)
    expect reply.status() == 403 and reply.text_at("message") == "You need an invitation to join."
  })
}

test "a session that ends hides the film, and what was typed is there after signing in"
    with scenarios, test_tabs {
  play(() => {
    (crew, film) = film_first_shot()
    tab = crew.ann.open_tab("/shots/{film.shots[1]}")
    tab.type("Actual frames", "190")
    expect crew.ann.post("/_calls/sign_out", "").status() == 204
    expect becomes_true(1m, () => tab.is_visible("Your session has ended."))
    for secret in ["020", "Fox", "Tail", "190"] {
      expect not tab.screen().contains(secret) and not tab.title().contains(secret)
    }

    sign_in_by_form(tab, "ann", "a-password")
    expect tab.value("Actual frames") == "190"
  })
}
