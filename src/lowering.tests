// Logging a whole count that's lower than the animator's own.
import tasks
import test_tabs { BrowserTab, css }
import server/scenarios { wait }
import ./helpers/crew { adding, hire, logging }
import ./helpers/films { add_fox_and_shot, film_first_shot }
import ./helpers/paper_diary { Animator, FewFrames, IfLower }
import ./helpers/readings { counts_of, tally_of }
import ./main { play }

// Returns the question that's asked, if there is one.
fn log_on(tab: BrowserTab, frames: Int) -> List<Text> {
  tab.type("Actual frames", "{frames}")
  tab.click("Log frames")
  asked(tab)
}

fn asked(tab: BrowserTab) -> List<Text> { tab.texts(css("dialog.confirm p")) }

fn question(own: Int, frames: Int) -> Text {
  "Your count of this shot is {own}, and {frames} would replace it. Extra frames go under “Add frames”."
}

test "a lower whole count is asked about, and only saved if that's accepted"
    with scenarios, test_tabs {
  play(() => {
    (crew, film) = film_first_shot()
    id = film.shots[0]
    tab = crew.ann.open_tab("/shots/{id}")
    expect log_on(tab, 24) == [question(200, 24)]
    tab.click("Cancel")
    expect tab.is_visible("200 frames counted") and tab.value("Actual frames") == "24"
    expect counts_of(crew, id) == ["ann 200"] and crew.wear(film.fox) == [200, 400]

    expect log_on(tab, 199) == [question(200, 199)]
    tab.click("Lower my count")
    expect tab.is_visible("Logged 199 frames.") and tab.value("Actual frames") == ""
    expect counts_of(crew, id) == ["ann 199"] and crew.wear(film.fox) == [199, 399]
    expect not tab.screen().contains("may not have been saved")
  })
}

test "a count isn't asked about if it's the same, higher, or only below someone else's"
    with scenarios, test_tabs {
  play(() => {
    (crew, film) = film_first_shot()
    id = film.shots[0]
    (ann, bo) = (crew.ann.open_tab("/shots/{id}"), crew.bo.open_tab("/shots/{id}"))
    for frames in [200, 210] {
      expect log_on(ann, frames).is_empty() and ann.is_visible("Logged {frames} frames.")
    }

    expect log_on(bo, 24).is_empty() and counts_of(crew, id) == ["ann 210", "bo 24"]
    expect tally_of(crew, id).frames == 210 and tally_of(crew, id).is_disputed
    expect log_on(bo, 20) == [question(24, 20)]
  })
}

test "neither a second Enter nor Escape accepts the question" with scenarios, test_tabs {
  play(() => {
    (crew, film) = film_first_shot()
    tab = crew.ann.open_tab("/shots/{film.shots[0]}")
    tab.type("Actual frames", "24")
    tab.press("enter")
    expect asked(tab) == [question(200, 24)]
    tab.press(each("enter", "escape"))
    expect asked(tab).is_empty() and counts_of(crew, film.shots[0]) == ["ann 200"]
  })
}

test "a count that changes while the question is open takes another question"
    with scenarios, test_tabs {
  play(() => {
    (crew, film) = film_first_shot()
    id = film.shots[0]
    tab = crew.ann.open_tab("/shots/{id}")
    expect log_on(tab, 199) == [question(200, 199)]
    _ = crew.ann.send(adding(id, [film.fox], 24))
    tab.click("Lower my count")
    expect tab.texts(css(".form-error"))
      == ["Your count of this shot is 224, and 199 would lower it. If that's right, log it again."]
    tab.click("Log frames")
    expect asked(tab) == [question(224, 199)] and counts_of(crew, id) == ["ann 224"]
    tab.click("Lower my count")
    expect counts_of(crew, id) == ["ann 199"]
      and not tab.screen().contains("may not have been saved")
  })
}

test "a count is lowered after one question, whatever the network does" with scenarios, test_tabs {
  play(() => {
    (crew, film) = film_first_shot()
    tab = crew.ann.open_tab("/shots/{film.shots[0]}")
    expect log_on(tab, 199) == [question(200, 199)]
    tab.set_network(each(:lost_request(1), :lost_reply(1), :repeat(5s)))
    tab.click("Lower my count")
    wait(45s)
    expect asked(tab).is_empty() and counts_of(crew, film.shots[0]) == ["ann 199"]
  })
}

test "a count that's sent in a short outage is saved afterwards, unless it's lower"
    with scenarios, test_tabs {
  play(() => {
    (crew, film) = film_first_shot()
    tab = crew.ann.open_tab("/shots/{film.shots[0]}")
    frames = each(24, 210)
    tab.set_network(:offline)
    _ = log_on(tab, frames)
    wait(10s)
    tab.set_network(:ok)
    wait(30s)
    expect counts_of(crew, film.shots[0]) == ["ann {max(frames, 200)}"]
  })
}

test "a whole count doesn't undo frames that its animator adds at the same moment" with scenarios {
  play(() => {
    (crew, film) = film_first_shot()
    id = film.shots[0]
    sending = [adding(id, [film.fox], 24), logging(id, [film.fox], 199, in_place_of: 200)]
    simulate(only: [], () => {
      replies = tasks.map_index(2, i => crew.ann.post_call(sending[i]))
      is_lowered = replies[1].status() == 200
      expect counts_of(crew, id) == if is_lowered { ["ann 223"] } else { ["ann 224"] }
    })
  })
}

type Device = anns_desk | anns_phone | bos_desk

// Until a pause, the counts that a screen shows may be out of date.
type Step = log(Device, FewFrames, IfLower) | add(Animator, FewFrames) | pause

type FewSteps = List<Step> where it.size <= 8

fn follow(steps: [Step]) {
  play(() => {
    crew = hire()
    (fox, id) = add_fox_and_shot(crew)
    tabs = [copy crew.ann, copy crew.ann, copy crew.bo].map(it => it.open_tab("/shots/{id}"))
    var counted = Map<Animator, Int>()
    for step in steps {
      match step {
        :log(device, frames, if_lower) => {
          (tab, animator) =
            (tabs[Int(device)], if device == :bos_desk { Animator.bo } else { :ann })
          own = counted.get(animator) else 0
          expect log_on(tab, frames) == if frames < own { [question(own, frames)] } else { [] }
          if frames < own {
            tab.click(if if_lower == :lower_it { "Lower my count" } else { "Cancel" })
          }

          if frames >= own or if_lower == :lower_it { counted[animator] = frames }
        }
        :add(animator, extra) => {
          highest = counted.values().max() else continue
          client = if animator == :ann { copy crew.ann } else { copy crew.bo }
          _ = client.send(adding(id, [fox], extra, on_top_of: highest))
          counted[animator] = highest + extra
        }
        :pause => wait(15s)
      }

      if counted.is_empty() { continue }
      expect counts_of(crew, id).sorted()
        == counted.map((animator, frames) => "{animator.name} {frames}").sorted()
    }
  })
}

test "an animator is asked just when their own count would fall, and it only falls if they accept" (
  steps: FewSteps,
) with scenarios, test_tabs {
  set_time_limit(5m)
  follow(steps)
}

test "a screen that's out of date asks about the count that's saved" with scenarios, test_tabs {
  follow([
    :log(:anns_desk, 8, :lower_it),
    :log(:anns_phone, 3, :keep_it),
    :add(:ann, 4),
    :log(:anns_phone, 10, :lower_it),
    :log(:anns_desk, 2, :lower_it),
    :log(:anns_phone, 5, :keep_it),
  ])
}
