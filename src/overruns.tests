import tasks
import test_tabs { css }
import server/scenarios { kill, start }
import ./helpers/accounts { signed_in }
import ./helpers/crew { hire, logging, starting }
import ./helpers/films { add_owls_long_shots }
import ./main { play }
import ./schedule

test "the margin begins at 0, everyone sees what a producer sets, and it outlasts a restart"
    with scenarios {
  play(() => {
    crew = hire()
    expect crew.ann.send(Server.overruns.margin()) == 0
    crew.set_margin(10)
    kill()
    start([])
    for person in [copy crew.ann, copy crew.workshop, copy crew.producer] {
      expect person.send(Server.overruns.margin()) == 10
    }
  })
}

test "a margin is refused unless it's a whole number from 0 to 100, from a producer or an admin"
    with scenarios {
  play(() => {
    crew = hire()
    for (typed, status) in [("101", 400), ("-1", 400), ("2.5", 400), ("100", 200)] {
      body = `{"change":{"was":0,"now":` + typed + "}}"
      expect crew.producer.post("/_calls/overruns/set_margin", body).status() == status
    }

    setting = Server.overruns.set_margin(Edit<Margin>.of(100, 10))
    for person in [copy crew.ann, copy crew.workshop] {
      expect person.send(setting) fails e and e.kind is :forbidden
    }

    expect signed_in("admin").send(setting) == 10
  })
}

test "two people set the margin at once, and the second is told" with scenarios {
  play(() => {
    office = [hire().producer, signed_in("admin")]
    margins: List<Margin> = [10, 20]
    simulate(only: [], () => {
      replies = tasks.map_index(2, i => {
        office[i].post_call(Server.overruns.set_margin(Edit<Margin>.of(0, margins[i])))
      })

      winner = replies.find_where(reply => reply.status() == 200) else panic("neither was saved")
      expect replies[1 - winner].contains("changed_elsewhere")
      expect office[0].send(Server.overruns.margin()) == margins[winner]
    })
  })
}

test padded {
  200, 0         => 200
  200, 10        => 220
  454, 10        => 500
  455, 10        => 501
  1, 1           => 2
  1_000_000, 100 => 2_000_000
}

const tight_wing =
  "Tight. Owl: Wing can stand 500 frames when fresh, and with the margin this shot is 501."

const too_long_wing = "Too long. Owl: Wing can stand only 500 frames, even when fresh."

test "only a shot that the margin takes over a fresh part's allowance is tight"
    with scenarios, test_tabs {
  play(() => {
    crew = hire()
    _ = add_owls_long_shots(crew)
    crew.set_margin(10)
    tab = crew.ann.open_tab("/")
    expect tab.texts(css(".slate, .flag"))
      == ["110", "120", tight_wing, "130", too_long_wing, "140"]
    crew.set_margin(0)
    tab.reload()
    expect tab.texts(css(".slate, .flag")) == ["110", "120", "130", too_long_wing, "140"]
  })
}

test "a tight shot starts with no warning, and its screen says that it's tight until it's logged"
    with scenarios, test_tabs {
  play(() => {
    crew = hire()
    id = copy add_owls_long_shots(crew)[1]
    cast = crew.ann.send(Server.schedule.sheet(id)).shot.plan.cast
    crew.set_margin(10)
    tab = crew.ann.open_tab("/shots/{id}")
    expect tab.texts(css(".flag")) == [tight_wing]
    crew.ann.send(starting(id, cast))
    tab.reload()
    expect tab.texts(css(".flag")) == [tight_wing]
    expect crew.bo.open_tab("/").texts(css(".on-set .flag")) == [tight_wing]
    _ = crew.ann.send(logging(id, cast, 455))
    tab.reload()
    expect tab.count(css(".flag")) == 0
  })
}
