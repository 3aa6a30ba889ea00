import tasks
import server/scenarios { kill, start }
import ./account { signed_in }
import ./crew { hire }
import ./main { play }

test "the margin begins at 0, everyone sees what a producer sets, and it outlasts a restart"
    with scenarios {
  play(() => {
    crew = hire()
    expect crew.ann.send(Server.overruns.margin()) == 0
    crew.set_margin(10)
    kill()
    start([])
    for person in [copy crew.ann, copy crew.workshop, copy crew.producer] {
      expect person.send(Server.overruns.margin()) == 10
    }
  })
}

test "a margin is refused unless it's a whole number from 0 to 100, from a producer or an admin"
    with scenarios {
  play(() => {
    crew = hire()
    for (typed, status) in [("101", 400), ("-1", 400), ("2.5", 400), ("100", 200)] {
      body = `{"change":{"was":0,"now":` + typed + "}}"
      expect crew.producer.post("/_calls/overruns/set_margin", body).status() == status
    }

    setting = Server.overruns.set_margin(Edit<Margin>.of(100, 10))
    for person in [copy crew.ann, copy crew.workshop] {
      expect person.send(setting) fails e and e.kind is :forbidden
    }

    expect signed_in("admin").send(setting) == 10
  })
}

test "two people set the margin at once, and the second is told" with scenarios {
  play(() => {
    office = [hire().producer, signed_in("admin")]
    margins: List<Margin> = [10, 20]
    simulate(only: [], () => {
      replies = tasks.map_index(2, i => {
        office[i].post_call(Server.overruns.set_margin(Edit<Margin>.of(0, margins[i])))
      })

      winner = replies.find_where(reply => reply.status() == 200) else panic("neither was saved")
      expect replies[1 - winner].contains("changed_elsewhere")
      expect office[0].send(Server.overruns.margin()) == margins[winner]
    })
  })
}
