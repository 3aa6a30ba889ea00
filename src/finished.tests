import test_tabs { css }
import server/scenarios { wait }
import ./helpers/crew { hire, logging }
import ./helpers/films { add_film }
import ./main { play }

test "the log has each shot once, newest first, and the producer hears of a dispute"
    with scenarios, test_tabs {
  play(() => {
    crew = hire()
    film = add_film(crew)
    tab = crew.producer.open_tab("/log")
    expect tab.is_visible("Nothing has been logged")
    _ = crew.ann.send(logging(film.shots[0], [film.fox], 310))
    _ = crew.bo.send(logging(film.shots[0], [film.fox], 320))
    wait(1m)
    _ = crew.bo.send(logging(film.shots[1], [film.owl], 140))
    tab.reload()
    expect tab.texts(css(".slate")) == ["020", "010"]
    expect tab.texts(css("tbody td:nth-child(2)")) == ["150", "300"]
    expect tab.texts(css("tbody td:nth-child(3) strong")) == ["140", "320"]
    expect tab.texts(css("tbody td:nth-child(4)")) == ["bo", "ann, bo"]
    expect tab.texts(css(".stats dd")) == ["2", "450", "460", "1"]

    tab.click("Schedule")
    expect tab.texts(css(".alert a")) == ["Settle 010"]
  })
}
