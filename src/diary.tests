// Compares the server with a studio that keeps a paper diary and counts one frame at a time.
import server/scenarios
import ./call_sheet
import ./main { play }
import ./paper_diary { Diary, Event, first_day }
import ./studio { open_studio }

test "the server agrees with the diary after every event" (events: List<Event>) with scenarios {
  set_time_limit(5m)
  play(() => {
    var studio = open_studio(), diary = Diary {}
    for event in first_day + events {
      expect studio.answer_to(event) == diary.note(event)
      for puppet, id in studio.puppet_ids {
        expect studio.crew.wear(id) == diary.parts_of(puppet).map(part => diary.wear(part))
      }

      breaks = studio.crew.ann.send(Server.call_sheet.current()).breaks
      for part, _ in diary.parts {
        called = breaks.filter(it => it.calls.any(call => call.part.id == studio.part_ids[part]))
        due = diary.rehearse(part).filter(it => it.is_repaired_first)
        expect called.map(it => it.before.code) == due.map(it => "{it.shot}")
      }
    }
  })
}
