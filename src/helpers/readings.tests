// What the server answers and the screens show, in forms that are short to compare.
import test_tabs { BrowserTab, css }
import ../call_sheet
import ../counts { Tally }
import ../schedule
import ../visits
import ./crew { Crew }

// Each repair on the call sheet, in words.
pub fn called(crew: Crew) -> List<Text> {
  breaks = crew.workshop.send(Server.call_sheet.current()).breaks
  breaks.flat_map(it => it.calls.map(call => "{call.part.name} before {it.before.code}"))
}

// Each visit on the sheet, in words.
pub fn planned(crew: Crew) -> List<Text> {
  crew.ann.send(Server.visits.sheet()).visits.map(visit => {
    when: Text = if visit.waits_for is some(shot) { "after {shot.code}" } else { "free now" }
    parts = visit.parts.map(it => "{it.name} {it.wear} {if it.is_due { "due" } else { "early" }}")
    "{visit.puppet.name} before {visit.before.code}, {when}: {parts.join(", ")}"
  })
}

pub fn tally_of(crew: Crew, id: Str) -> Tally {
  crew.ann.send(Server.schedule.sheet(id)).tally else panic("it isn't finished")
}

pub fn counts_of(crew: Crew, id: Str) -> List<Text> {
  tally_of(crew, id).counts.map(it => "{it.animator} {it.frames}")
}

// Each break that has repairs, followed by its parts.
pub fn breaks(tab: BrowserTab) -> List<Text> {
  tab.texts(css(".repair-break strong, .repair-break a"))
}

// Returns what's above the form on a phone, and expects the same at each width up to a wide
// screen's.
pub fn always_above_log_form(tab: BrowserTab) -> List<Text> {
  tab.resize(360, 740)
  on_phone = above_log_form(tab)
  for width in 320..=1_920 by 50 {
    tab.resize(width, 740)
    expect (width, above_log_form(tab)) == (width, on_phone)
  }

  on_phone
}

pub fn above_log_form(tab: BrowserTab) -> List<Text> {
  pieces = css(".repair-break > *, .flag, .alert, article.card")
  top = tab.bounding_box(css("form.card:first-of-type")).y
  var above = List<Text>()
  for i, box in tab.bounding_boxes(pieces) {
    if box.y + box.height <= top { above.push(tab.texts(pieces)[i]) }
  }

  above
}
