// What the animators have logged for one finished shot, and how many frames of wear that makes.
import ./rows { Frames }

pub data Count { animator_id: Text, frames: Frames }

// Shots are numbered from 1 as they're first logged. `settled` is the producer's last word.
pub data ShotLog { number: Int, logged_at: Moment, counts: List<Count>, settled: Frames? = none }
  where counts.size > 0

// The frames that count as wear. Until a disagreement is settled, the highest count is the safest.
pub fn ShotLog.frames(self) -> Frames {
  // Counts are never added up. Just one is used, and it's no lower than any other.
  claim if @settled is some(settled) {
    result == settled
  } else {
    (any count in @counts { result == count.frames })
      and (every count in @counts { result >= count.frames })
  }

  if @settled is some(settled) { return settled }
  @counts.max_by(count => count.frames)?.frames else panic("a log has a count")
}

pub fn ShotLog.is_disputed(self) -> Bool {
  claim result
    == (@settled is none and any a in @counts {
      any b in @counts { a.frames != b.frames }
    })

  @settled is none and @counts.any(count => count.frames != @counts[0].frames)
}

// This animator's own count, if they've logged one.
pub fn ShotLog.count_by(self, animator_id: Str) -> Frames? {
  require @has_one_count_each()  // No change can save a second, by `State.rules`.

  @counts.first_where(count => count.animator_id == animator_id)?.frames
}

// Whether this animator has logged the very number that counts.
pub fn ShotLog.is_agreed_by(self, animator_id: Str) -> Bool { @count_by(animator_id) == @frames() }

pub fn ShotLog.has_one_count_each(self) -> Bool {
  every j in 0..@counts.size {
    every i in 0..j { @counts[i].animator_id != @counts[j].animator_id }
  }
}

// An animator who logs a shot again is correcting their own count.
pub fn ShotLog.with_count(self, count: Count) -> ShotLog {
  // The shot keeps its place in the log, so its wear can't come back after a repair.
  claim result.number == @number and result.settled == @settled

  // The new count is kept, and is that animator's only one. Everyone else's stay as they were.
  claim result.counts.filter(it => it.animator_id == count.animator_id) == [count]
  claim result.counts.filter(it => it.animator_id != count.animator_id)
    == @counts.filter(it => it.animator_id != count.animator_id)
  claim if @has_one_count_each() { result.has_one_count_each() }

  // Logging the frames that already count adds nothing.
  claim if count.frames == @frames() { result.frames() == @frames() }

  var counts = @counts.filter(other => other.animator_id != count.animator_id)
  counts.push(count)
  ShotLog { ..self, counts }
}
