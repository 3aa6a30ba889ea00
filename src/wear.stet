// How worn a part is now. Wear is never saved, but is worked out from the log and the repairs, so a
// correction to either one can't leave it out of step.
import ./shot_log { ShotLog }

// `logs` are those of the puppet's finished shots. `fresh_after` is the number of the last shot
// before the part's latest repair. If it has had none, it began with `earlier_wear`.
pub fn current(logs: [ShotLog], fresh_after: Int?, earlier_wear: Int) -> Int {
  claim result == match fresh_after {
    some(number) => logs.sum(log => if log.number > number { Int(log.frames()) } else { 0 })
    none => earlier_wear + logs.sum(log => Int(log.frames()))
  }

  number = fresh_after else return earlier_wear + logs.sum(log => Int(log.frames()))
  logs.filter(log => log.number > number).sum(log => Int(log.frames()))
}
