import ./rows { Frames }
import ./shot_log { Count }

fn logged(number: Int, frames: Frames) -> ShotLog {
  ShotLog { number, logged_at: Moment.epoch(), counts: [Count { animator_id: "ann", frames }] }
}

test "a repair takes away all the wear before it, and none after it" {
  logs = [logged(7, 400), logged(2, 100), logged(5, 20)]
  expect current(logs, none, 3) == 523
  expect current(logs, 0, 3) == 520
  expect current(logs, 2, 3) == 420
  expect current(logs, 6, 3) == 400
  expect current(logs, 7, 3) == 0
}

test "a part that hasn't been filmed has just the wear that it came with" {
  expect current([], none, 3) == 3
}
