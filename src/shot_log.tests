fn logged_by_ann(frames: Frames) -> ShotLog {
  ShotLog { number: 1, logged_at: Moment.epoch(), counts: [Count { animator_id: "ann", frames }] }
}

test "two animators who agree count once" {
  log = logged_by_ann(120).with_count(Count { animator_id: "bo", frames: 120 })
  expect log.frames() == 120 and log.counts.size == 2 and not log.is_disputed()
}

test "of two counts that differ, the higher is used, whichever came first" {
  (first, second) = each((120, 130), (130, 120))
  log = logged_by_ann(first).with_count(Count { animator_id: "bo", frames: second })
  expect log.frames() == 130 and log.is_disputed()
}

test "an animator's second count replaces their first" {
  log = logged_by_ann(1200).with_count(Count { animator_id: "ann", frames: 120 })
  expect log.frames() == 120 and log.counts.size == 1
}

test "a correction ends a dispute, and leaves the other animator's count" {
  (bos, anns) =
    (Count { animator_id: "bo", frames: 120 }, Count { animator_id: "ann", frames: 120 })
  log = logged_by_ann(1200).with_count(bos).with_count(anns)
  expect log.counts == [bos, anns] and not log.is_disputed()
}

test "a settled count stands" {
  var log = logged_by_ann(120).with_count(Count { animator_id: "bo", frames: 130 })
  log.settled = 110
  expect log.frames() == 110 and not log.is_disputed()
}
