part of forecast

// Adding up the shots' logs gives the same wear as adding up the shots.
proof fn logs_add_up(db: State, part_id: Text, shots: [(Text, Shot)]) {
  spec logs = shots.filter_map(((_, shot)) => shot.log())
  claim shots.sum(row => wear_from(db, part_id, row.1))
    == logs.sum(log => if is_repaired_after(db, part_id, log.number) {
      0
    } else {
      Int(log.frames())
    })

  if shots.size > 0 { logs_add_up(db, part_id, shots[..shots.size - 1]) }
}
