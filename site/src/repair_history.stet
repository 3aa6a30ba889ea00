// The repairs that have been made to one puppet.
import calls
import icons
import locale
import extra/data_table
import widgets/dialog
import ../../src/repairs { RecordedRepair }
import ./controls { IconButton }

pub view RepairHistory(recorded: List<RecordedRepair>, may_mend: Bool) {
  live columns = [
    data_table.column("part", "Part"),
    data_table.column("after_shot", "After shot", width: 120),
    data_table.column("note", "What was done", width: 280, cell_class: "wrap"),
    data_table.column("mender", "By"),
    data_table.column("recorded_at", "Recorded"),
    data_table.actions_column("Actions"),
  ]
  live table = data_table.table(
    recorded,
    repair => "{repair.part_id} {repair.break_number}",
    @columns,
    default_sort: "-recorded_at",
    is_paged: false,
  )

  <h2>"Repairs made"</h2>
  <data_table.Table table={@table} label="Repairs made" style.max-height="70vh">
    view cell(repair, field) {
      match field {
        "after_shot" => "{repair.after_shot else "Before any"}"
        "recorded_at" => "{locale.date_time(repair.recorded_at)}"
        "actions" => if may_mend { <TakeBackButton repair={repair}/> }
        else => "{@table.cell_text(repair, field)}"
      }
    }
  </data_table.Table>
}

view TakeBackButton(repair: RecordedRepair) {
  live decision = calls.deciding_on(repair)

  fn take_back() {
    detail = "The part's wear will be counted as if it had never been made."
    if await dialog.confirm(
      "Take back this repair?",
      detail: detail,
      accept: "Take back",
      is_destructive: true,
    ) {
      await Server.repairs.take_back(@decision.seen)
    }
  }

  <IconButton
    label="Take back the repair of {repair.part}"
    icon={icons.undo_2}
    on.click={await take_back()}
  />
}
