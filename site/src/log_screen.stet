// The finished shots, with their planned and actual frames.
import icons
import locale
import extra/data_table
import ../../src/finished { FinishedShot }
import ./controls { Empty }
import ./layout { Studio }
import ./shot_row { ShotLink }

view LogScreen() at "/log" in Studio {
  live shots = await Server.finished.list()

  <title>"Shot log"</title>
  <header>
    <hgroup>
      <h1>"Shot log"</h1>
      <p>"Each finished shot counts once, however many animators log it."</p>
    </hgroup>
  </header>
  if @shots.is_empty() {
    <Empty icon={icons.film} title="Nothing has been logged">
      "When a shot is finished, its animator opens it from the schedule and logs the frames."
    </Empty>
  } else {
    <dl class="stats">
      <div><dt>"Shots finished"</dt><dd>{@shots.size.with_commas()}</dd></div>
      <div><dt>"Frames planned"</dt><dd>{@shots.sum(shot => shot.planned).with_commas()}</dd></div>
      <div><dt>"Frames filmed"</dt><dd>{@shots.sum(shot => shot.actual).with_commas()}</dd></div>
      <div><dt>"Counts to settle"</dt><dd>"{@shots.count(shot => shot.is_disputed)}"</dd></div>
    </dl>
    <LogTable shots={@shots}/>
  }
}

view LogTable(shots: List<FinishedShot>) {
  live columns = [
    data_table.column("code", "Shot", cell_class: "wrap", also_shows: ["title", "puppets"]),
    data_table.column("planned", "Planned"),
    data_table.column("actual", "Actual"),
    data_table.column("animators", "Logged by", cell_class: "wrap"),
    data_table.column("logged_at", "When"),
  ]
  live table = data_table.table(shots, shot => shot.id, @columns, default_sort: "-logged_at")

  <data_table.Search table={@table} label="Find a shot or a puppet"/>
  <data_table.Table table={@table} label="Finished shots">
    view cell(shot, field) {
      match field {
        "code" => <ShotLink id={shot.id} code={shot.code} title={shot.title} cast={shot.puppets}/>
        "planned" => "{shot.planned.with_commas()}"
        "actual" => {
          if shot.is_disputed { <span class="badge warning">"Counts differ"</span> " " }
          <strong>{shot.actual.with_commas()}</strong>
        }
        "logged_at" => "{locale.moment_date(shot.logged_at)}"
        else => "{@table.cell_text(shot, field)}"
      }
    }
  </data_table.Table>
  <data_table.Footer table={@table}/>
}
