// The jobs that are done.
import locale
import extra/data_table
import ../../src/history { Entry }
import ../../src/household
import ./calendar { Calendar, length }
import ./layout { Shell }
import ./standings { Standings }

view HistoryScreen() at "/done" in Shell {
  live home = await Server.household.home()
  live done = await Server.history.done()
  live everyone = await Server.history.standings()
  live calendar = Calendar.parse(@home)

  <title>"Done"</title>
  <hgroup>
    <h1>"Done together"</h1>
    <p>
      "{@done.total.with_noun("job", "jobs")} so far."
      if @done.total > @done.latest.size { " These are the latest {@done.latest.size}." }
    </p>
  </hgroup>
  <div class="with-aside">
    if @done.latest.is_empty() {
      <p class="empty">"When a crew marks its job done, it's listed here."</p>
    } else {
      <DoneTable calendar={@calendar} entries={@done.latest}/>
    }
    <Standings standings={@everyone}/>
  </div>
}

view DoneTable(calendar: Calendar, entries: List<Entry>) {
  live columns = [
    data_table.column("title", "Job"),
    data_table.column("crew", "Crew"),
    data_table.column("marked_at", "Marked done", searchable: false),
    data_table.column("minutes", "Length", numeric: true, searchable: false),
  ]
  live table = data_table.table(entries, entry => entry.id, @columns)

  <div class="card stack">
    <data_table.Search table={@table}/>
    <data_table.Table table={@table} label="Jobs that are done">
      view cell(entry, field) {
        match field {
          "marked_at" => "{locale.date(calendar.date_of(entry.marked_at))}"
          "minutes" => "{length(entry.minutes)}"
          else => "{@table.cell_text(entry, field)}"
        }
      }
    </data_table.Table>
    <data_table.Footer table={@table}/>
  </div>
}
