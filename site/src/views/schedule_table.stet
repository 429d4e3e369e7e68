// The blower's schedule, as a table and as a file.
import browser
import icons { Icon }
import extra/data_table
import ../rules/schedule
import ../rules/starts
import ../state/desk
import ../state/replay

fn show_clip(id: Int) {
  replay.watch(id)
  Window.scroll_into_view("replay")
}

pub view ScheduleTable() {
  live rows = desk.forecasts.map(
    it => schedule.row(it, desk.source, desk.log.shift, starts.notes(desk.farm, it.clip))
  )
  live columns = schedule.columns.map(((field, heading)) => data_table.column(field, heading))
  live table = data_table.table(@rows, row => "{row.id}", @columns, default_sort: "start")

  <section class="panel" aria-label="Schedule">
    <header>
      <h2>"Blower schedule"</h2>
      <button
        class="small"
        disabled={@rows.is_empty()}
        on.click={Files.download(File([schedule.to_csv(@rows)], "feed-schedule.csv"))}
      >
        <Icon name={icons.download}/>"Download CSV"
      </button>
    </header>
    <data_table.Table
      table={@table}
      label="Blower schedule"
      empty="Clips are listed here as you add them."
      cards={false}
    >
      view cell(row, field) {
        match field {
          "start" => <button
            class="link"
            aria-label="Show the clip at {row.start}"
            on.click={show_clip(row.id)}
          >
            {row.start}
          </button>
          else => "{@table.cell_text(row, field)}"
        }
      }
    </data_table.Table>
    if @table.page_count > 1 { <data_table.Footer table={@table}/> }
  </section>
}
