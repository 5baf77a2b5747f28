// The table of when each shot will be done.
import fields
import icons { Icon }
import extra/data_table
import extra/data_table/clipboard_text
import ../project
import ./clipboard

data ShotRow {
  shot: Text,
  priority: Int?,
  frames: Int,
  // This is only for sorting, and is the shot's place in the order that they're done.
  place: Int,
  done: Text,
  delivery: Text,
  is_late: Bool,
}

ShotRow is fields.Fields

fn shot_row(place: Size) -> ShotRow {
  finish = project.shot_finishes[place]
  length = project.night.length()
  ShotRow {
    shot: finish.shot,
    priority: finish.priority,
    frames: finish.frames,
    place,
    done: finish.done_text(project.night),
    delivery: length.map(it => finish.delivery_text(it)) else "",
    is_late: length is some(seconds) and finish.minutes_late(seconds) > 0,
  }
}

fn ShotRow.text(self, field: Str) -> Text {
  match field {
    "shot" => @shot
    "priority" => @priority.map(it => "{it}") else ""
    "frames" => "{@frames}"
    "place" => @done
    else => @delivery
  }
}

fn shot_columns() -> List<data_table.Column> {
  done = if project.night.start is none { "Done in" } else { "Done at" }
  var columns: List<data_table.Column> = [
    data_table.column("shot", "Shot", cell_class: "wrap"),
    data_table.column("priority", "Priority", searchable: false),
    data_table.column("frames", "Frames", searchable: false),
    data_table.column("place", done, searchable: false),
  ]
  if project.night.length() is not none {
    columns.push(data_table.column("delivery", "Delivery", sortable: false))
  }

  columns
}

// This has every shot, whatever the table is showing.
fn table_text(columns: [data_table.Column], rows: [ShotRow]) -> Text {
  cells = rows.map(row => columns.map(column => row.text(column.field)))
  clipboard_text.write([columns.map(column => column.label)].list() + cells)
}

pub view ShotTable() {
  live columns = shot_columns()
  live rows = List.filled_by(project.shot_finishes.size, place => shot_row(place))
  live table = data_table.table(@rows, row => row.shot, @columns, default_sort: "place")

  <section>
    <h3>"When each shot is done"</h3>
    <data_table.DataTable table={@table} label="Shots">
      view buttons() {
        <button on.click={clipboard.copy_text(table_text(@columns, @rows), "the shots")}>
          <Icon name={icons.clipboard}/> "Copy the shots"
        </button>
      }

      view cell(row, field) {
        if field == "delivery" {
          <span class="status" class.success={not row.is_late} class.danger={row.is_late}>
            {row.delivery}
          </span>
        } else {
          {row.text(field)}
        }
      }
    </data_table.DataTable>
  </section>
}
