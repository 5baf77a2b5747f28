// The stage that shows what each sequence was taken to be.
import fields
import extra/data_table
import ../pipeline/notes { Role, role_of }
import ../pipeline/ranges { compact }
import ../pipeline/sequences { Sequence }
import ../project

data SequenceRow {
  shot: Text,
  layer: Text,
  // This is only for sorting, and is larger for a newer render.
  version: Int,
  edition: Text,
  frames: Text,
  count: Int,
  role: Role,
  path: Text,
}

SequenceRow is fields.Fields

// `recencies` are those of all the sequences, in order.
fn row_for(sequence: Sequence, recencies: [(Int, Int, Int)]) -> SequenceRow {
  identity = sequence.identity
  SequenceRow {
    shot: identity.shot,
    layer: identity.layer,
    version: recencies.partition_point(it => it < sequence.recency()),
    edition: identity.edition.label(),
    frames: compact(sequence.frames(), 1),
    count: sequence.files.size,
    role: role_of(sequence, project.show),
    path: sequence.path(),
  }
}

pub view SequencesStage() {
  live roles = Role.all.map(role => data_table.FilterOption { value: role.name, label: role.label })
  live columns = [
    data_table.column("shot", "Shot"),
    data_table.column("layer", "Layer", filter: true),
    data_table.column("version", "Version", searchable: false),
    data_table.column("role", "Use", options: @roles),
    data_table.column("count", "Files", searchable: false),
    data_table.column("frames", "Frames on disk", sortable: false, cell_class: "wrap"),
    data_table.column("path", "Path", cell_class: "wrap"),
  ]
  live recencies = project.sequences.map(sequence => sequence.recency()).sorted()
  live rows = project.sequences.map(sequence => row_for(sequence, @recencies))
  live table = data_table.table(
    @rows,
    row => "{row.shot} {row.layer} {row.path}",
    @columns,
    default_sort: "shot,layer,-version",
  )

  <header class="stage-head">
    <hgroup>
      <h2>
        "{@rows.sum(row => row.count).with_noun("file", "files")} in {@rows.size.with_noun("sequence", "sequences")}"
      </h2>
      <p>
        "Each layer of a shot is checked in one version alone: the newest, unless the shot list pins another."
      </p>
    </hgroup>
  </header>
  <data_table.DataTable table={@table} label="Sequences">
    view cell(row, field) {
      match field {
        "version" => "{row.edition}"
        "role" => <span class="status" class.success={row.role == :checked}>{row.role.label}</span>
        "frames" => <code>{row.frames}</code>
        "path" => <code class="muted">{row.path}</code>
        else => "{@table.cell_text(row, field)}"
      }
    }
  </data_table.DataTable>
}
