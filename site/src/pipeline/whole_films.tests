// Takes drawn films from the pasted text to the job sheets, and compares those with the model.
import csv
import random { Rng }
import ./films { Film, LayerName, draw_film, pick }
import ./fixtures { sequences_of }
import ./jobs { Deadline, Plan }
import ./layers { LayerChoice, Recipe, Seconds }
import ./ledger { Ledger }
import ./model { Due, Picture, Settings, due_in, layers_of }
import ./naming { ShotNames }
import ./sheet { sheet_csv, sheet_text }
import ./shots { Priority, read_shots }
import ./survey { Survey }
import ./tracks { FrameId, Show }

fn draw_settings(edit rng: Rng, film: Film) -> Settings {
  var settings = Settings { small_percent: pick(edit rng, [19, 20, 50, 99]) }
  layers = layers_of(film)
  for at, layer in layers {
    if rng.chance(0.05) { settings.ignored = layer }
    if rng.chance(0.2) { settings.seconds[layer] = 1 + rng.below(900) }
    if rng.chance(0.2) {
      settings.inputs[layer] = layers[..at].filter(_ => rng.chance(0.5))
    }

    for scene in film.scenes {
      for frame in scene.frames() {
        picture = Picture { shot: scene.name, layer, frame }
        if rng.chance(0.02) {
          settings.rejected.push(picture)
        } else if rng.chance(0.2) {
          settings.kept.push(picture)
        }
      }
    }
  }

  // Half the films have no redone layer.
  if rng.chance(0.5) { settings.redone_to_end = layers.filter(_ => rng.chance(0.4)) }
  settings
}

fn survey_of(film: Film, settings: Settings) -> Survey {
  choices = Map.of(
    LayerName.all,
    layer => (
      Text(layer.name),
      LayerChoice {
        inputs: settings.inputs.get(layer).map(inputs => inputs.map(input => Text(input.name))),
        seconds: settings.seconds.get(layer).map(seconds => Seconds(seconds)),
        need: if settings.ignored == layer { :ignored } else { none },
        redoes_to_end: settings.redone_to_end.has(layer),
      },
    ),
  )
  shots = read_shots(film.shot_list()).shots
  sequences = sequences_of(film.shot_list(), [film.listing()])
  show = Show(shots, sequences, Recipe(shots, sequences, choices))
  names = ShotNames(shots.map(shot => shot.name))
  var ledger = Ledger {}
  ledger.overrule(sequences, names, show, ids_of(settings.rejected, show), :reject)
  ledger.overrule(sequences, names, show, ids_of(settings.kept, show), :keep)
  Survey(show, ledger.rulings(sequences, names), settings.small_percent)
}

fn ids_of(pictures: [Picture], show: Show) -> List<FrameId> {
  pictures.filter_map(it => {
    track =
      try show.tracks.find_where(track => track.shot == it.shot and track.layer == it.layer.name)
    range = show.tracks[track].range
    if range.has(it.frame) { FrameId { track, index: range.index_showing(it.frame) } } else { none }
  })
}

fn number(digits: Str) -> Int { digits.to_int() else panic("“{digits}” isn't a number") }

fn numbers_in(ranges: Str) -> List<Int> {
  var found = List<Int>()
  for range in ranges.split(',') {
    (ends, step) = range.cut('x')
    (first, last) = ends.cut('-')
    for frame in number(first)..=number(last else first) {
      if (frame - number(first)) % number(step else "1") == 0 { found.push(frame) }
    }
  }

  found
}

// One layer's frames in one job.
data Row { job: Int, after: List<Int>, shot: Text, layer: Text, version: Text, frames: List<Int> }

fn Row.pictures(self) -> List<Picture> {
  layer = LayerName.from_name(@layer) else panic("there's no layer {@layer}")
  @frames.map(frame => Picture { shot: @shot, layer, frame })
}

fn csv_row(cells: [Text]) -> Row {
  Row {
    job: number(cells[0]),
    after: cells[1].words().list().map(word => number(word)),
    shot: cells[2],
    layer: cells[3],
    version: cells[4],
    frames: numbers_in(cells[5]),
  }
}

fn text_rows(sheet: Str) -> List<Row> {
  var rows = List<Row>(), job = 0, after = List<Int>()
  for line in sheet.lines() {
    match line.words().list() {
      [] => {}
      ["Job", digits, ..] => {
        job = number(digits)
        after = line.trim_suffix(")").cut_text(", after ").1.map(jobs => numbers_in(jobs)) else []
      }
      [shot, layer, frames] =>
        rows.push(Row { job, after, shot, layer, version: "", frames: numbers_in(frames) })
      [shot, layer, version, frames] =>
        rows.push(Row { job, after, shot, layer, version, frames: numbers_in(frames) })
      else => panic("can't read “{line}”")
    }
  }

  rows
}

// Both sheets have each due frame once, and a job comes after just the jobs that have its sources.
// A redone layer's job has nothing else, and also comes after the frame before its first.
pub fn expect_sheets(table: Str, text: Str, due: Map<Picture, Due>) {
  cells = csv.rows(table, ',')[1..]
  rows = cells.map(row => csv_row(row))
  expect text_rows(text) == rows
  expect Set.of(rows.map(row => (row.job, row.shot, row.layer))).size == rows.size

  var job_of = Map<Picture, Int>()
  for row in rows {
    for picture in row.pictures() {
      expect due.has(picture) and not job_of.has(picture)
      job_of[picture] = row.job
    }
  }

  expect due.keys().filter(picture => not job_of.has(picture)) == []
  for at, row in rows {
    first = due[row.pictures()[0]]
    expect row.version == if first.version == 0 { "" } else { "v{first.version.zero_pad(3)}" }
    expect row.frames == row.frames.sorted()
    expect cells[at][6..] == ["{row.frames.size}", "{row.frames.size * first.seconds}"]

    pictures = rows.filter(other => other.job == row.job).flat_map(other => other.pictures())
    if first.is_redone { expect pictures == row.pictures() }
    var needed = pictures.flat_map(picture => due[picture].sources).map(source => job_of[source])
    if first.before is some(before) { needed.push(job_of[before]) }
    expect row.after == Set.of(needed).keys().sorted() and row.after.all(job => job < row.job)
  }
}

test "from the pasted text to the sheets, a whole film agrees with the model" (seed: u32) {
  var rng = random.new(seed)
  film = draw_film(edit rng)
  settings = draw_settings(edit rng, film)
  survey = survey_of(film, settings)
  plan = Plan(survey, pick(edit rng, [60, 600, 1800, 86_400]))
  expect_sheets(sheet_csv(plan, survey.show), sheet_text(plan, survey.show), due_in(film, settings))
}

test "whatever is urgent or late, the sheets have the same frames, each after its sources" (
  seed: u32,
) {
  var rng = random.new(seed)
  film = draw_film(edit rng)
  settings = draw_settings(edit rng, film)
  survey = survey_of(film, settings)
  urgent = film.scenes.filter(_ => rng.chance(0.4))
  priorities = Map.of(urgent, scene => (copy scene.name, Priority(1 + rng.below(2))))
  deadline = Deadline { seconds: rng.below(7200), machines: 1 + rng.below(4) }
  plan = Plan(survey, pick(edit rng, [60, 600, 1800]), priorities, deadline)
  expect_sheets(sheet_csv(plan, survey.show), sheet_text(plan, survey.show), due_in(film, settings))
}
