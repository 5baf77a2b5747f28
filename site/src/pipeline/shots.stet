// The shot list, which says what frames there ought to be.
import ./amounts { read_stamp }
import ./editions { edition_number }
import ./ranges { Frame, Step }
import ./shot_rows { Row, read_rows }
import ./step_words { is_spelled_step, step_named }
import ./typed_changes { is_changed_keyword }
import ./words { words_in }

// That's nearly 14 minutes of film. A longer shot is a typing mistake, and would hang the page.
const max_shot_frames = 20_000

// 1 is the most urgent.
pub type Priority = Int where 1 <= it <= 99

// What a shot asks of one layer, which is written as "fx", "char:twos" or "comp:v4".
pub data LayerRequest { name: Text, step: Step? = none, version: Int? = none }

pub data Shot {
  name: Text,
  first: Frame,
  last: Frame,
  // This is none if the list doesn't say.
  step: Step? = none,
  // A frame that was written before this is stale.
  changed: Moment? = none,
  layers: List<LayerRequest> = [],
  priority: Priority? = none,
  description: Text = "",
} where first <= last

pub data LineProblem { line: Size, message: Text }

// What was written for a shot's priority, and counts as none.
pub data BadPriority { shot: Text, written: Text }

pub data ShotList {
  shots: List<Shot> = [],
  // These lines are left out.
  problems: List<LineProblem> = [],
  bad_priorities: List<BadPriority> = [],
  // The shots whose lines seem to give a change that couldn't be read.
  unread_changes: List<Text> = [],
}

data Unreadable { message: Text }

pub fn read_shots(text: Str) -> ShotList {
  claim result.shots.all_distinct(shot => shot.name)

  // A path is matched to a shot by its words, so those have to differ too.
  claim result.shots.all_distinct(shot => words_in(shot.name))

  var list = ShotList {}, names = Set<List<Text>>()
  for row in read_rows(text) {
    invariant every shot in list.shots { names.has(words_in(shot.name)) }

    shot = read_shot(row) catch e {
      list.problems.push(LineProblem { line: row.line, message: e.message })
      continue
    }

    if names.add(words_in(shot.name)) {
      if shot.priority is none and not row.priority.is_empty() {
        list.bad_priorities.push(BadPriority { shot: shot.name, written: row.priority })
      }

      if row.has_unread_change { list.unread_changes.push(shot.name) }
      list.shots.push(shot)
    } else {
      message = "{shot.name} is in the list already."
      list.problems.push(LineProblem { line: row.line, message })
    }
  }

  list
}

fn read_shot(row: Row) -> Shot {
  if row.name.is_empty() { fail Unreadable { message: "This row has no shot name." } }
  (first, last) = frame_range(row)
    else fail Unreadable { message: "{row.name} needs a frame range, such as 1001-1096." }
  if last < first {
    fail Unreadable { message: "{row.name} ends before it starts." }
  }

  if last - first >= max_shot_frames {
    fail Unreadable { message: "{row.name} has over {max_shot_frames.with_commas()} frames." }
  }

  Shot {
    name: row.name,
    first,
    last,
    step: read_step(row.frames.cut('x').1 else row.step),
    changed: read_changed(row.changed),
    layers: row.layers.replace(",", " ").words().list().map(word => read_request(word)),
    priority: read_priority(row.priority),
    description: row.description,
  }
}

fn frame_range(row: Row) -> (Frame, Frame)? {
  (first, last) = try row.ends()
  (try Frame.of(first), try Frame.of(last))
}

fn read_step(text: Str) -> Step? {
  if text.is_empty() { return none }
  step_named(text) else fail Unreadable { message: "“{text}” isn't ones, twos, threes or fours." }
}

fn read_changed(text: Str) -> Moment? {
  if text.is_empty() { return none }
  read_stamp(text) else fail Unreadable { message: "“{text}” isn't a date like 2027-01-07 18:30." }
}

fn read_priority(text: Str) -> Priority? { Priority.of(try text.parse_digits(10)) }

fn read_request(word: Str) -> LayerRequest {
  lowered = word.lower_ascii()
  parts = lowered.split(':').list()
  var request = LayerRequest { name: words_in(parts[0]).join("_") }
  if request.name.is_empty() {
    fail Unreadable { message: "“{word}” needs a layer's name." }
  }

  name = request.name
  if is_spelled_step(name) or edition_number(name) is not none or is_changed_keyword(name) {
    fail Unreadable { message: "“{word}” isn't a layer. Put layers last, as in char:twos comp:v4." }
  }

  for part in parts[1..] {
    if part.strip_prefix("v") is some(digits) and digits.parse_digits(10) is some(version) {
      request.version = version
    } else {
      request.step = read_step(part)
    }
  }

  request
}

// A layer may be named more than once, as in "char:twos char:v4". The first step and pin count.
pub fn Shot.request_for(self, layer: Str) -> LayerRequest {
  claim result.name == layer

  // It has a step or a pin just if the list gives that layer one.
  claim (result.step is none) == every it in @layers { it.name != layer or it.step is none }
  claim (result.version is none) == every it in @layers { it.name != layer or it.version is none }
  claim result.step is none or any it in @layers { it.name == layer and it.step == result.step }
  claim result.version is none
    or any it in @layers { it.name == layer and it.version == result.version }

  LayerRequest {
    name: layer,
    step: @layers.first_where(it => it.name == layer and it.step is not none)?.step,
    version: @layers.first_where(it => it.name == layer and it.version is not none)?.version,
  }
}

// Has each shot that has a priority, by name.
pub fn priorities_of(shots: [Shot]) -> Map<Text, Priority> {
  claim every shot in shots {
    if shot.priority is not none { result.has(shot.name) }
  }

  claim every name, priority in result {
    any shot in shots { shot.name == name and shot.priority == priority }
  }

  var priorities = Map<Text, Priority>()
  for shot in shots {
    if shot.priority is some(priority) { priorities[shot.name] = priority }
  }

  priorities
}

// The layers that any shot asks for by name.
pub fn asked_layers(shots: [Shot]) -> List<Text> {
  claim every shot in shots {
    every request in shot.layers { result.has(request.name) }
  }

  Set.of(shots.flat_map(shot => shot.layers).map(request => request.name)).keys()
}
