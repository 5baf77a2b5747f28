// Explains a verdict, and follows damage to where it leads.
import ./amounts { size_text, stamp_text }
import ./dips { Percent, find_dips }
import ./runs { Run, runs_in }
import ./sequences { Sequence }
import ./survey { Survey, sizes_of }
import ./tracks { FrameId, Show }

pub fn reason(survey: Survey, id: FrameId, sequences: [Sequence], small_percent: Percent) -> Text {
  match survey.verdict(id) {
    :good => "Nothing in the listing counts against it."
    :kept => "It looked suspect, but you kept it."
    :rejected => "You rejected it. That lapses when the listing shows a new file."
    :empty => "The file is there, but it has no bytes."
    :missing => why_missing(survey.show, id, sequences)
    :small => why_small(survey.show, id, small_percent)
    :stale => why_stale(survey.show, id)
    :carried => why_carried(survey, id)
  }
}

fn why_missing(show: Show, id: FrameId, sequences: [Sequence]) -> Text {
  track = show.tracks[id.track]
  older_versions = sequences.filter_map(found => {
    identity = found.identity
    is_older = identity.shot == track.shot
      and identity.layer == track.layer
      and found.recency() < track.chosen.edition.recency()
    if is_older and found.files.has(show.frame_number(id)) { identity.edition } else { none }
  })

  older = older_versions.max_by(it => it.recency()) else return "There's no file for it."
  "There's no file for it in {track.chosen.edition.label()}. The one in {older.label()} is from an older version, so it doesn't count."
}

fn why_small(show: Show, id: FrameId, small_percent: Percent) -> Text {
  sizes = sizes_of(show.tracks[id.track])
  size = sizes[id.index] else panic("a small frame has a size")
  neighbor = find_dips(sizes, small_percent)[id.index] else panic("a small frame is a dip")

  // Where nearly all the files are small, they're held to a share of the largest.
  if not sizes.has(neighbor) and sizes.filter_map(it => it).max() is some(largest) {
    return "It's {size_text(size)}, where its layer's largest is {size_text(largest)}."
  }

  "It's {size_text(size)}, where its neighbors are about {size_text(neighbor)}."
}

fn why_stale(show: Show, id: FrameId) -> Text {
  written = show.tracks[id.track].file_at(id.index)?.written else panic("a stale frame has a date")
  for source in show.sources(id) {
    if show.tracks[source.track].file_at(source.index)?.written is some(moment)
        and moment > written {
      return "It's older than {frame_name(show, source)}, which was written on {stamp_text(moment)}."
    }
  }

  changed = show.tracks[id.track].changed else panic("a stale frame is older than something")
  "It's older than the shot's change on {stamp_text(changed)}."
}

fn why_carried(survey: Survey, id: FrameId) -> Text {
  var sentences = List<Text>()
  if redone_from(survey, id) is some(first) {
    sentences.push(
      "Its layer is redone to the end from {frame_name(survey.show, first)}, the first frame that needs rendering."
    )
  }

  damaged = survey.show.sources(id).filter(source => survey.needs_render(source))
  if not damaged.is_empty() {
    names = damaged.map(source => frame_name(survey.show, source)).join(" and ")
    sentences.push("It's built from {names}, which will be rendered again.")
  }

  sentences.join(" ")
}

// The earlier frame that this one's layer is being redone from, if there is one.
fn redone_from(survey: Survey, id: FrameId) -> FrameId? {
  if not survey.show.tracks[id.track].redoes_to_end { return none }
  index = try survey.verdicts[id.track][..id.index].find_where(verdict => verdict.needs_render)
  FrameId { ..id, index }
}

pub fn frame_name(show: Show, id: FrameId) -> Text {
  "{show.tracks[id.track].layer} {show.frame_number(id)}"
}

// How many other frames are built from a run, directly or through others. In a layer that's redone
// to the end, each frame counts as built from the one before it.
pub fn downstream_count(show: Show, run: Run) -> Int {
  var reached = Set.of(run.frames())
  for at in run.track..show.tracks.size {
    if show.tracks[at].shot != show.tracks[run.track].shot { break }
    for index in 0..show.tracks[at].range.count() {
      id = FrameId { track: at, index }
      follows_reached = show.frame_before(id) is some(before) and reached.has(before)
      if follows_reached or show.sources(id).any(source => reached.has(source)) {
        _ = reached.add(id)
      }
    }
  }

  reached.size - run.count
}

// The runs where damage begins, with the longest first.
pub fn origins(survey: Survey) -> List<Run> {
  runs = List.filled_by(survey.show.tracks.size, at => runs_in(survey, at)).flatten()
  runs
    .filter(run => run.verdict.needs_render and run.verdict != :carried)
    .sorted_by(run => -run.count)
}
