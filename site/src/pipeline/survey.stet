// The fourth stage, which gives every frame a verdict and carries damage forward.
import ./amounts { Bytes }
import ./dips { Percent, find_dips }
import ./rulings { Decision, Rulings }
import ./tracks { FrameId, Show, Track }

pub table Verdict | needs_render: Bool | label: Str {
  good            | false              | "Good"
  kept            | false              | "Kept"
  missing         | true               | "Missing"
  empty           | true               | "Empty"
  small           | true               | "Too small"
  stale           | true               | "Stale"
  rejected        | true               | "Rejected"
  carried         | true               | "Carried forward"
}

pub type Survey { pub readonly show: Show, pub readonly verdicts: List<List<Verdict>> }
  claim @verdicts.size == @show.tracks.size and are_sound(@show, @verdicts)

// What's true of the verdicts on the first tracks of a show, and in the end on all of them.
spec fn are_sound(show: Show, verdicts: [List<Verdict>]) -> Bool {
  verdicts.size <= show.tracks.size
    and (every at, row in verdicts { row.size == show.tracks[at].range.count() })
    and every at, row in verdicts {
      every index, verdict in row {
        is_sound(show, verdicts, FrameId { track: at, index }, verdict)
      }
    }
}

spec fn is_sound(show: Show, verdicts: [List<Verdict>], id: FrameId, verdict: Verdict) -> Bool {
  spec file = show.tracks[id.track].file_at(id.index)
  spec has_damaged_source = any source: FrameId {
    show.is_built_from(id, source) and is_damaged(verdicts, source)
  }

  (verdict == :missing) == (file is none)
    and (verdict == :empty) == (file?.size == 0)
    and (if file is none or file?.size == 0 { verdict.needs_render })
    and (if has_damaged_source { verdict.needs_render } else { verdict != :carried })
}

spec fn is_rejected(show: Show, rulings: Rulings, id: FrameId) -> Bool {
  show.tracks[id.track].file_at(id.index) is some(file)
    and rulings.decision_on(show.tracks[id.track].name(), show.frame_number(id), file)
      is some(:reject)
}

fn is_damaged(verdicts: [List<Verdict>], id: FrameId) -> Bool {
  verdicts.get(id.track) is some(row)
    and row.get(id.index) is some(verdict)
    and verdict.needs_render
}

pub fn Survey.new(take show: Show, rulings: Rulings, small_percent: Percent) -> Survey {
  claim identical(result.show, show)
  claim every id: FrameId {
    if show.has(id) and is_rejected(show, rulings, id) { result.needs_render(id) }
  }

  var verdicts = List<List<Verdict>>()
  for at in 0..show.tracks.size {
    invariant verdicts.size == at and are_sound(show, verdicts)

    verdicts.push(judge_track(show, at, verdicts, rulings, small_percent))
  }

  Survey { show, verdicts }
}

fn judge_track(
  show: Show,
  at: Size,
  earlier: [List<Verdict>],
  rulings: Rulings,
  small_percent: Percent,
) -> List<Verdict> {
  require at < show.tracks.size
  claim result.size == show.tracks[at].range.count()
  claim every index, verdict in result {
    is_sound(show, earlier, FrameId { track: at, index }, verdict)
  }

  claim every index, verdict in result {
    if is_rejected(show, rulings, FrameId { track: at, index }) { verdict.needs_render }
  }

  dips = find_dips(sizes_of(show.tracks[at]), small_percent)
  List.filled_by(show.tracks[at].range.count(), index => {
    judge(show, FrameId { track: at, index }, earlier, rulings, dips[index] is not none)
  })
}

fn judge(
  show: Show,
  id: FrameId,
  earlier: [List<Verdict>],
  rulings: Rulings,
  is_small: Bool,
) -> Verdict {
  require show.has(id)
  claim is_sound(show, earlier, id, result)
  claim if is_rejected(show, rulings, id) { result.needs_render }

  track = show.tracks[id.track]
  file = track.file_at(id.index) else return :missing
  if file.size == 0 { return :empty }
  decision = rulings.decision_on(track.name(), show.frame_number(id), file)
  if decision is some(:reject) { return :rejected }
  if show.sources(id).any(source => is_damaged(earlier, source)) { return :carried }

  due = sources_written(show, id)
  is_stale = file.written is some(written) and due is some(moment) and written < moment
  if not is_small and not is_stale { return :good }
  if decision == Decision.keep(due) { :kept } else if is_small { :small } else { :stale }
}

// When the last of a frame's sources was written, or its shot was changed if that's later.
pub fn sources_written(show: Show, id: FrameId) -> Moment? {
  var moments =
    show.sources(id).filter_map(source => show.tracks[source.track].file_at(source.index)?.written)
  if show.tracks[id.track].changed is some(changed) { moments.push(changed) }
  moments.max()
}

pub fn sizes_of(track: Track) -> List<Bytes?> {
  List.filled_by(track.range.count(), index => track.file_at(index)?.size)
}

pub fn Survey.verdict(self, id: FrameId) -> Verdict { @verdicts[id.track][id.index] }

pub fn Survey.needs_render(self, id: FrameId) -> Bool {
  claim result == (@show.has(id) and @verdict(id).needs_render)

  is_damaged(@verdicts, id)
}

pub fn Survey.count(self, verdict: Verdict) -> Int {
  @verdicts.sum(row => row.count(it => it == verdict))
}
