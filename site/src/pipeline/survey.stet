// The fourth stage, which gives every frame a verdict and carries damage forward.
import ./amounts { Bytes }
import ./dips { Percent, find_dips, is_dip }
import ./rulings { Decision, Rulings }
import ./tracks { FrameId, Show, Track }

pub table Verdict | needs_render: Bool | label: Str {
  good            | false              | "Good"
  kept            | false              | "Kept"
  missing         | true               | "Missing"
  empty           | true               | "Empty"
  small           | true               | "Too small"
  stale           | true               | "Stale"
  rejected        | true               | "Rejected"
  carried         | true               | "Carried forward"
}

claim every verdict: Verdict { verdict.needs_render == (verdict is not (:good | :kept)) }

pub type Survey { pub readonly show: Show, pub readonly verdicts: List<List<Verdict>> }
  claim @verdicts.size == @show.tracks.size and are_sound(@show, @verdicts)

// What's true of the verdicts on the first tracks of a show, and in the end on all of them.
spec fn are_sound(show: Show, verdicts: [List<Verdict>]) -> Bool {
  verdicts.size <= show.tracks.size
    and (every at, row in verdicts { row.size == show.tracks[at].range.count() })
    and every at, row in verdicts {
      every index, verdict in row {
        is_sound(
          show,
          verdicts,
          FrameId { track: at, index },
          follows_damage(show.tracks[at], row, index),
          verdict,
        )
      }
    }
}

// The track is redone to the end, and an earlier one of its frames needs rendering.
spec fn follows_damage(track: Track, row: [Verdict], index: Size) -> Bool {
  track.redoes_to_end and any before in 0..index { row[before].needs_render }
}

spec fn is_sound(
  show: Show,
  verdicts: [List<Verdict>],
  id: FrameId,
  is_being_redone: Bool,
  verdict: Verdict,
) -> Bool {
  spec file = show.tracks[id.track].file_at(id.index)
  spec has_damaged_source = any source: FrameId {
    show.is_built_from(id, source) and is_damaged(verdicts, source)
  }

  (verdict == :missing) == (file is none)
    and (verdict == :empty) == (file?.size == 0)
    and (if file is none or file?.size == 0 { verdict.needs_render })
    and (if has_damaged_source or is_being_redone {
      verdict is :missing | :empty | :rejected | :carried
    } else {
      verdict != :carried
    })
}

pub spec fn is_rejected(show: Show, rulings: Rulings, id: FrameId) -> Bool {
  show.tracks[id.track].file_at(id.index) is some(file)
    and rulings.decision_on(show.tracks[id.track].name(), show.frame_number(id), file)
      is some(:reject)
}

spec fn size_at(track: Track, index: Int) -> Bytes? {
  if 0 <= index < track.range.count() { track.file_at(index)?.size } else { none }
}

spec fn is_undersized(track: Track, index: Size, percent: Percent) -> Bool {
  is_dip(range_list(0, track.range.count()).map(at => size_at(track, at)), index, percent)
}

// The file is older than its shot's change, or than a frame that it's built from.
spec fn is_outdated(show: Show, id: FrameId) -> Bool {
  show.tracks[id.track].file_at(id.index)?.written is some(written)
    and any moment: Moment { is_source_time(show, id, moment) and written < moment }
}

spec fn is_source_time(show: Show, id: FrameId, moment: Moment) -> Bool {
  show.tracks[id.track].changed == moment or any source: FrameId {
    show.is_built_from(id, source)
      and show.tracks[source.track].file_at(source.index)?.written == moment
  }
}

pub spec fn is_kept(show: Show, rulings: Rulings, id: FrameId) -> Bool {
  show.tracks[id.track].file_at(id.index) is some(file)
    and rulings.decision_on(show.tracks[id.track].name(), show.frame_number(id), file)
      == Decision.keep(sources_written(show, id))
}

// `is_sound` says when a frame is missing, empty or carried, and this says when it's anything else.
spec fn has_cause(
  show: Show,
  rulings: Rulings,
  id: FrameId,
  is_small: Bool,
  verdict: Verdict,
) -> Bool {
  spec is_suspect = is_small or is_outdated(show, id)

  match verdict {
    :missing | :empty => true
    :rejected => is_rejected(show, rulings, id)
    :carried => not is_rejected(show, rulings, id)
    :good => not is_rejected(show, rulings, id) and not is_suspect
    :kept => is_kept(show, rulings, id) and is_suspect
    :small => is_small and not is_kept(show, rulings, id)
    :stale => is_outdated(show, id) and not is_kept(show, rulings, id)
  }
}

// Nothing in the listing counts against this file. It's said without the rules for small and stale
// files, so that a mistake in those can't hide here too.
spec fn looks_fine(show: Show, id: FrameId, percent: Percent) -> Bool {
  spec track = show.tracks[id.track]

  track.file_at(id.index) is some(file)
    and (if file.size is some(size) {
      size > 0
        and every _, other in track.chosen.files { size * 100 >= (other.size else 0) * percent }
    })
    and if file.written is some(written) {
      (if track.changed is some(changed) { changed <= written }) and every source: FrameId {
        if show.is_built_from(id, source)
            and show.tracks[source.track].file_at(source.index)?.written is some(moment) {
          moment <= written
        }
      }
    }
}

fn is_damaged(verdicts: [List<Verdict>], id: FrameId) -> Bool {
  verdicts.get(id.track) is some(row)
    and row.get(id.index) is some(verdict)
    and verdict.needs_render
}

pub fn Survey.new(take show: Show, rulings: Rulings, small_percent: Percent) -> Survey {
  claim identical(result.show, show)
  claim every id: FrameId {
    if show.has(id) and is_rejected(show, rulings, id) { result.needs_render(id) }
  }

  claim every id: FrameId {
    if show.has(id) {
      has_cause(
        show,
        rulings,
        id,
        is_undersized(show.tracks[id.track], id.index, small_percent),
        result.verdict(id),
      )
    }
  }

  // Where a layer is redone to the end, no old frame is left after one that needs rendering.
  claim every id: FrameId {
    if result.needs_render(id) and show.tracks[id.track].redoes_to_end {
      every index in id.index..show.tracks[id.track].range.count() {
        result.needs_render(FrameId { ..id, index })
      }
    }
  }

  // A sound frame is left alone, unless it's rejected, a frame that it's built from is due, or its
  // layer is being redone from an earlier one.
  claim every id: FrameId {
    if show.has(id)
        and looks_fine(show, id, small_percent)
        and not is_rejected(show, rulings, id)
        and not follows_damage(show.tracks[id.track], result.verdicts[id.track], id.index)
        and (every source: FrameId {
          if show.is_built_from(id, source) { not result.needs_render(source) }
        }) {
      result.verdict(id) == :good
    }
  }

  var verdicts = List<List<Verdict>>()
  for at in 0..show.tracks.size {
    invariant verdicts.size == at and are_sound(show, verdicts)

    verdicts.push(judge_track(show, at, verdicts, rulings, small_percent))
  }

  Survey { show, verdicts }
}

fn judge_track(
  show: Show,
  at: Size,
  earlier: [List<Verdict>],
  rulings: Rulings,
  small_percent: Percent,
) -> List<Verdict> {
  require at < show.tracks.size
  claim result.size == show.tracks[at].range.count()
  claim every index, verdict in result {
    is_sound(
      show,
      earlier,
      FrameId { track: at, index },
      follows_damage(show.tracks[at], result, index),
      verdict,
    )
  }

  claim every index, verdict in result {
    if is_rejected(show, rulings, FrameId { track: at, index }) { verdict.needs_render }
  }

  claim every index, verdict in result {
    has_cause(
      show,
      rulings,
      FrameId { track: at, index },
      is_undersized(show.tracks[at], index, small_percent),
      verdict,
    )
  }

  dips = find_dips(sizes_of(show.tracks[at]), small_percent)
  var row = List<Verdict>(), is_being_redone = false
  for index in 0..show.tracks[at].range.count() {
    invariant row.size == index and is_being_redone == follows_damage(show.tracks[at], row, index)
    invariant every done, judged in row {
      is_sound(
        show,
        earlier,
        FrameId { track: at, index: done },
        follows_damage(show.tracks[at], row, done),
        judged,
      )
    }

    verdict = judge(
      show,
      FrameId { track: at, index },
      earlier,
      rulings,
      dips[index] is not none,
      is_being_redone,
    )
    row.push(verdict)
    if show.tracks[at].redoes_to_end and verdict.needs_render { is_being_redone = true }
  }

  row
}

// `is_being_redone` says that the frame's track is being redone to the end, from an earlier frame.
fn judge(
  show: Show,
  id: FrameId,
  earlier: [List<Verdict>],
  rulings: Rulings,
  is_small: Bool,
  is_being_redone: Bool,
) -> Verdict {
  require show.has(id)
  claim is_sound(show, earlier, id, is_being_redone, result)
  claim if is_rejected(show, rulings, id) { result.needs_render }
  claim has_cause(show, rulings, id, is_small, result)

  track = show.tracks[id.track]
  file = track.file_at(id.index) else return :missing
  if file.size == 0 { return :empty }
  decision = rulings.decision_on(track.name(), show.frame_number(id), file)
  if decision is some(:reject) { return :rejected }
  if is_being_redone or show.sources(id).any(source => is_damaged(earlier, source)) {
    return :carried
  }

  due = sources_written(show, id)
  is_stale = file.written is some(written) and due is some(moment) and written < moment
  if not is_small and not is_stale { return :good }
  if decision == Decision.keep(due) { :kept } else if is_small { :small } else { :stale }
}

// When the last of a frame's sources was written, or its shot was changed if that's later.
pub fn sources_written(show: Show, id: FrameId) -> Moment? {
  claim if result is some(last) { is_source_time(show, id, last) }
  claim every moment: Moment {
    if is_source_time(show, id, moment) { result is some(last) and moment <= last }
  }

  var moments =
    show.sources(id).filter_map(source => show.tracks[source.track].file_at(source.index)?.written)
  if show.tracks[id.track].changed is some(changed) { moments.push(changed) }
  moments.max()
}

pub fn sizes_of(track: Track) -> List<Bytes?> {
  claim result == range_list(0, track.range.count()).map(at => size_at(track, at))

  List.filled_by(track.range.count(), index => track.file_at(index)?.size)
}

pub fn Survey.verdict(self, id: FrameId) -> Verdict { @verdicts[id.track][id.index] }

pub fn Survey.needs_render(self, id: FrameId) -> Bool {
  claim result == (@show.has(id) and @verdict(id).needs_render)

  is_damaged(@verdicts, id)
}

pub fn Survey.count(self, verdict: Verdict) -> Int {
  @verdicts.sum(row => row.count(it => it == verdict))
}
