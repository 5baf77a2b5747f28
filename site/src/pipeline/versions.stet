// Picks the one sequence that stands for a layer of a shot.
import ./editions { Edition }
import ./listing { FileFacts, image_formats }
import ./patterns { Pattern }
import ./ranges { Frame }
import ./sequences { Sequence }

// The version that's to be delivered. It has no pattern if none of it is on disk, or only previews.
pub data ChosenRender {
  edition: Edition,
  pattern: Pattern? = none,
  files: Map<Frame, FileFacts> = Map(),
}

// Chooses the newest version, or the one that the shot list pins, however few frames that has.
pub fn choose_render(candidates: [Sequence], pinned: Int?) -> ChosenRender {
  claim every other in candidates {
    if fits(other, pinned) { other.recency() <= result.edition.recency() }
  }

  claim if pinned is some(pin) { result.edition.pin == pin }

  // Its files are those of a single sequence of that edition, so no other's can fill a hole.
  claim if any sequence in candidates { fits(sequence, pinned) } {
    any sequence in candidates { is_chosen_from(result, sequence, candidates) }
  } else {
    result.files.is_empty()
      and result.edition == Edition { version: pinned else 0, pin: pinned else 0 }
  }

  allowed = candidates.filter(it => fits(it, pinned))
  newest = allowed.map(it => it.recency()).max()
    else return ChosenRender { edition: Edition { version: pinned else 0, pin: pinned else 0 } }
  copies = allowed.filter(it => it.recency() == newest)
  best = best_copy(copies)
  spec source = best
  chosen = if is_only_a_preview(best, candidates) {
    ChosenRender { edition: best.identity.edition }
  } else {
    ChosenRender { edition: best.identity.edition, pattern: best.pattern, files: best.files }
  }

  prove is_chosen_from(chosen, source, candidates)
  chosen
}

pub spec fn is_chosen_from(
  chosen: ChosenRender,
  sequence: Sequence,
  candidates: [Sequence],
) -> Bool {
  sequence.identity.edition == chosen.edition
    and (every other in candidates {
      if other.identity.edition == chosen.edition {
        not is_later_copy(other, sequence) and if sequence.is_preview() { other.is_preview() }
      }
    })
    and if is_only_a_preview(sequence, candidates) {
      chosen.files.is_empty()
    } else {
      identical(sequence.files, chosen.files)
    }
}

// Chooses among the sequences of one version, rev and take. The better format wins, then the copy
// that was written last, and then the one with more frames.
fn best_copy(copies: [Sequence]) -> Sequence {
  require not copies.is_empty()
  claim any one in copies { identical(one, result) }
  claim every other in copies { not is_later_copy(other, result) }
  claim if result.is_preview() {
    every other in copies { other.is_preview() }
  }

  at = copies.find_min_by(it => (it.is_preview(), format_rank(it))) else panic("there's a copy")
  rivals =
    copies.filter(it => it.pattern.format.lower_ascii() == copies[at].pattern.format.lower_ascii())
  latest = rivals.filter_map(it => last_written(it)).max()
  current = rivals.filter(it => last_written(it) is none or last_written(it) == latest)
  current.min_by(it => -it.files.size) else panic("one was written last")
}

fn last_written(sequence: Sequence) -> Moment? {
  claim every _, file in sequence.files {
    if file.written is some(moment) { result is some(last) and moment <= last }
  }

  claim result is none or any _, file in sequence.files { file.written == result }

  sequence.files.values().filter_map(file => file.written).max()
}

// The two are in one format and both have times, and `one` has the most recently written file.
pub spec fn is_later_copy(one: Sequence, other: Sequence) -> Bool {
  one.pattern.format.lower_ascii() == other.pattern.format.lower_ascii()
    and (any _, file in other.files { file.written is not none })
    and any _, file in one.files {
      file.written is some(later) and every _, own in other.files {
        if own.written is some(earlier) { earlier < later }
      }
    }
}

// A layer that has been rendered in another format isn't delivered as jpgs.
fn is_only_a_preview(sequence: Sequence, candidates: [Sequence]) -> Bool {
  sequence.is_preview()
    and not sequence.files.is_empty()
    and candidates.any(it => it.is_render() and it.recency() < sequence.recency())
}

fn fits(sequence: Sequence, pinned: Int?) -> Bool {
  pinned is none or pinned == sequence.identity.edition.pin
}

pub fn format_rank(sequence: Sequence) -> Int {
  image_formats.find(sequence.pattern.format.lower_ascii()) else image_formats.size
}
