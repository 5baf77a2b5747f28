// Picks the one sequence that stands for a layer of a shot.
import ./editions { Edition }
import ./listing { FileFacts, image_formats }
import ./ranges { Frame }
import ./sequences { Pattern, Sequence }

// The version that's to be delivered. It has no pattern if none of it is on disk.
pub data Take { edition: Edition, pattern: Pattern? = none, files: Map<Frame, FileFacts> = Map() }

// Takes the newest version, or the one that the shot list pins, however few frames that has.
pub fn choose_take(candidates: [Sequence], pinned: Int?) -> Take {
  claim every other in candidates {
    if fits(other, pinned) { other.recency() <= result.edition.recency() }
  }

  claim if pinned is some(pin) { result.edition.pin == pin }

  // Its files are those of a single sequence of that edition, so no other's can fill a hole.
  claim if any sequence in candidates { fits(sequence, pinned) } {
    any sequence in candidates {
      sequence.identity.edition == result.edition and identical(sequence.files, result.files)
    }
  } else {
    result.files.is_empty()
      and result.edition == Edition { version: pinned else 0, pin: pinned else 0 }
  }

  allowed = candidates.filter(it => fits(it, pinned))
  newest = allowed.map(it => it.recency()).max()
    else return Take { edition: Edition { version: pinned else 0, pin: pinned else 0 } }
  copies = allowed.filter(it => it.recency() == newest)
  best = copies.min_by(it => (format_rank(it), -it.files.size)) else panic("one is the newest")
  Take { edition: best.identity.edition, pattern: best.pattern, files: best.files }
}

fn fits(sequence: Sequence, pinned: Int?) -> Bool {
  pinned is none or pinned == sequence.identity.edition.pin
}

pub fn format_rank(sequence: Sequence) -> Int {
  image_formats.find(sequence.pattern.format.lower_ascii()) else image_formats.size
}
