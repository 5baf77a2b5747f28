// Picks the one sequence that stands for a layer of a shot.
import ./listing { FileFacts, image_formats }
import ./ranges { Frame }
import ./sequences { Pattern, Sequence }

// The version that's to be delivered. It has no pattern if none of it is on disk.
pub data Take {
  version: Int,
  revision: Int = 0,
  pattern: Pattern? = none,
  files: Map<Frame, FileFacts> = Map(),
}

// Takes the newest version, or the one that the shot list pins, however few frames that has.
pub fn choose_take(candidates: [Sequence], pinned: Int?) -> Take {
  claim if pinned is some(version) { result.version == version }
  claim if pinned is none {
    every other in candidates { other.identity.version <= result.version }
  }

  claim if pinned is none and candidates.is_empty() { result.version == 0 }
  claim every other in candidates {
    if other.identity.version == result.version { other.identity.revision <= result.revision }
  }

  // Its files are those of a single sequence of that version, so no other's can fill a hole.
  claim if any sequence in candidates { sequence.identity.version == result.version } {
    any sequence in candidates {
      sequence.identity.version == result.version
        and sequence.identity.revision == result.revision
        and identical(sequence.files, result.files)
    }
  } else {
    result.files.is_empty() and (pinned is not none or candidates.is_empty())
  }

  version = pinned else candidates.map(sequence => sequence.identity.version).max() else 0
  copies = candidates.filter(sequence => sequence.identity.version == version)
  best = copies.min_by(it => (-it.identity.revision, format_rank(it), -it.files.size))
    else return Take { version }
  Take { version, revision: best.identity.revision, pattern: best.pattern, files: best.files }
}

fn format_rank(sequence: Sequence) -> Int {
  image_formats.find(sequence.pattern.format.lower_ascii()) else image_formats.size
}
