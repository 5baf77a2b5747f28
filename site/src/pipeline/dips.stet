// Finds the files that are much smaller than their neighbors.
import ./amounts { Bytes }

pub type Percent = Int where 1 <= it <= 99

// For each file that's under `percent` of the nearest sound one before or after it, gives the size
// that it was held to. A fade is gradual, so it passes, but a sudden drop counts for as long as it
// lasts. A size is none where there's no file, or the listing doesn't give one.
pub fn find_dips(sizes: [Bytes?], percent: Percent) -> List<Bytes?> {
  claim result.size == sizes.size

  // Nothing is held to more than this, or one bright flash would condemn the rest of the shot.
  ceiling = upper_quartile(sizes)
  forward = drops(sizes, percent, ceiling)
  backward = drops(sizes.reversed(), percent, ceiling).reversed()
  List.filled_by(sizes.size, at => if forward[at] is none { backward[at] } else { forward[at] })
}

fn drops(sizes: [Bytes?], percent: Percent, ceiling: Bytes) -> List<Bytes?> {
  var found = List<Bytes?>(), neighbor: Bytes = 0
  for known in sizes {
    if known is some(size) and size * 100 < neighbor * percent {
      found.push(neighbor)
    } else {
      found.push(none)
      if known is some(size) { neighbor = min(size, ceiling) }
    }
  }

  found
}

fn upper_quartile(sizes: [Bytes?]) -> Bytes {
  known = sizes.filter_map(size => size).filter(size => size > 0).sorted()
  if known.is_empty() { 0 } else { known[known.size * 3 / 4] }
}
