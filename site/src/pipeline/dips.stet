// Finds the files that are much smaller than their neighbors.
import ./amounts { Bytes }

pub type Percent = Int where 1 <= it <= 99

// A file is too small if the sizes drop on the way to it, from either end of the shot.
pub spec fn is_dip(sizes: [Bytes?], at: Int, percent: Percent) -> Bool {
  spec ceiling = ceiling_for(sizes)

  is_drop(sizes, at, percent, ceiling)
    or is_drop(sizes.reversed(), sizes.size - 1 - at, percent, ceiling)
}

// There's an earlier file that this one is far under, as are all those in between.
spec fn is_drop(sizes: [Bytes?], at: Int, percent: Percent, ceiling: Bytes) -> Bool {
  sizes.get(at) is some(some(_)) and any from in 0..at {
    sizes[from] is some(neighbor)
      and are_under(sizes, from + 1, at + 1, min(neighbor, ceiling), percent)
  }
}

spec fn are_under(sizes: [Bytes?], start: Int, end: Int, usual: Int, percent: Percent) -> Bool {
  every at in start..end {
    if sizes.get(at) is some(some(size)) { size * 100 < usual * percent }
  }
}

spec fn is_stub_beside(sizes: [Bytes?], at: Int, other: Int, percent: Percent) -> Bool {
  sizes.get(at) is some(some(size))
    and sizes.get(other) is some(some(whole))
    and size * 100 < whole / 10 * percent
}

// For each file that's under `percent` of the nearest sound one before or after it, gives the size
// that it was held to. A fade is gradual, so it passes, but a sudden drop counts for as long as it
// lasts. A size is none where there's no file, or the listing doesn't give one.
pub fn find_dips(sizes: [Bytes?], percent: Percent) -> List<Bytes?> {
  claim result.size == sizes.size
  claim every at, dip in result { (dip is not none) == is_dip(sizes, at, percent) }

  // A stub beside a whole frame never passes, whatever the rest of the layer is like.
  claim every at, dip in result {
    if is_stub_beside(sizes, at, at - 1, percent) or is_stub_beside(sizes, at, at + 1, percent) {
      dip is not none
    }
  }

  ceiling = ceiling_for(sizes)
  forward = drops(sizes, percent, ceiling)
  backward = drops(sizes.reversed(), percent, ceiling).reversed()
  List.filled_by(sizes.size, at => if forward[at] is none { backward[at] } else { forward[at] })
}

fn drops(sizes: [Bytes?], percent: Percent, ceiling: Bytes) -> List<Bytes?> {
  claim result.size == sizes.size
  claim every at, drop in result { (drop is not none) == is_drop(sizes, at, percent, ceiling) }

  var found = List<Bytes?>(), neighbor: Bytes = 0
  spec var after_neighbor = 0
  for at, known in sizes {
    // The neighbor is the last file that didn't drop, and no earlier one sets a higher bar.
    invariant if after_neighbor == 0 {
      neighbor == 0
    } else {
      sizes[after_neighbor - 1] is some(size)
        and neighbor == min(size, ceiling)
        and are_under(sizes, after_neighbor, at, neighbor, percent)
    }

    invariant every from in 0..at {
      if sizes[from] is some(size) and are_under(sizes, from + 1, at, min(size, ceiling), percent) {
        min(size, ceiling) <= neighbor
      }
    }

    if known is some(size) and size * 100 < neighbor * percent {
      found.push(neighbor)
    } else {
      found.push(none)
      if known is some(size) {
        neighbor = min(size, ceiling)
        spec after_neighbor = at + 1
      }
    }
  }

  found
}

// Nothing is held to more than this, or one bright flash would condemn the rest of the shot. But
// files that are over ten times the rest are more likely the only whole ones.
fn ceiling_for(sizes: [Bytes?]) -> Bytes {
  max(upper_quartile(sizes), (sizes.filter_map(size => size).max() else 0) / 10)
}

// Of the files that have any bytes, a quarter or more are this large, and fewer are larger.
fn upper_quartile(sizes: [Bytes?]) -> Bytes {
  claim 4 * count_over(sizes, result - 1) >= count_over(sizes, 0)
  claim if count_over(sizes, 0) == 0 {
    result == 0
  } else {
    4 * count_over(sizes, result) < count_over(sizes, 0)
  }

  known = sizes.filter_map(size => size).filter(size => size > 0).sorted()
  if known.is_empty() { return 0 }
  at = known.size * 3 / 4
  prove count_over(sizes, 0) == known.size
  prove count_over(sizes, known[at] - 1) == known.count(size => size > known[at] - 1)
  prove count_over(sizes, known[at]) == known.count(size => size > known[at])
  prove known[at..].count(size => size > known[at] - 1) == known.size - at
  prove known[..at + 1].count(size => size > known[at]) == 0
  known[at]
}

spec fn count_over(sizes: [Bytes?], floor: Int) -> Int {
  sizes.filter_map(size => size).count(size => size > floor)
}
