// Cuts a run of frames into pieces that take about the same time.
import ./layers { Seconds }
import ./tracks { FrameId }

pub data Work { frame: FrameId, seconds: Seconds }

pub spec fn time_of(work: [Work]) -> Int { work.sum(item => item.seconds) }

pub fn total_seconds(work: [Work]) -> Int {
  claim result == time_of(work)

  work.sum(item => item.seconds)
}

// The time that each piece should take, if pieces of about `target` are to share the work evenly.
// A frame can't be split, so the slowest sets a floor.
pub fn fair_share(work: [Work], target: Seconds) -> Int {
  claim result >= slowest(work)

  // It's from three quarters of the target to half as much again, if the work allows that.
  claim 2 * result <= 3 * target or result == slowest(work)
  claim 4 * result >= 3 * target or result == time_of(work)

  total = total_seconds(work)
  piece_count = max((total + target / 2) / target, 1)
  max(total.ceil_div(piece_count), slowest(work))
}

pub fn slowest(work: [Work]) -> Int {
  claim result >= 0 and every item in work { item.seconds <= result }
  claim if work.is_empty() {
    result == 0
  } else {
    any item in work { item.seconds == result }
  }

  work.map(item => item.seconds).max() else 0
}

// A frame goes in the piece that has room for at least half of it. What a piece runs over or under
// is passed on to the next, so the error doesn't pile up in the last.
pub fn cut(work: [Work], share: Int) -> List<List<Work>> {
  proved require share >= slowest(work)
  claim result.flat_map(piece => piece) == work and every piece in result { piece.size > 0 }

  // Each piece is within one frame's time of the share, except that the last may be shorter.
  claim every piece in result { time_of(piece) <= share + slowest(work) }
  claim every at in 0..result.size - 1 { time_of(result[at]) >= share - slowest(work) }

  claim if time_of(work) <= share { result.size <= 1 }

  var pieces = List<List<Work>>(), piece = List<Work>(), room = share
  for at, item in work {
    invariant pieces.flat_map(done => done) + piece == work[..at]
      and (piece.size > 0 or room == share)
    invariant if time_of(work) <= share {
      pieces.is_empty() and room == share - time_of(work[..at])
    }

    invariant 2 * room >= -slowest(work)
    invariant -slowest(work) <= 2 * (room + time_of(piece) - share) <= slowest(work)
    invariant every done in pieces {
      done.size > 0 and (time_of(done) - share).abs() <= slowest(work)
    }

    if item.seconds > 2 * room {
      pieces.push(replace(edit piece, []))
      room += share
    }

    piece.push(item)
    room -= item.seconds
  }

  if not piece.is_empty() { pieces.push(piece) }
  pieces
}
