fn piece_times(times: [Seconds], target: Seconds) -> List<Int> {
  work = times.map(seconds => Work { frame: FrameId { track: 0, index: 0 }, seconds })
  cut(work, fair_share(work, target)).map(piece => total_seconds(piece))
}

expect piece_times([], 60) == []

test "the remainder is spread over the pieces, and isn't left as a stub" {
  expect piece_times(List.filled(13, 10), 40) == [40, 50, 40]
  expect piece_times([50, 50, 10, 10, 10, 10, 10, 10, 10, 10, 10, 10], 100) == [100, 100]
}

test "a frame that's longer than the target is a piece of its own" {
  expect piece_times([500, 500], 60) == [500, 500]
}

test "the last piece's time is near the others', if frames are short" (times: List<u8>) {
  seconds: List<Seconds> = times.flat_map(time => List.filled(5, Seconds(1 + Int(time) % 20)))
  found = piece_times(seconds, 100)
  expect (found.max() else 0) - (found.min() else 0) <= 2 * 20 + found.size
}
