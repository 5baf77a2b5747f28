expect compact([], 1) == ""
expect compact([1001, 1002, 1003, 1004, 1010, 1012, 1013], 1) == "1001-1004,1010,1012-1013"
expect compact([1001, 1003, 1009, 1011, 1013], 2) == "1001-1003x2,1009-1013x2"
expect compact([4, 8, 12, 13, 14], 1) == "4-12x4,13-14"
expect compact([1004, 1031], 1) == "1004,1031"

test "a range on twos stops short of an even last frame, and holds each picture" {
  range = FrameRange { first: 1001, last: 1006, step: 2 }
  expect range.count() == 3 and range.frame_at(2) == 1005
  expect range.has(1003) and not range.has(1004) and not range.has(1007)
  expect [1000, 1001, 1002, 1003, 1006].map(frame => range.index_showing(frame)) == [0, 0, 0, 1, 2]
}

test "the written ranges read back as the same frames" (numbers: List<u8>, step: Step) {
  frames: List<Frame> = numbers.sorted().map(number => Frame(number))
  var read_back = List<Frame>()
  for part in compact(frames, step).split(',') {
    if part.is_empty() { continue }
    (ends, stride) = part.cut('x')
    (first, last) = ends.cut('-')
    var frame = first.to_int() else panic("no first frame")
    while frame <= ((last else first).to_int() else panic("no last frame")) {
      read_back.push(frame)
      frame += (stride else "1").to_int() else panic("no step")
    }
  }

  expect read_back == frames
}
