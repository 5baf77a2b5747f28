// Draws an "x" for each dip. A negative size stands for a gap.
fn dips(sizes: [Int]) -> Text {
  find_dips(sizes.map(size => Bytes.of(size)), 50)
    .map(dip => if dip is none { "." } else { "x" })
    .join("")
}

expect dips([]) == "" and dips([1]) == "." and dips([-1, -1]) == ".."

test "a dip is under half of its neighbor, and exactly half isn't" {
  expect dips([100, 49, 100, 50, 100]) == ".x..."
  expect find_dips([80, 80, 10, 90], 50) == [none, none, 80, none]
}

test "a run of bad files is found whole, at either end and across a gap" {
  expect dips([9, 9, 100, 100, -1, 9, 12, 9, 100, 100, 9, 9]) == "xx...xxx..xx"
  expect dips([100, 100, 100, 9, 9, 9, 9, 9, 9, 9]) == "...xxxxxxx"
}

test "a fade and a flash aren't damage" {
  expect dips([100, 100, 80, 60, 40, 25, 15, 10, 10]) == "........."
  expect dips([100, 100, 100, 100, 900, 900, 100, 100, 100, 100]) == ".........."
}

test "among files that vary a little, just the truncated one is found" (
  noise: List<u8>,
  place: u8,
) {
  var sizes = noise.map(extra => 1000 + Int(extra)) + [1000]
  at = Int(place) % (sizes.size + 1)
  sizes.insert(at, 499)
  expect dips(sizes) == "{".".repeat(at)}x{".".repeat(sizes.size - at - 1)}"
}

test "a disk that filled up early leaves stubs, however few whole frames came first" {
  expect dips([9_000_000, 9_000_000] + List.filled(10, 512)) == "..xxxxxxxxxx"
}
