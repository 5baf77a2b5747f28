// Frame ranges, such as 1001-1095x2, and the folding of a list of frames into them.

// A file's name can have a frame number of up to nine digits.
pub type Frame = Int where 0 <= it <= 999_999_999

// A range on twos has a step of 2.
pub type Step = Int where 1 <= it <= 999_999_999

// Every `step`th frame from `first`, for as long as they don't pass `last`.
pub data FrameRange { first: Frame, last: Frame, step: Step = 1 } where first <= last

pub fn FrameRange.count(self) -> Size {
  claim result >= 1
  claim @first + (result - 1) * @step <= @last < @first + result * @step

  (@last - @first) / @step + 1
}

pub fn FrameRange.frame_at(self, index: Size) -> Frame {
  require index < @count()
  claim @has(result)

  @first + index * @step
}

pub fn FrameRange.has(self, frame: Int) -> Bool {
  @first <= frame <= @last and (frame - @first) % @step == 0
}

// The index of the picture that's on screen at `frame`. On twos, each is held for two frames.
pub fn FrameRange.index_showing(self, frame: Frame) -> Size {
  claim result < @count()
  claim if @first <= frame <= @last { 0 <= frame - (@first + result * @step) < @step }
  claim (if frame < @first { result == 0 }) and (if frame > @last { result == @count() - 1 })

  (frame.clamp(@first, @last) - @first) / @step
}

// Counting through a range leaves out none of its frames.
pub proof fn reaches_every_frame(range: FrameRange, frame: Frame) {
  claim if range.has(frame) { range.frame_at(range.index_showing(frame)) == frame }
}

pub fn FrameRange.text(self) -> Text {
  claim range_in(result) == spelled_out(self)
  claim not result.has(',')

  if @first == @last { return "{@first}" }
  if @step == 1 { "{@first}-{@last}" } else { "{@first}-{@last}x{@step}" }
}

// The frames that a render farm would take a range to mean.
pub spec fn spelled_out(range: FrameRange) -> [Int] {
  range_list(0, range.count()).map(index => range.first + index * range.step)
}

// How a render farm reads "1001-1004,1010,1021-1031x2". What it can't read has no frames.
pub spec fn frames_in(text: [u8]) -> [Int] { text.parts(',').flat_map(part => range_in(part)) }

spec fn range_in(text: [u8]) -> [Int] {
  (ends, step_text) = text.cut('x')
  (first_text, last_text) = ends.cut('-')
  first = parsed_int(first_text) else return []
  last = parsed_int(last_text else first_text) else return []
  step = parsed_int(step_text else "1") else return []
  if step < 1 or last < first { return [] }
  range_list(0, (last - first) / step + 1).map(index => first + index * step)
}

// Folds frames into ranges. `step` is the one that they were rendered on.
pub fn fold(frames: [Frame], step: Step) -> List<FrameRange> {
  claim result.flat_map(spelled_out) == frames.map(frame => Int(frame))

  var ranges = List<FrameRange>(), at: Size = 0
  while at < frames.size {
    range = leading_range(frames[at..], step)
    ranges.push(range)
    at += range.count()
  }

  ranges
}

// The longest range that the frames begin with.
fn leading_range(frames: [Frame], usual_step: Step) -> FrameRange {
  require frames.size > 0
  claim result.count() <= frames.size
  claim every i in 0..result.count() { frames[i] == result.first + i * result.step }

  first = frames[0]
  alone = FrameRange { first, last: first }
  step = Step.of((frames.get(1) else first) - first) else return alone
  var length: Size = 2
  while length < frames.size and frames[length] == frames[length - 1] + step { length += 1 }

  // Any two frames are some step apart, but "1004,1031" is plainer than "1004-1031x27".
  if length == 2 and step != usual_step { return alone }
  FrameRange { first, last: frames[length - 1], step }
}

// Writes frames as render farms take them, as in "1001-1004,1010,1021-1031x2".
pub fn compact(frames: [Frame], step: Step) -> Text {
  claim frames_in(result) == frames.map(frame => Int(frame))

  ranges = fold(frames, step)
  texts = ranges.map(range => range.text())
  proof reads_each_range(texts, ranges)
  texts.join(",")
}

proof fn reads_each_range(texts: [Text], ranges: [FrameRange]) {
  require texts.size == ranges.size
  require every at, text in texts {
    not text.has(',') and range_in(text) == spelled_out(ranges[at])
  }

  claim frames_in(texts.join(",")) == ranges.flat_map(spelled_out)

  if texts.size > 1 {
    spec last = texts.size - 1
    reads_each_range(texts[..last], ranges[..last])
    parts_join(texts[..last].join(","), ',', texts[last])
  }
}
