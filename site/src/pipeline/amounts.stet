// Reads and writes the sizes, dates and durations that come up in a listing.
import time { Date, TimeOfDay }
import zone

// This allows for files of up to a petabyte.
pub type Bytes = Int where 0 <= it <= 1 << 50

table unit_size(unit: Str) -> F64? {
  "" or "b" or "bytes" => 1.0
  "k" or "kb" or "kib" => 1024.0
  "m" or "mb" or "mib" => 1_048_576.0
  "g" or "gb" or "gib" => 1_073_741_824.0
  else                 => none
}

const number_bytes = ascii_set("0123456789.,")
const clock_bytes = ascii_set("0123456789.: ")

pub fn is_size_unit(word: Str) -> Bool { unit_size(word.lower_ascii()) is not none }

// Reads "4096", "1,204,224", "1.204.224", "1.2M" or "1,2M".
pub fn read_size(word: Str) -> Bytes? {
  number_end = word.skip(0, number_bytes)
  (number, unit) = (word[..number_end], word[number_end..])
  if unit.is_empty() {
    return Bytes.of(try without_separators(number).parse_digits(10))
  }

  bytes = (try number.replace(",", ".").to_float()) * (try unit_size(unit.lower_ascii()))
  Bytes.of(try bytes.round().to_int())
}

// Drops the separators from a number that's written in thousands, and leaves any other alone.
fn without_separators(number: Str) -> Text {
  groups = number.replace(".", ",").split(',').list().map(group => Text(group))
  if groups[1..].all(group => group.size == 3) { groups.join("") } else { number }
}

pub fn size_text(bytes: Bytes) -> Text {
  if bytes < 1024 { return bytes.with_noun("byte", "bytes") }
  kilobytes = F64(bytes) / 1024.0
  if kilobytes < 1000.0 {
    "{kilobytes.to_fixed(0)} KB"
  } else {
    "{(kilobytes / 1024.0).to_fixed(1)} MB"
  }
}

// Reads "22:04", "9:05:07 PM" or "22:04:09.123456789". It drops any fraction of a second or zone.
pub fn read_clock(text: Str) -> TimeOfDay? {
  (digits, some(rest)) = text.cut(':') else return none
  var hour = try digits.parse_digits(10)
  ending = rest[rest.skip(0, clock_bytes)..]
  if 1 <= hour <= 12 and half_day_start(ending.cut(' ').0) is some(start) {
    hour = start + hour % 12
  }

  has_seconds = rest.size >= 5 and rest[2] == ':'
  TimeOfDay.parse("{hour.zero_pad(2)}:{rest.first_bytes(if has_seconds { 5 } else { 2 })}")
}

// The hour that an "AM" or a "p.m." counts from.
pub fn half_day_start(word: Str) -> Int? {
  if word.size > 4 { return none }
  match word.lower_ascii() {
    "am" | "a.m" | "a.m." => 0
    "pm" | "p.m" | "p.m." => 12
    else => none
  }
}

// Reads "2027-01-08" with an optional time after a space, a T or a plus sign.
pub fn read_stamp(text: Str) -> Moment? {
  date = try Date.parse(text.first_bytes(10))
  if text.size == 10 { return date.start_of_day() }
  if text[10] is not (' ' | 'T' | 't' | '+') { return none }
  date.at(try read_clock(text[11..].lower_ascii().trim_prefix("at ")))
}

// A listing's times are kept as they were written, whatever zone that was in.
pub fn stamp_text(moment: Moment) -> Text { zone.format("%-d %b, %H:%M", moment) }

// A duration that's this long is written without its seconds.
const long_seconds = 600

// Writes "45s", "12m", "4m 30s" or "3h 05m".
pub fn duration_text(seconds: Int) -> Text {
  if seconds < 60 { return "{seconds}s" }
  if seconds < long_seconds and seconds % 60 != 0 {
    return "{seconds / 60}m {(seconds % 60).zero_pad(2)}s"
  }

  minutes = (seconds + 30) / 60
  if minutes < 60 { "{minutes}m" } else { "{minutes / 60}h {(minutes % 60).zero_pad(2)}m" }
}

// The same, but it rounds up where it drops the seconds, so it never promises work too soon.
pub fn rounded_up_text(seconds: Int) -> Text {
  duration_text(if seconds < long_seconds { seconds } else { seconds.ceil_div(60) * 60 })
}
