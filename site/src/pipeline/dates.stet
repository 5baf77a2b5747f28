// Finds the date among the words of a listing's line, in the ways that ls, find and dir write it.
import time { Date }
import ./amounts { half_day_start, is_size_unit, read_clock, read_stamp }

// What a line leaves unsaid: the year of "Jan 8", and whether 01/08 is in January or August.
pub data Calendar { today: Date, is_day_first: Bool }

// A date and time that took up `length` words.
pub data Dated { moment: Moment, length: Size }

// Dates such as 01/08/2027 are read the same way throughout a listing. One that can only be read
// one way settles it, or else one that would be in the future the other way. Failing those, a
// listing with AM or PM is taken to be American.
pub fn calendar_for(lines: [List<Text>], today: Date) -> Calendar {
  var has_half_days = false, is_day_first: Bool? = none
  for words in lines {
    (first, second, year) = words.filter_map(word => numeric_date(word)).first() else continue
    if first > 12 or second > 12 { return Calendar { today, is_day_first: first > 12 } }
    if words.has("AM") or words.has("PM") { has_half_days = true }
    fits_day_first = has_come(Date.of(year, second, first), today)
    if fits_day_first != has_come(Date.of(year, first, second), today) {
      is_day_first = fits_day_first
    }
  }

  Calendar { today, is_day_first: is_day_first else (not has_half_days) }
}

// A server's clock may be a day or two ahead of this one.
const days_ahead = 2

fn has_come(date: Date?, today: Date) -> Bool {
  date is some(day) and today.plus_days(days_ahead) is some(limit) and day <= limit
}

// Reads the date that the words begin with, if they do.
pub fn Calendar.read(self, words: [Text]) -> Dated? {
  first = try words.first()
  if read_stamp(first) is some(moment) { return with_clock(moment, words) }
  if numeric_date(first) is some((left, right, year)) {
    (month, day) = if @is_day_first { (right, left) } else { (left, right) }
    return with_clock((try Date.of(year, month, day)).start_of_day(), words)
  }

  @read_named_month(words)
}

// Reads "Jan 8 22:04", "8 Jan 22:04", "Jan 8 2026" or "Jan 8 22:04:09 2027".
fn Calendar.read_named_month(self, words: [Text]) -> Dated? {
  [first, second, third, ..] = words else return none
  (month, day_word) = match month_number(first) {
    some(number) => (number, second)
    none => (try month_number(second), first)
  }

  day = try day_word.parse_digits(10)
  clock = read_clock(third) else {
    date = try Date.of(try read_year(third), month, day)
    return Dated { moment: date.start_of_day(), length: 3 }
  }

  // ls only puts a year after a time that has seconds. Otherwise the number begins a file's name.
  if third.count(":") == 2 and words.size > 4 and read_year(words[3]) is some(year) {
    return Dated { moment: (try Date.of(year, month, day)).at(clock), length: 4 }
  }

  Dated { moment: (try @latest_date(month, day)).at(clock), length: 3 }
}

// ls leaves the year off a recent date.
fn Calendar.latest_date(self, month: Int, day: Int) -> Date? {
  limit = try @today.plus_days(days_ahead)
  if Date.of(limit.year, month, day) is some(date) and date <= limit { return date }
  Date.of(limit.year - 1, month, day)
}

// Adds the time, the AM or PM and the zone that may follow the date in the first word.
fn with_clock(day: Moment, words: [Text]) -> Dated {
  date_alone = Dated { moment: day, length: 1 }
  length: Size = match words {
    [_, number, unit, ..] if is_size_unit(unit) and not number.has(':') => return date_alone
    [_, _, "a." | "p.", "m.", ..] => 4
    [_, _, word, ..] if half_day_start(word) is not none or is_zone(word) => 3
    [_, _, ..] => 2
    else => return date_alone
  }

  // Finland writes "22.04".
  digits = if words[1].bytes is [_, _, '.', _, _] { words[1].replace(".", ":") } else { words[1] }
  clock = read_clock("{digits} {words[2..length].join("")}") else return date_alone
  Dated { moment: time.date(day).at(clock), length }
}

fn is_zone(word: Str) -> Bool {
  word.size == 5 and word[0] is '+' | '-' and word[1..].parse_digits(10) is not none
}

fn numeric_date(word: Str) -> (Int, Int, Int)? {
  if not (8 <= word.size <= 10) { return none }
  spelled = word.replace(".", "/").replace("-", "/")
  [left, right, year] = spelled.split('/').list() else return none
  (try left.parse_digits(10), try right.parse_digits(10), try read_year(year))
}

fn read_year(word: Str) -> Int? {
  if word.size == 4 { word.parse_digits(10) } else { none }
}

fn month_number(word: Str) -> Int? {
  if word.size != 3 { return none }
  1 + (try time.month_names.find_where(name => name[..3].equals_no_case_ascii(word)))
}
