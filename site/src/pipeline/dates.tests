const today = Date { year: 2027, month: 1, day: 8 }

fn read_date(line: Str) -> Text {
  words = line.words().list().map(word => Text(word))
  dated = calendar_for([words], today).read(words) else return "none"
  "{dated.moment} in {dated.length}"
}

expect read_date("2027-01-07 22:04:09.000000000 +0100 a.exr") == "2027-01-07T22:04:09.000Z in 3"
expect read_date("2027-01-07+22:04:09.5 a.exr") == "2027-01-07T22:04:09.000Z in 1"
expect read_date("Jan 7 22:04 a.exr") == "2027-01-07T22:04:00.000Z in 3"
expect read_date("7 Jan 22:04:09 2026 a.exr") == "2026-01-07T22:04:09.000Z in 4"
expect read_date("Mar 2 2026 a.exr") == "2026-03-02T00:00:00.000Z in 3"
expect read_date("render 7 22:04") == "none"

test "December's files are from last year, and tomorrow's are from this one" {
  expect read_date("Dec 31 23:59 a.exr") == "2026-12-31T23:59:00.000Z in 3"
  expect read_date("Jan 9 01:00 a.exr") == "2027-01-09T01:00:00.000Z in 3"
}

test "one date that can't be misread settles the order of day and month" {
  expect read_date("01/07/2027 10:04 PM") == "2027-01-07T22:04:00.000Z in 3"
  expect read_date("07/01/2027 12:04 AM 31/12/2026") == "2027-01-07T00:04:00.000Z in 3"
  expect read_date("07.01.2027 22:04") == "2027-01-07T22:04:00.000Z in 2"
  expect read_date("01/07/2027 22:04 12/31/2026") == "2027-01-07T22:04:00.000Z in 2"
}

test "yesterday's files from Australia aren't dated next July" {
  expect read_date("07/01/2027 11:00 AM") == "2027-01-07T11:00:00.000Z in 3"
}

test "no file that was written in the past is dated in the future" {
  for days in 0..400 {
    date = today.plus_days(-days) else panic("that's a date")
    (day, month) = (Int(date.day).zero_pad(2), Int(date.month).zero_pad(2))
    for written in ["{day}/{month}/", "{month}/{day}/", "{day}.{month}."] {
      for clock in ["11:00", "11:00 AM"] {
        expect read_date("{written}{date.year} {clock}") < "2027-01-11"
      }
    }
  }
}

test "a date in a file's name has no say in the order of day and month" {
  expect read_date("01/07/2027 10:04 PM <DIR> 24.12.2026") == "2027-01-07T22:04:00.000Z in 3"
}
