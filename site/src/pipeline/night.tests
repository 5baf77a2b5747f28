import ./amounts { read_stamp }

fn night(start: Str, deliver_by: Str = "") -> Night {
  Night { start: read_stamp(start), deliver_by: read_stamp(deliver_by) }
}

test "a delivery time is used just if it's later than a start" {
  usable = night("2027-01-09 23:00", "2027-01-10 00:32")
  expect usable.length() == 5520 and usable.problem() is none
  for blank in [night(""), night("2027-01-09 23:00")] {
    expect blank.length() is none and blank.problem() is none
  }

  for start in ["", "2027-01-09 23:00", "2027-01-09 23:01"] {
    unusable = night(start, "2027-01-09 23:00")
    expect unusable.length() is none and unusable.problem() is not none
  }
}

test "a time has its date unless that's the start's" {
  expect [59, 60, 31 * 1440].map(minutes => night("2027-01-09 23:00").time_text(minutes))
    == ["23:59", "10 Jan 00:00", "9 Feb 23:00"]
  expect night("").time_text(92) == "1h 32m"
}

test "a start at the end of the calendar is no trouble" {
  expect night("9999-12-31 23:59").time_text(0) == "23:59"
  _ = night("9999-12-31 23:59").time_text(1_000_000)
}
