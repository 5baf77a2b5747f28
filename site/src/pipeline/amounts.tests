expect ["0", "4096", "1,204,224", "1.204.224", "512K", "1.5M", "1,5MB"].map(read_size)
  == [0, 4096, 1_204_224, 1_204_224, 524_288, 1_572_864, 1_572_864]

expect ["", "M", "12x", "1.5", "-4", "2027-01-08", "99999999999999999999"].all(
  word => read_size(word) is none
)

expect [0, 1, 1023, 524_288, 1_572_864].map(size => size_text(size))
  == ["0 bytes", "1 byte", "1,023 bytes", "512 KB", "1.5 MB"]

expect [0, 45, 60, 270, 725, 3590, 11_100].map(duration_text)
  == ["0s", "45s", "1m", "4m 30s", "12m", "1h 00m", "3h 05m"]

expect [45, 270, 599, 600, 601, 3541, 3660, 3661].map(rounded_up_text)
  == ["45s", "4m 30s", "9m 59s", "10m", "11m", "1h 00m", "1h 01m", "1h 02m"]

test "a stamp may have a time, in several spellings" {
  for text in ["2027-01-08 22:04", "2027-01-08T22:04:00Z", "2027-01-08+22:04:00.1234567890"] {
    expect read_stamp(text) == time.parse("2027-01-08T22:04:00Z")
  }

  expect read_stamp("2027-01-08") == time.parse("2027-01-08T00:00:00Z")
  expect read_stamp("2027-01-08 9:05:07") == time.parse("2027-01-08T09:05:07Z")
  expect read_stamp("2027-02-30") is none and read_stamp("2027-01-08 25:00") is none
}

test "no text makes a reader panic" (text: Text) {
  _ = (read_size(text), read_clock(text), read_stamp(text), read_stamp("2027-01-08{text}"))
}
