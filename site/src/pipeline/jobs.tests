import ./fixtures { files, simulated_shot, timed_jobs_of }

expect timed_jobs_of("a 1-3", [files("a_bg", "999")], 600).is_empty()

test "a job waits for just the jobs that have its sources" {
  listing = [
    files("a_bg", "9....99999"), files("a_comp", "9999999999"),
    files("b_bg", "9.....9.9."), files("b_comp", "9.9.9.9..."),
  ]
  expect timed_jobs_of("a 1-10\nb 1-10 on twos", listing, 900) == [
    "a bg 2-4: 900s",
    "a bg 5 + b bg 3-5x2: 900s",
    "a comp 2-5 + b comp 3-5x2,9: 315s after 1-2",
  ]
  expect timed_jobs_of("a 1-4", [files("a_bg", "9..9"), files("a_comp", ".99.")], 90)[2..]
    == ["a comp 1-2: 90s after 1", "a comp 3-4: 90s after 2"]
}

fn two_simulations(last: Int, lost: Int) -> List<Text> {
  listing = ["sh010", "sh020"].map(shot => simulated_shot(shot, last, lost))
  timed_jobs_of("sh010 1001-{last}\nsh020 1001-{last}", listing, 1800, redone: ["sim"])
    .filter(job => job.contains(" sim "))
}

test "each shot's redone layer has jobs of its own, and each waits for just the one before" {
  expect two_simulations(1060, 1001) == [
    "sh010 sim v001 1001-1020: 1800s",
    "sh010 sim v001 1021-1040: 1800s after 1",
    "sh010 sim v001 1041-1060: 1800s after 2",
    "sh020 sim v001 1001-1020: 1800s",
    "sh020 sim v001 1021-1040: 1800s after 4",
    "sh020 sim v001 1041-1060: 1800s after 5",
  ]
  expect two_simulations(1012, 1009)
    == ["sh010 sim v001 1009-1012: 360s", "sh020 sim v001 1009-1012: 360s"]
}

test "redone layers come first in their wave, on their step, and the rest is packed without them" {
  listing = [
    files("b_bg", "9..."), files("b_smoke", "9..."), files("b_comp", "9999"),
    files("a_bg", "9...9.9.9."), files("a_smoke", "9........."), files("a_comp", "9.9.9.9.9."),
  ]
  expect timed_jobs_of("b 1-4\na 1-10 on twos", listing, 600, redone: ["smoke"])[..6] == [
    "b smoke 2-3: 600s",
    "b smoke 4: 300s after 1",
    "a smoke 3-5x2: 600s",
    "a smoke 7-9x2: 600s after 3",
    "b bg 2-3: 600s",
    "b bg 4 + a bg 3: 600s",
  ]
}
