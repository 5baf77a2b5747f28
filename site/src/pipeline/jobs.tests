import ./fixtures { files, show_of, simulated_shot }
import ./rulings { Rulings }

fn outline(
  shot_list: Str,
  listing: [Text],
  job_seconds: Seconds,
  ticked: [Text] = [],
) -> List<Text> {
  survey = Survey(show_of(shot_list, listing, ticked: ticked), Rulings {}, 50)
  Plan(survey, job_seconds).jobs.map(job => {
    parts =
      job.parts(survey.show).map(part => "{survey.show.tracks[part.track].name()} {part.frames}")
    "{parts.join(" + ")}: {job.seconds}s after [{job.after.map(at => "{at}").join(" ")}]"
  })
}

expect outline("a 1-3", [files("a_bg", "999")], 600).is_empty()

test "a job waits for just the jobs that have its sources" {
  listing = [
    files("a_bg", "9....99999"), files("a_comp", "9999999999"),
    files("b_bg", "9.....9.9."), files("b_comp", "9.9.9.9..."),
  ]
  expect outline("a 1-10\nb 1-10 on twos", listing, 900) == [
    "a bg 2-4: 900s after []",
    "a bg 5 + b bg 3-5x2: 900s after []",
    "a comp 2-5 + b comp 3-5x2,9: 315s after [0 1]",
  ]
  expect outline("a 1-4", [files("a_bg", "9..9"), files("a_comp", ".99.")], 90)[2..]
    == ["a comp 1-2: 90s after [0]", "a comp 3-4: 90s after [1]"]
}

fn two_simulations(last: Int, lost: Int) -> List<Text> {
  listing = ["sh010", "sh020"].map(shot => simulated_shot(shot, last, lost))
  outline("sh010 1001-{last}\nsh020 1001-{last}", listing, 1800, ticked: ["sim"])
    .filter(job => job.contains(" sim "))
}

test "each shot's ticked layer has jobs of its own, and each waits for just the one before" {
  expect two_simulations(1060, 1001) == [
    "sh010 sim v001 1001-1020: 1800s after []",
    "sh010 sim v001 1021-1040: 1800s after [0]",
    "sh010 sim v001 1041-1060: 1800s after [1]",
    "sh020 sim v001 1001-1020: 1800s after []",
    "sh020 sim v001 1021-1040: 1800s after [3]",
    "sh020 sim v001 1041-1060: 1800s after [4]",
  ]
  expect two_simulations(1012, 1009)
    == ["sh010 sim v001 1009-1012: 360s after []", "sh020 sim v001 1009-1012: 360s after []"]
}

test "ticked layers come first in their wave, on their step, and the rest is packed without them" {
  listing = [
    files("b_bg", "9..."), files("b_smoke", "9..."), files("b_comp", "9999"),
    files("a_bg", "9...9.9.9."), files("a_smoke", "9........."), files("a_comp", "9.9.9.9.9."),
  ]
  expect outline("b 1-4\na 1-10 on twos", listing, 600, ticked: ["smoke"])[..6] == [
    "b smoke 2-3: 600s after []",
    "b smoke 4: 300s after [0]",
    "a smoke 3-5x2: 600s after []",
    "a smoke 7-9x2: 600s after [2]",
    "b bg 2-3: 600s after []",
    "b bg 4 + a bg 3: 600s after []",
  ]
}
