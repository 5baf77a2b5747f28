// Helpers that build small shows for the tests.
import time { Date }
import ./jobs { Deadline, Job, Plan }
import ./layers { LayerChoice, Recipe, Seconds }
import ./listing { Listing, read_listing }
import ./naming { ShotNames }
import ./rulings { Rulings }
import ./sequences { Sequence, find_sequences }
import ./sheet { job_numbers }
import ./shots { asked_layers, priorities_of, read_shots }
import ./survey { Survey }
import ./tracks { Show }

// Lists one layer's files, given a character for each frame from 1. A dot is a gap, a digit is a
// size in thousands of bytes, and an "o" is a full frame that was written a day before the rest.
pub fn files(name: Str, frames: Str, clock: Str = "12:00") -> Text {
  var lines = ""
  for at, mark in frames.bytes {
    if mark == '.' { continue }
    facts = if mark == 'o' { "9000 2027-01-06" } else { "{Char(mark)}000 2027-01-07" }
    lines.add("{name}.{(at + 1).zero_pad(4)}.exr {facts} {clock}\n")
  }

  lines
}

// The frames from 1001 to 1012, but for those that are lost.
pub fn twelve(lost: [Int] = []) -> List<Int> {
  List.filled_by(12, at => 1001 + at).filter(frame => not lost.has(frame))
}

pub fn odd_frames() -> List<Int> { twelve().filter(frame => frame % 2 == 1) }

// Lists the frames of a path such as "comp.####.exr", in columns of path, size and date.
pub fn rows(path: Str, frames: [Int] = twelve(), clock: Str = "12:00") -> Text {
  frames.map(frame => "{path.replace("####", "{frame}")} 9000 2027-01-07 {clock}\n").join("")
}

// Lists a layer at the usual path, which is like "sh010/comp/v001/sh010_comp_v001.####.exr".
pub fn render(
  layer: Str,
  frames: [Int] = twelve(),
  shot: Str = "sh010",
  version: Str = "v001",
  format: Str = "exr",
  clock: Str = "12:00",
) -> Text {
  rows("{shot}/{layer}/{version}/{shot}_{layer}_{version}.####.{format}", frames, clock)
}

// Lists a shot's sim, fx and comp from 1001 to `last`. The sim lacks one frame.
pub fn simulated_shot(shot: Str, last: Int, lost: Int) -> Text {
  frames = List.filled_by(last - 1000, at => 1001 + at)
  ["sim", "fx", "comp"]
    .map(layer => {
      listed = frames.filter(frame => layer != "sim" or frame != lost)
      render(layer, listed, shot: shot)
    })
    .join("")
}

// Lists a folder as ls -lR does. All its files have one size and time.
pub fn folder(path: Str, name: Str, frames: [Int]) -> Text {
  lines = frames.map(frame => "-rw-r--r-- 1 ana render 9000 Jan  7 12:00 {name}.{frame}.exr\n")
  "./{path}:\ntotal {frames.size}\n{lines.join("")}\n"
}

pub fn empty_folder(path: Str) -> Text { folder(path, "", []) }

// Lists files as a German dir does.
pub fn dir_lines(name: Str, frames: [Int], clock: Str) -> Text {
  frames.map(frame => "07.01.2027  {clock}   1.000.000 {name}.{frame}.exr\r\n").join("")
}

pub fn listing_of(listing: [Text]) -> Listing {
  read_listing(listing.join(""), Date { year: 2027, month: 1, day: 8 })
}

pub fn sequences_of(shot_list: Str, listing: [Text]) -> List<Sequence> {
  shots = read_shots(shot_list).shots
  find_sequences(listing_of(listing), ShotNames(shots.map(shot => shot.name)), asked_layers(shots))
}

// `redone` has the layers that are redone to the end.
pub fn show_of(shot_list: Str, listing: [Text], redone: [Text] = []) -> Show {
  shots = read_shots(shot_list).shots
  sequences = sequences_of(shot_list, listing)
  choices = Map.of(redone, layer => (copy layer, LayerChoice { redoes_to_end: true }))
  Show(shots, sequences, Recipe(shots, sequences, choices))
}

// Whatever isn't given is as the page first sets it.
pub fn plan_of(
  shot_list: Str,
  show: Show,
  job_seconds: Seconds = 1800,
  deadline: Deadline? = none,
) -> Plan {
  priorities = priorities_of(read_shots(shot_list).shots)
  Plan(Survey(show, Rulings {}, 50), job_seconds, priorities, deadline)
}

fn frames_of(job: Job, show: Show) -> Text {
  job.parts(show).map(part => "{show.tracks[part.track].name()} {part.frames}").join(" + ")
}

// Each job's frames, as in "a bg 5 + b bg 3-5x2".
pub fn jobs_of(shot_list: Str, listing: [Text]) -> List<Text> {
  show = show_of(shot_list, listing)
  plan_of(shot_list, show).jobs.map(job => frames_of(job, show))
}

// The same, with each job's time and what it waits for, as in "a comp 2-5: 180s after 1-2".
pub fn timed_jobs_of(
  shot_list: Str,
  listing: [Text],
  job_seconds: Seconds = 1800,
  redone: [Text] = [],
  deadline: Deadline? = none,
) -> List<Text> {
  show = show_of(shot_list, listing, redone)
  plan_of(shot_list, show, job_seconds, deadline).jobs.map(job => {
    waits = if job.after.is_empty() { "" } else { " after {job_numbers(job.after)}" }
    "{frames_of(job, show)}: {job.seconds}s{waits}"
  })
}

// Lists sh010 to sh040, each with twelve frames of char and comp. `lost` says how many of its first
// char frames each one lacks.
pub fn four_shots(lost: [Int] = [8, 4, 4, 0]) -> List<Text> {
  List.filled_by(4, at => {
    shot = "sh0{at + 1}0"
    render("char", twelve()[lost[at]..], shot: shot) + render("comp", shot: shot)
  })
}

// Their shot list, with whatever is given for each after its range.
pub fn four_lines(sh010: Str = "", sh020: Str = "", sh030: Str = "") -> Text {
  "sh010 1001-1012 {sh010}\nsh020 1001-1012 {sh020}\nsh030 1001-1012 {sh030}\nsh040 1001-1012"
}

// Lists frames as find does, with no dot before their numbers.
pub fn undotted(path: Str, frames: [Int]) -> Text {
  frames.map(frame => "./{path}{frame}.exr\n").join("")
}
