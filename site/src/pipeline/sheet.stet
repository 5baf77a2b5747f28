// Writes the jobs out, for people to read and for a farm's scripts.
import csv
import ./amounts { duration_text }
import ./jobs { Job, Plan }
import ./ranges { Frame, compact, frames_in }
import ./tracks { Show }

// People count jobs from 1.
pub fn job_numbers(positions: [Size]) -> Text {
  claim frames_in(result) == positions.map(at => at + 1)

  compact(positions.map(at => Frame(at + 1)), 1)
}

pub fn job_text(at: Size, job: Job, show: Show) -> Text {
  waits = if job.after.is_empty() { "" } else { ", after {job_numbers(job.after)}" }
  parts = job.parts(show).map(part => "  {show.tracks[part.track].name()}  {part.frames}\n")
  "Job {at + 1} ({duration_text(job.seconds)}{waits})\n{parts.join("")}"
}

pub fn sheet_text(plan: Plan, show: Show) -> Text {
  List.filled_by(plan.jobs.size, at => job_text(at, plan.jobs[at], show)).join("\n")
}

// Has a row for each part of each job.
pub fn sheet_csv(plan: Plan, show: Show) -> Text {
  var out = csv.Writer.for_programs(',', line_ending: :lf)
  out.write_row(["job", "after", "shot", "layer", "version", "frames", "frame_count", "seconds"])
  for at, job in plan.jobs {
    after = job.after.map(earlier => "{earlier + 1}").join(" ")
    for part in job.parts(show) {
      track = show.tracks[part.track]
      seconds = part.count * track.seconds
      out.write_row([
        "{at + 1}",
        after,
        track.shot,
        track.layer,
        track.chosen.edition.text(),
        part.frames,
        "{part.count}",
        "{seconds}",
      ])
    }
  }

  out.take_text()
}
