// The last stage, which packs the frames that need rendering into jobs.
import ./layers { Seconds }
import ./ranges { compact, frames_in }
import ./schedule { Machines, Trial, try_out }
import ./shares { Work, cut, fair_share, slowest, time_of, total_seconds }
import ./shots { Priority }
import ./survey { Survey }
import ./tracks { FrameId, Show }

part batches
part packing

// The frames of a batch that are cut into jobs together. That's one shot's redone layer, or else
// the rest of a wave. `redone_track` is that layer's position among the show's tracks.
pub data Lot { wave: Size, redone_track: Size? = none }

// `batch` is a position among the plan's batches, and `after` has the positions of the jobs that
// must finish before this one starts.
pub data Job { batch: Size, lot: Lot, frames: List<FrameId>, seconds: Size, after: List<Size> }

pub type Plan {
  pub readonly batches: List<Batch>,
  pub readonly jobs: List<Job> = [],
  pub readonly job_of: Map<FrameId, Size> = Map(),
}
  claim every frame: FrameId { @job_of.has(frame) == (times_planned(@jobs, frame) > 0) }
  claim every frame, at in @job_of { at < @jobs.size and @jobs[at].frames.has(frame) }
  // A job only waits for earlier ones, so they can always be run in order.
  claim every at, job in @jobs {
    every earlier in job.after { earlier < at }
  }

pub spec fn times_planned(jobs: [Job], frame: FrameId) -> Int {
  jobs.sum(job => job.frames.count(it => it == frame))
}

// If a job has a frame that's built from one that needs rendering, it waits for the job with that.
pub spec fn waits_for_sources(jobs: [Job], survey: Survey) -> Bool {
  every job in jobs {
    every frame in job.frames {
      every source: FrameId {
        if survey.show.is_built_from(frame, source) and survey.needs_render(source) {
          any earlier in job.after { earlier < jobs.size and jobs[earlier].frames.has(source) }
        }
      }
    }
  }
}

// No frame of a redone layer starts before the one before it is done. That one is just ahead of it
// in its job, or else in a job that it waits for.
spec fn runs_redone_layers_in_order(jobs: [Job], survey: Survey) -> Bool {
  every job in jobs {
    every at, frame in job.frames {
      every before: FrameId {
        if survey.show.carries_on_from(frame, before) and survey.needs_render(before) {
          if at > 0 {
            job.frames[at - 1] == before
          } else {
            any earlier in job.after { earlier < jobs.size and jobs[earlier].frames.has(before) }
          }
        }
      }
    }
  }
}

// A shot's redone layer shares no job, and waits for nothing else in its wave, such as another
// shot's frames of that layer.
spec fn runs_redone_layers_side_by_side(jobs: [Job], show: Show) -> Bool {
  every job in jobs {
    every frame in job.frames {
      if show.has(frame) and show.tracks[frame.track].redoes_to_end {
        (every other in job.frames { other.track == frame.track }) and every earlier in job.after {
          earlier < jobs.size and every other in jobs[earlier].frames {
            other.track == frame.track
              or (show.has(other) and show.tracks[other.track].wave < show.tracks[frame.track].wave)
          }
        }
      }
    }
  }
}

// A job waits for no other, unless that has a prerequisite of one of its frames.
pub spec fn waits_for_nothing_else(jobs: [Job], show: Show) -> Bool {
  every job in jobs {
    every earlier in job.after {
      earlier < jobs.size and has_a_prerequisite(jobs[earlier], job.frames, show)
    }
  }
}

// A frame's prerequisites are its sources, and any frame that it carries on from.
spec fn has_a_prerequisite(job: Job, frames: [FrameId], show: Show) -> Bool {
  any frame in frames {
    any other in job.frames {
      show.is_built_from(frame, other) or show.carries_on_from(frame, other)
    }
  }
}

// A job has some frames of one lot, and takes as long as their layers' times add up to.
spec fn has_right_lot_and_time(job: Job, show: Show) -> Bool {
  job.frames.size > 0
    and (every frame in job.frames { is_in_lot(show, job.lot, frame) })
    and job.seconds == job.frames.sum(frame => seconds_for(frame, show))
}

spec fn is_in_lot(show: Show, lot: Lot, frame: FrameId) -> Bool {
  show.has(frame)
    and lot.wave == show.tracks[frame.track].wave
    and if show.tracks[frame.track].redoes_to_end {
      lot.redone_track == frame.track
    } else {
      lot.redone_track is none
    }
}

spec fn seconds_for(frame: FrameId, show: Show) -> Int {
  show.tracks.get(frame.track)?.seconds else 0
}

// A job has only frames of its batch's shots.
spec fn is_within_a_batch(job: Job, batches: [Batch], show: Show) -> Bool {
  job.batch < batches.size and every frame in job.frames { is_in(show, batches[job.batch], frame) }
}

// The jobs go batch by batch, and wave by wave within a batch. A wave's redone layers come first,
// in the show's order.
spec fn are_in_order(jobs: [Job], show: Show) -> Bool {
  every at, job in jobs {
    every earlier in 0..at {
      (jobs[earlier].batch, jobs[earlier].lot.wave, turn_of(jobs[earlier].lot, show))
        <= (job.batch, job.lot.wave, turn_of(job.lot, show))
    }
  }
}

spec fn turn_of(lot: Lot, show: Show) -> Int { lot.redone_track else show.tracks.size }

// A job is within one frame's time of its lot's share in its batch, except that the lot's last
// may be shorter.
spec fn are_about_equal(
  jobs: [Job],
  batches: [Batch],
  survey: Survey,
  job_seconds: Seconds,
) -> Bool {
  every at, job in jobs {
    job.batch < batches.size
      and job.seconds <= most_seconds(survey, batches[job.batch], job.lot, job_seconds)
      and every later in at + 1..jobs.size {
        if jobs[later].batch == job.batch and jobs[later].lot == job.lot {
          job.seconds >= least_seconds(survey, batches[job.batch], job.lot, job_seconds)
        }
      }
  }
}

spec fn most_seconds(survey: Survey, shots: Batch, lot: Lot, job_seconds: Seconds) -> Int {
  fair_share(work_in(survey, shots, lot), job_seconds) + slowest(work_in(survey, shots, lot))
}

spec fn least_seconds(survey: Survey, shots: Batch, lot: Lot, job_seconds: Seconds) -> Int {
  fair_share(work_in(survey, shots, lot), job_seconds) - slowest(work_in(survey, shots, lot))
}

// No frame shares a job with one of a less urgent shot, or is in a later job than that.
spec fn puts_urgent_work_first(jobs: [Job], show: Show, priorities: Map<Text, Priority>) -> Bool {
  every at, job in jobs {
    every earlier in 0..at + 1 {
      every frame in job.frames {
        every other in jobs[earlier].frames {
          show.has(frame)
            and show.has(other)
            and not is_more_urgent(
              show.tracks[frame.track].shot,
              show.tracks[other.track].shot,
              priorities,
            )
        }
      }
    }
  }
}

pub fn Plan.new(
  survey: Survey,
  job_seconds: Seconds,
  priorities: Map<Text, Priority> = Map(),
  deadline: Deadline? = none,
) -> Plan {
  // Every frame that needs rendering is in exactly one job, once, and no other frame is in any.
  claim every frame: FrameId {
    times_planned(result.jobs, frame) == Int(survey.needs_render(frame))
  }

  claim waits_for_sources(result.jobs, survey)
  claim runs_redone_layers_in_order(result.jobs, survey)
  claim runs_redone_layers_side_by_side(result.jobs, survey.show)
  claim waits_for_nothing_else(result.jobs, survey.show)
  claim every job in result.jobs { has_right_lot_and_time(job, survey.show) }
  claim every job in result.jobs { is_within_a_batch(job, result.batches, survey.show) }
  claim are_in_order(result.jobs, survey.show)
  claim are_about_equal(result.jobs, result.batches, survey, job_seconds)
  claim puts_urgent_work_first(result.jobs, survey.show, priorities)
  claim if deadline is none { are_unsplit(result.batches, priorities) }

  pack(survey, batches_for(survey, job_seconds, priorities, deadline), job_seconds)
}

// A job's frames from one track, which is what a single render command can take.
pub data Part { track: Size, frames: Text, count: Size }

// Each frame that a part's text stands for, as its track and its number.
spec fn frames_written(part: Part) -> [(Int, Int)] {
  frames_in(part.frames).map(number => (Int(part.track), number))
}

spec fn numbered(frame: FrameId, show: Show) -> (Int, Int) {
  (Int(frame.track), if show.has(frame) { show.frame_number(frame) } else { -1 })
}

pub fn Job.parts(self, show: Show) -> List<Part> {
  // The ranges that are copied stand for the frames that were planned, each once, and no others.
  claim result.flat_map(frames_written) == @frames.map(frame => numbered(frame, show))
  claim every part in result { part.count == frames_written(part).size }

  runs = @frames.chunks_by(frame => frame.track)
  var parts = List<Part>()
  for at, run in runs {
    invariant parts.flat_map(frames_written)
      == runs[..at].flat_map(done => done).map(frame => numbered(frame, show))

    parts.push(part_for(run, show))
  }

  parts
}

fn part_for(frames: [FrameId], show: Show) -> Part {
  proved require frames.size > 0 and every frame in frames { frame.track == frames[0].track }
  claim frames_written(result) == frames.map(frame => numbered(frame, show))
  claim result.count == frames.size

  track = frames[0].track
  numbers = frames.map(frame => show.frame_number(frame))
  Part { track, frames: compact(numbers, show.tracks[track].range.step), count: frames.size }
}
