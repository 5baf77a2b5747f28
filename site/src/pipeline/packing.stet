// How a plan is built, one batch, one wave, one lot and then one job at a time.
part of jobs

spec fn is_in(show: Show, shots: Batch, frame: FrameId) -> Bool {
  show.has(frame) and shots.has(show.tracks[frame.track].shot)
}

spec fn is_of_batch(job: Job, batch: Size, shots: Batch, show: Show) -> Bool {
  job.batch == batch and every frame in job.frames { is_in(show, shots, frame) }
}

spec fn is_due(survey: Survey, shots: Batch, frame: FrameId) -> Bool {
  is_in(survey.show, shots, frame) and survey.needs_render(frame)
}

spec fn times_due(survey: Survey, batches: [Batch], frame: FrameId) -> Int {
  batches.count(shots => is_due(survey, shots, frame))
}

spec fn is_due_before(survey: Survey, shots: Batch, frame: FrameId, wave: Int) -> Bool {
  is_due(survey, shots, frame) and survey.show.tracks[frame.track].wave < wave
}

spec fn is_due_in_wave(survey: Survey, shots: Batch, frame: FrameId, wave: Int) -> Bool {
  is_due(survey, shots, frame) and survey.show.tracks[frame.track].wave == wave
}

spec fn is_due_in(survey: Survey, shots: Batch, frame: FrameId, lot: Lot) -> Bool {
  is_due(survey, shots, frame) and is_in_lot(survey.show, lot, frame)
}

spec fn waits_rightly(jobs: [Job], survey: Survey) -> Bool {
  waits_for_sources(jobs, survey)
    and runs_redone_layers_in_order(jobs, survey)
    and waits_for_nothing_else(jobs, survey.show)
}

// The jobs from `start` on have frames of this batch, are in order, and share out each lot evenly.
spec fn are_packed(
  jobs: [Job],
  start: Size,
  survey: Survey,
  batch: Size,
  shots: Batch,
  job_seconds: Seconds,
) -> Bool {
  every at in start..jobs.size {
    is_of_batch(jobs[at], batch, shots, survey.show)
      and has_right_lot_and_time(jobs[at], survey.show)
      and jobs[at].seconds <= most_seconds(survey, shots, jobs[at].lot, job_seconds)
      and every later in at + 1..jobs.size {
        (jobs[at].lot.wave, turn_of(jobs[at].lot, survey.show))
            <= (jobs[later].lot.wave, turn_of(jobs[later].lot, survey.show))
          and if jobs[later].lot == jobs[at].lot {
            jobs[at].seconds >= least_seconds(survey, shots, jobs[at].lot, job_seconds)
          }
      }
  }
}

// From position `from` on, each frame that carries on from a due one comes straight after it.
spec fn is_unbroken(work: [Work], from: Size, survey: Survey) -> Bool {
  every at in from..work.size {
    every before: FrameId {
      if survey.show.carries_on_from(work[at].frame, before) and survey.needs_render(before) {
        at > 0 and work[at - 1].frame == before
      }
    }
  }
}

spec fn times_in(work: [Work], frame: FrameId) -> Int { work.count(item => item.frame == frame) }

fn wave_count(show: Show) -> Int {
  claim every track in show.tracks { track.wave < result }

  1 + (show.tracks.map(track => Int(track.wave)).max() else 0)
}

fn pack(survey: Survey, batches: [Batch], job_seconds: Seconds) -> Plan {
  claim identical(result.batches, batches.list())
  claim every frame: FrameId {
    times_planned(result.jobs, frame) == times_due(survey, batches, frame)
  }

  claim waits_rightly(result.jobs, survey)
  claim every job in result.jobs { has_right_lot_and_time(job, survey.show) }
  claim every job in result.jobs { is_within_a_batch(job, batches, survey.show) }
  claim are_in_order(result.jobs, survey.show)
  claim are_about_equal(result.jobs, batches, survey, job_seconds)

  var plan = Plan { batches: batches.list() }
  for batch, shots in batches {
    // A frame is planned once for each batch that has its shot.
    invariant every frame: FrameId {
      times_planned(plan.jobs, frame) == times_due(survey, batches[..batch], frame)
    }

    invariant every job in plan.jobs {
      job.batch < batch and has_right_lot_and_time(job, survey.show)
    }

    plan.add_batch(survey, batch, shots, job_seconds)
  }

  plan
}

// A frame's sources are in its own shot and in earlier waves, so their jobs are there to be waited
// for.
fn Plan.add_batch(edit self, survey: Survey, batch: Size, shots: Batch, job_seconds: Seconds) {
  proved require waits_rightly(@jobs, survey)
  claim waits_rightly(@jobs, survey)
  claim every frame: FrameId {
    times_planned(@jobs, frame)
      == times_planned(old @jobs, frame) + Int(is_due(survey, shots, frame))
  }

  spec start = (old @jobs).size
  claim identical(@batches, old @batches) and start <= @jobs.size and @jobs[..start] == old @jobs
  claim are_packed(@jobs, start, survey, batch, shots, job_seconds)

  for wave in 0..wave_count(survey.show) {
    invariant every frame: FrameId {
      times_planned(@jobs, frame)
        == times_planned(old @jobs, frame) + Int(is_due_before(survey, shots, frame, wave))
    }

    invariant every at in start..@jobs.size { @jobs[at].lot.wave < wave }

    @add_wave(survey, batch, shots, wave, job_seconds)
  }
}

// A redone layer's jobs run one after another, so they're first in line, and share no job with
// anything that they would hold up.
fn Plan.add_wave(
  edit self,
  survey: Survey,
  batch: Size,
  shots: Batch,
  wave: Size,
  job_seconds: Seconds,
) {
  proved require every frame: FrameId {
    if is_due_before(survey, shots, frame, wave) { @job_of.has(frame) }
  }

  proved require waits_rightly(@jobs, survey)
  claim waits_rightly(@jobs, survey)
  claim every frame: FrameId {
    times_planned(@jobs, frame)
      == times_planned(old @jobs, frame) + Int(is_due_in_wave(survey, shots, frame, wave))
  }

  spec start = (old @jobs).size
  claim identical(@batches, old @batches) and start <= @jobs.size and @jobs[..start] == old @jobs
  claim are_packed(@jobs, start, survey, batch, shots, job_seconds)
  claim every at in start..@jobs.size { @jobs[at].lot.wave == wave }

  for at, track in survey.show.tracks {
    invariant every frame: FrameId {
      times_planned(@jobs, frame)
        == times_planned(old @jobs, frame) + Int(
          frame.track < at
            and is_due_in(survey, shots, frame, Lot { wave, redone_track: frame.track })
        )
    }

    invariant waits_rightly(@jobs, survey)
    invariant identical(@batches, old @batches)
      and start <= @jobs.size
      and @jobs[..start] == old @jobs
    invariant are_packed(@jobs, start, survey, batch, shots, job_seconds)
    invariant every added in start..@jobs.size {
      @jobs[added].lot.wave == wave and turn_of(@jobs[added].lot, survey.show) < at
    }

    if track.redoes_to_end and track.wave == wave and shots.has(track.shot) {
      @add_lot(survey, batch, shots, Lot { wave, redone_track: at }, job_seconds)
    }
  }

  @add_lot(survey, batch, shots, Lot { wave }, job_seconds)
}

// A lot's frames depend on no later one, so they can be cut into jobs anywhere.
fn Plan.add_lot(
  edit self,
  survey: Survey,
  batch: Size,
  shots: Batch,
  lot: Lot,
  job_seconds: Seconds,
) {
  proved require every frame: FrameId {
    if is_due_before(survey, shots, frame, lot.wave) { @job_of.has(frame) }
  }

  proved require waits_rightly(@jobs, survey)
  claim waits_rightly(@jobs, survey)
  claim every frame: FrameId {
    times_planned(@jobs, frame)
      == times_planned(old @jobs, frame) + Int(is_due_in(survey, shots, frame, lot))
  }

  spec start = (old @jobs).size
  claim identical(@batches, old @batches) and start <= @jobs.size and @jobs[..start] == old @jobs
  claim are_packed(@jobs, start, survey, batch, shots, job_seconds)
  claim every at in start..@jobs.size { @jobs[at].lot == lot }

  work = work_in(survey, shots, lot)
  pieces = cut(work, fair_share(work, job_seconds))
  for at, piece in pieces {
    invariant every frame: FrameId {
      times_planned(@jobs, frame)
        == times_planned(old @jobs, frame) + times_in(pieces[..at].flat_map(done => done), frame)
    }

    invariant @jobs.size == start + at and @jobs[..start] == old @jobs
    invariant every added in start..@jobs.size {
      @jobs[added].lot == lot
        and has_right_lot_and_time(@jobs[added], survey.show)
        and is_of_batch(@jobs[added], batch, shots, survey.show)
        and @jobs[added].seconds == time_of(pieces[added - start])
    }

    proof cuts_leave_no_break(pieces, at, survey)
    prove every item in piece { work.has(item) }
    @add(survey, batch, shots, lot, piece)
  }
}

// What a piece's first frame carries on from is in an earlier piece.
proof fn cuts_leave_no_break(pieces: [List<Work>], at: Size, survey: Survey) {
  require at < pieces.size and pieces[at].size > 0
  require is_unbroken(pieces.flat_map(piece => piece), 0, survey)
  claim is_unbroken(pieces[at], 1, survey)
  claim every before: FrameId {
    if survey.show.carries_on_from(pieces[at][0].frame, before) and survey.needs_render(before) {
      times_in(pieces[..at].flat_map(piece => piece), before) > 0
    }
  }
}

fn work_in(survey: Survey, shots: Batch, lot: Lot) -> List<Work> {
  claim every frame: FrameId {
    times_in(result, frame) == Int(is_due_in(survey, shots, frame, lot))
  }

  claim every item in result { is_due_in(survey, shots, item.frame, lot) }
  claim every item in result { item.seconds == seconds_for(item.frame, survey.show) }
  claim is_unbroken(result, 0, survey)

  (first, end) = if lot.redone_track is some(at) {
    (at, at + 1)
  } else {
    (0, survey.show.tracks.size)
  }

  var work = List<Work>()
  for at in first..end {
    track = survey.show.tracks[at]
    if track.redoes_to_end != (lot.redone_track is not none) { continue }
    if track.wave != lot.wave or not shots.has(track.shot) { continue }
    for index, verdict in survey.verdicts[at] {
      invariant every frame: FrameId {
        times_in(work, frame)
          == Int(is_due_in(survey, shots, frame, lot) and (frame.track, frame.index) < (at, index))
      }

      if verdict.needs_render {
        work.push(Work { frame: FrameId { track: at, index }, seconds: track.seconds })
      }
    }
  }

  work
}

fn Plan.add(edit self, survey: Survey, batch: Size, shots: Batch, lot: Lot, piece: [Work]) {
  proved require every frame: FrameId {
    if is_due_before(survey, shots, frame, lot.wave) { @job_of.has(frame) }
  }

  proved require every item in piece { is_due_in(survey, shots, item.frame, lot) }
  proved require piece.size > 0 and is_unbroken(piece, 1, survey)
  proved require every before: FrameId {
    if survey.show.carries_on_from(piece[0].frame, before) and survey.needs_render(before) {
      @job_of.has(before)
    }
  }

  proved require waits_rightly(@jobs, survey)
  claim waits_rightly(@jobs, survey)
  claim every frame: FrameId {
    times_planned(@jobs, frame) == times_planned(old @jobs, frame) + times_in(piece, frame)
  }

  claim @jobs.size == (old @jobs).size + 1 and @jobs[..(old @jobs).size] == old @jobs
  claim identical(@batches, old @batches)
  claim @jobs.last() is some(job)
    and job.batch == batch
    and job.lot == lot
    and job.frames == piece.map(item => item.frame)
    and job.seconds == time_of(piece)

  frames = piece.map(item => item.frame)
  after = @jobs_to_wait_for(survey.show, frames)
  record(edit @job_of, frames, @jobs.size)
  @jobs.push(Job { batch, lot, frames, seconds: total_seconds(piece), after })
}

fn Plan.jobs_to_wait_for(self, show: Show, frames: [FrameId]) -> List<Size> {
  proved require frames.size > 0
  claim every at in result {
    at < @jobs.size and has_a_prerequisite(@jobs[at], frames, show)
  }

  claim every frame in frames {
    every source: FrameId {
      if show.is_built_from(frame, source) and @job_of.get(source) is some(at) { result.has(at) }
    }
  }

  claim every before: FrameId {
    if show.carries_on_from(frames[0], before) and @job_of.get(before) is some(at) {
      result.has(at)
    }
  }

  var prerequisites = frames.flat_map(frame => show.sources(frame))
  if show.frame_before(frames[0]) is some(before) { prerequisites.push(before) }
  prove every frame in frames {
    every source: FrameId {
      if show.is_built_from(frame, source) { prerequisites.has(source) }
    }
  }

  jobs = prerequisites.filter_map(source => @job_of.get(source))
  prove every source in prerequisites {
    any frame in frames {
      show.is_built_from(frame, source) or show.carries_on_from(frame, source)
    }
  }

  prove every at in jobs { has_a_prerequisite(@jobs[at], frames, show) }
  after = Set.of(jobs).keys().sorted()
  prove every at: Size { after.has(at) == jobs.has(at) }
  after
}

fn record(edit job_of: Map<FrameId, Size>, frames: [FrameId], job: Size) {
  claim every frame: FrameId {
    job_of.get(frame) == if frames.has(frame) { some(job) } else { (old job_of).get(frame) }
  }

  for frame in frames { job_of[frame] = job }
}
