// How a plan is built, one batch, one wave and then one job at a time.
part of jobs

spec fn is_in(show: Show, shots: Batch, frame: FrameId) -> Bool {
  show.has(frame) and shots.has(show.tracks[frame.track].shot)
}

spec fn is_of_batch(job: Job, batch: Size, shots: Batch, show: Show) -> Bool {
  job.batch == batch and every frame in job.frames { is_in(show, shots, frame) }
}

spec fn is_due(survey: Survey, shots: Batch, frame: FrameId) -> Bool {
  is_in(survey.show, shots, frame) and survey.needs_render(frame)
}

spec fn times_due(survey: Survey, batches: [Batch], frame: FrameId) -> Int {
  batches.count(shots => is_due(survey, shots, frame))
}

spec fn is_due_before(survey: Survey, shots: Batch, frame: FrameId, wave: Int) -> Bool {
  is_due(survey, shots, frame) and survey.show.tracks[frame.track].wave < wave
}

spec fn is_due_in(survey: Survey, shots: Batch, frame: FrameId, wave: Int) -> Bool {
  is_due(survey, shots, frame) and survey.show.tracks[frame.track].wave == wave
}

spec fn times_in(work: [Work], frame: FrameId) -> Int { work.count(item => item.frame == frame) }

fn wave_count(show: Show) -> Int {
  claim every track in show.tracks { track.wave < result }

  1 + (show.tracks.map(track => Int(track.wave)).max() else 0)
}

fn pack(survey: Survey, batches: [Batch], job_seconds: Seconds) -> Plan {
  claim identical(result.batches, batches.list())
  claim every frame: FrameId {
    times_planned(result.jobs, frame) == times_due(survey, batches, frame)
  }

  claim waits_for_sources(result.jobs, survey) and waits_for_nothing_else(result.jobs, survey.show)
  claim every job in result.jobs { is_timed_right(job, survey.show) }
  claim every job in result.jobs { is_within_a_batch(job, batches, survey.show) }
  claim are_in_order(result.jobs)
  claim are_about_equal(result.jobs, batches, survey, job_seconds)

  var plan = Plan { batches: batches.list() }
  for batch, shots in batches {
    // A frame is planned once for each batch that has its shot.
    invariant every frame: FrameId {
      times_planned(plan.jobs, frame) == times_due(survey, batches[..batch], frame)
    }

    invariant every job in plan.jobs { job.batch < batch and is_timed_right(job, survey.show) }

    plan.add_batch(survey, batch, shots, job_seconds)
  }

  plan
}

// A frame's sources are in its own shot and in earlier waves, so their jobs are there to be waited
// for.
fn Plan.add_batch(edit self, survey: Survey, batch: Size, shots: Batch, job_seconds: Seconds) {
  proved require waits_for_sources(@jobs, survey) and waits_for_nothing_else(@jobs, survey.show)
  claim waits_for_sources(@jobs, survey) and waits_for_nothing_else(@jobs, survey.show)
  claim every frame: FrameId {
    times_planned(@jobs, frame)
      == times_planned(old @jobs, frame) + Int(is_due(survey, shots, frame))
  }

  spec start = (old @jobs).size
  claim identical(@batches, old @batches) and start <= @jobs.size and @jobs[..start] == old @jobs
  claim every at in start..@jobs.size {
    is_of_batch(@jobs[at], batch, shots, survey.show) and is_timed_right(@jobs[at], survey.show)
  }

  claim every at in start..@jobs.size {
    every earlier in start..at { @jobs[earlier].wave <= @jobs[at].wave }
  }

  claim every at in start..@jobs.size {
    @jobs[at].seconds <= most_seconds(survey, shots, @jobs[at].wave, job_seconds)
  }

  claim every at in start..@jobs.size {
    every later in at + 1..@jobs.size {
      if @jobs[later].wave == @jobs[at].wave {
        @jobs[at].seconds >= least_seconds(survey, shots, @jobs[at].wave, job_seconds)
      }
    }
  }

  for wave in 0..wave_count(survey.show) {
    invariant every frame: FrameId {
      times_planned(@jobs, frame)
        == times_planned(old @jobs, frame) + Int(is_due_before(survey, shots, frame, wave))
    }

    invariant waits_for_sources(@jobs, survey) and waits_for_nothing_else(@jobs, survey.show)
    invariant identical(@batches, old @batches)
      and start <= @jobs.size
      and @jobs[..start] == old @jobs
    invariant every at in start..@jobs.size {
      @jobs[at].wave < wave
        and is_of_batch(@jobs[at], batch, shots, survey.show)
        and is_timed_right(@jobs[at], survey.show)
    }

    @add_wave(survey, batch, shots, wave, job_seconds)
  }
}

// A wave's frames don't depend on each other, so they can be cut into jobs anywhere.
fn Plan.add_wave(
  edit self,
  survey: Survey,
  batch: Size,
  shots: Batch,
  wave: Size,
  job_seconds: Seconds,
) {
  proved require every frame: FrameId {
    if is_due_before(survey, shots, frame, wave) { @job_of.has(frame) }
  }

  proved require waits_for_sources(@jobs, survey) and waits_for_nothing_else(@jobs, survey.show)
  claim waits_for_sources(@jobs, survey) and waits_for_nothing_else(@jobs, survey.show)
  claim every frame: FrameId {
    times_planned(@jobs, frame)
      == times_planned(old @jobs, frame) + Int(is_due_in(survey, shots, frame, wave))
  }

  spec start = (old @jobs).size
  claim identical(@batches, old @batches) and start <= @jobs.size and @jobs[..start] == old @jobs
  claim every at in start..@jobs.size {
    @jobs[at].wave == wave
      and is_timed_right(@jobs[at], survey.show)
      and is_of_batch(@jobs[at], batch, shots, survey.show)
  }

  claim every at in start..@jobs.size {
    @jobs[at].seconds <= most_seconds(survey, shots, wave, job_seconds)
  }

  claim every at in start..@jobs.size - 1 {
    @jobs[at].seconds >= least_seconds(survey, shots, wave, job_seconds)
  }

  work = work_in(survey, shots, wave)
  pieces = cut(work, fair_share(work, job_seconds))
  for at, piece in pieces {
    invariant every frame: FrameId {
      times_planned(@jobs, frame)
        == times_planned(old @jobs, frame) + times_in(pieces[..at].flat_map(done => done), frame)
    }

    invariant @jobs.size == start + at and @jobs[..start] == old @jobs
    invariant every added in start..@jobs.size {
      @jobs[added].wave == wave
        and is_timed_right(@jobs[added], survey.show)
        and is_of_batch(@jobs[added], batch, shots, survey.show)
        and @jobs[added].seconds == time_of(pieces[added - start])
    }

    prove every item in piece { work.has(item) }
    @add(survey, batch, shots, wave, piece)
  }
}

fn work_in(survey: Survey, shots: Batch, wave: Size) -> List<Work> {
  claim every frame: FrameId {
    times_in(result, frame) == Int(is_due_in(survey, shots, frame, wave))
  }

  claim every item in result { is_due_in(survey, shots, item.frame, wave) }
  claim every item in result { item.seconds == seconds_for(item.frame, survey.show) }

  var work = List<Work>()
  for at, track in survey.show.tracks {
    if track.wave != wave or not shots.has(track.shot) { continue }
    for index, verdict in survey.verdicts[at] {
      invariant every frame: FrameId {
        times_in(work, frame)
          == Int(is_due_in(survey, shots, frame, wave) and (frame.track, frame.index) < (at, index))
      }

      if verdict.needs_render {
        work.push(Work { frame: FrameId { track: at, index }, seconds: track.seconds })
      }
    }
  }

  work
}

fn Plan.add(edit self, survey: Survey, batch: Size, shots: Batch, wave: Size, piece: [Work]) {
  proved require every frame: FrameId {
    if is_due_before(survey, shots, frame, wave) { @job_of.has(frame) }
  }

  proved require every item in piece { is_due_in(survey, shots, item.frame, wave) }
  proved require waits_for_sources(@jobs, survey) and waits_for_nothing_else(@jobs, survey.show)
  claim waits_for_sources(@jobs, survey) and waits_for_nothing_else(@jobs, survey.show)
  claim every frame: FrameId {
    times_planned(@jobs, frame) == times_planned(old @jobs, frame) + times_in(piece, frame)
  }

  claim @jobs.size == (old @jobs).size + 1 and @jobs[..(old @jobs).size] == old @jobs
  claim identical(@batches, old @batches)
  claim @jobs.last() is some(job)
    and job.batch == batch
    and job.wave == wave
    and job.frames == piece.map(item => item.frame)
    and job.seconds == time_of(piece)

  frames = piece.map(item => item.frame)
  after = @jobs_with_sources(survey.show, frames)
  record(edit @job_of, frames, @jobs.size)
  @jobs.push(Job { batch, wave, frames, seconds: total_seconds(piece), after })
}

fn Plan.jobs_with_sources(self, show: Show, frames: [FrameId]) -> List<Size> {
  claim every at in result { at < @jobs.size and has_a_source(@jobs[at], frames, show) }
  claim every frame in frames {
    every source: FrameId {
      if show.is_built_from(frame, source) and @job_of.get(source) is some(at) { result.has(at) }
    }
  }

  sources = frames.flat_map(frame => show.sources(frame))
  prove every frame in frames {
    every source: FrameId {
      if show.is_built_from(frame, source) { sources.has(source) }
    }
  }

  jobs = sources.filter_map(source => @job_of.get(source))
  prove every source in sources {
    any frame in frames { show.is_built_from(frame, source) }
  }

  prove every at in jobs { has_a_source(@jobs[at], frames, show) }
  after = Set.of(jobs).keys().sorted()
  prove every at: Size { after.has(at) == jobs.has(at) }
  after
}

fn record(edit job_of: Map<FrameId, Size>, frames: [FrameId], job: Size) {
  claim every frame: FrameId {
    job_of.get(frame) == if frames.has(frame) { some(job) } else { (old job_of).get(frame) }
  }

  for frame in frames { job_of[frame] = job }
}
