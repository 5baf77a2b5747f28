// How a plan is built, one wave and then one job at a time.
part of jobs

spec fn is_due_before(survey: Survey, frame: FrameId, wave: Int) -> Bool {
  survey.show.has(frame)
    and survey.needs_render(frame)
    and survey.show.tracks[frame.track].wave < wave
}

spec fn is_due_in(survey: Survey, frame: FrameId, wave: Int) -> Bool {
  survey.show.has(frame)
    and survey.needs_render(frame)
    and survey.show.tracks[frame.track].wave == wave
}

spec fn times_in(work: [Work], frame: FrameId) -> Int { work.count(item => item.frame == frame) }

fn wave_count(show: Show) -> Int {
  claim every track in show.tracks { track.wave < result }

  1 + (show.tracks.map(track => Int(track.wave)).max() else 0)
}

// A wave's frames don't depend on each other, so they can be cut into jobs anywhere.
fn Plan.add_wave(edit self, survey: Survey, wave: Size, job_seconds: Seconds) {
  proved require every frame: FrameId {
    if is_due_before(survey, frame, wave) { @job_of.has(frame) }
  }

  proved require waits_for_sources(@jobs, survey) and waits_for_nothing_else(@jobs, survey.show)
  claim waits_for_sources(@jobs, survey) and waits_for_nothing_else(@jobs, survey.show)
  claim every frame: FrameId {
    times_planned(@jobs, frame)
      == times_planned(old @jobs, frame) + Int(is_due_in(survey, frame, wave))
  }

  spec start = (old @jobs).size
  claim start <= @jobs.size and @jobs[..start] == old @jobs
  claim every at in start..@jobs.size {
    @jobs[at].wave == wave and is_timed_right(@jobs[at], survey.show)
  }

  claim every at in start..@jobs.size {
    @jobs[at].seconds <= share_in(survey, wave, job_seconds) + slowest_in(survey, wave)
  }

  claim every at in start..@jobs.size - 1 {
    @jobs[at].seconds >= share_in(survey, wave, job_seconds) - slowest_in(survey, wave)
  }

  work = work_in(survey, wave)
  pieces = cut(work, fair_share(work, job_seconds))
  for at, piece in pieces {
    invariant every frame: FrameId {
      times_planned(@jobs, frame)
        == times_planned(old @jobs, frame) + times_in(pieces[..at].flat_map(done => done), frame)
    }

    invariant @jobs.size == start + at and @jobs[..start] == old @jobs
    invariant every added in start..@jobs.size {
      @jobs[added].wave == wave
        and is_timed_right(@jobs[added], survey.show)
        and @jobs[added].seconds == time_of(pieces[added - start])
    }

    prove every item in piece { work.has(item) }
    @add(survey, wave, piece)
  }
}

fn work_in(survey: Survey, wave: Size) -> List<Work> {
  claim every frame: FrameId {
    times_in(result, frame) == Int(is_due_in(survey, frame, wave))
  }

  claim every item in result { is_due_in(survey, item.frame, wave) }
  claim every item in result { item.seconds == seconds_for(item.frame, survey.show) }

  var work = List<Work>()
  for at, track in survey.show.tracks {
    if track.wave != wave { continue }
    for index, verdict in survey.verdicts[at] {
      invariant every frame: FrameId {
        times_in(work, frame)
          == Int(is_due_in(survey, frame, wave) and (frame.track, frame.index) < (at, index))
      }

      if verdict.needs_render {
        work.push(Work { frame: FrameId { track: at, index }, seconds: track.seconds })
      }
    }
  }

  work
}

fn Plan.add(edit self, survey: Survey, wave: Size, piece: [Work]) {
  proved require every frame: FrameId {
    if is_due_before(survey, frame, wave) { @job_of.has(frame) }
  }

  proved require every item in piece { is_due_in(survey, item.frame, wave) }
  proved require waits_for_sources(@jobs, survey) and waits_for_nothing_else(@jobs, survey.show)
  claim waits_for_sources(@jobs, survey) and waits_for_nothing_else(@jobs, survey.show)
  claim every frame: FrameId {
    times_planned(@jobs, frame) == times_planned(old @jobs, frame) + times_in(piece, frame)
  }

  claim @jobs.size == (old @jobs).size + 1 and @jobs[..(old @jobs).size] == old @jobs
  claim @jobs.last() is some(job)
    and job.wave == wave
    and job.frames == piece.map(item => item.frame)
    and job.seconds == time_of(piece)

  frames = piece.map(item => item.frame)
  after = @jobs_with_sources(survey.show, frames)
  record(edit @job_of, frames, @jobs.size)
  @jobs.push(Job { wave, frames, seconds: total_seconds(piece), after })
}

fn Plan.jobs_with_sources(self, show: Show, frames: [FrameId]) -> List<Size> {
  claim every at in result { at < @jobs.size and has_a_source(@jobs[at], frames, show) }
  claim every frame in frames {
    every source: FrameId {
      if show.is_built_from(frame, source) and @job_of.get(source) is some(at) { result.has(at) }
    }
  }

  sources = frames.flat_map(frame => show.sources(frame))
  prove every frame in frames {
    every source: FrameId {
      if show.is_built_from(frame, source) { sources.has(source) }
    }
  }

  jobs = sources.filter_map(source => @job_of.get(source))
  prove every source in sources {
    any frame in frames { show.is_built_from(frame, source) }
  }

  prove every at in jobs { has_a_source(@jobs[at], frames, show) }
  after = Set.of(jobs).keys().sorted()
  prove every at: Size { after.has(at) == jobs.has(at) }
  after
}

fn record(edit job_of: Map<FrameId, Size>, frames: [FrameId], job: Size) {
  claim every frame: FrameId {
    job_of.get(frame) == if frames.has(frame) { some(job) } else { (old job_of).get(frame) }
  }

  for frame in frames { job_of[frame] = job }
}
