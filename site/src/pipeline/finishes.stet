// When each shot will be done, and whether that's in time.
import ./amounts { duration_text }
import ./jobs { Job }
import ./night { Night }
import ./schedule { Slot }
import ./shots { Priority, Shot }
import ./tracks { FrameId, Show }

// `end` is in seconds from the start. It's 0 for a shot that has no frames to render.
pub data Finish { shot: Text, priority: Priority?, frames: Int, end: Int }

spec fn renders(job: Job, shot: Text, show: Show) -> Bool { has_frame_of(job.frames, shot, show) }

spec fn has_frame_of(frames: [FrameId], shot: Text, show: Show) -> Bool {
  any frame in frames {
    frame.track < show.tracks.size and show.tracks[frame.track].shot == shot
  }
}

// That's when the last of the shot's jobs ends, or 0 if it has none.
spec fn is_done_at(shot: Text, end: Int, show: Show, jobs: [Job], slots: [Slot]) -> Bool {
  jobs.size <= slots.size
    and (every at, job in jobs {
      if renders(job, shot, show) { slots[at].end <= end }
    })
    and (end == 0 or any at, job in jobs { renders(job, shot, show) and slots[at].end == end })
}

// Has every shot, by the minute that it's done in. Those that need nothing come last.
pub fn finishes(shots: [Shot], show: Show, jobs: [Job], slots: [Slot]) -> List<Finish> {
  require slots.size == jobs.size
  claim is_permutation(
    result.map(it => (it.shot, it.priority)),
    shots.map(it => (it.name, it.priority)),
  )
  claim every finish in result { is_done_at(finish.shot, finish.end, show, jobs, slots) }
  claim every finish in result {
    finish.is_complete() == not any job in jobs { renders(job, finish.shot, show) }
  }

  claim every at in 1..result.size {
    (result[at - 1].is_complete(), result[at - 1].minutes())
      <= (result[at].is_complete(), result[at].minutes())
  }

  tallies = tally(show, jobs, slots)
  listed = shots.map(shot => {
    own = tallies.get(shot.name) else Tally {}
    Finish { shot: shot.name, priority: shot.priority, frames: own.frames, end: own.end }
  })

  listed.sorted_by(finish => (finish.is_complete(), finish.minutes()))
}

data Tally { frames: Int = 0, end: Int = 0 }

fn tally(show: Show, jobs: [Job], slots: [Slot]) -> Map<Text, Tally> {
  proved require slots.size == jobs.size
  claim every shot: Text {
    is_done_at(shot, result.get(shot)?.end else 0, show, jobs, slots)
  }

  claim every shot: Text {
    result.has(shot) == any job in jobs { renders(job, shot, show) }
  }

  claim every _, own in result { own.frames > 0 }

  var tallies = Map<Text, Tally>()
  for at, job in jobs {
    invariant every shot: Text {
      is_done_at(shot, tallies.get(shot)?.end else 0, show, jobs[..at], slots)
    }

    invariant every shot: Text {
      tallies.has(shot) == any done in jobs[..at] { renders(done, shot, show) }
    }

    invariant every _, own in tallies { own.frames > 0 }

    spec before = tallies
    for index, frame in job.frames {
      invariant every _, own in tallies { own.frames > 0 }
      invariant every shot: Text {
        if has_frame_of(job.frames[..index], shot, show) {
          tallies.get(shot)?.end == max(before.get(shot)?.end else 0, slots[at].end)
        } else {
          tallies.get(shot) == before.get(shot)
        }
      }

      edit own = tallies.get_or_insert(show.tracks[frame.track].shot, Tally {})
      own.frames += 1
      own.end = max(own.end, slots[at].end)
    }
  }

  tallies
}

pub fn Finish.is_complete(self) -> Bool { @frames == 0 }

pub fn Finish.minutes(self) -> Int {
  claim 0 <= 60 * result - @end < 60

  @end.ceil_div(60)
}

// This is 0 for a shot that's on time. `length` is the seconds from the start to delivery.
pub fn Finish.minutes_late(self, length: Size) -> Int {
  claim if @end <= length { result == 0 } else { 0 <= 60 * result - (@end - length) < 60 }

  if @end <= length { 0 } else { (@end - length).ceil_div(60) }
}

// A shot is called on time just if all its jobs end by delivery.
pub proof fn is_on_time_with_its_jobs(
  finish: Finish,
  length: Size,
  show: Show,
  jobs: [Job],
  slots: [Slot],
) {
  require is_done_at(finish.shot, finish.end, show, jobs, slots)
  claim (finish.minutes_late(length) == 0) == every at, job in jobs {
    if renders(job, finish.shot, show) { slots[at].end <= length }
  }
}

pub fn Finish.done_text(self, night: Night) -> Text {
  if @is_complete() { "Complete" } else { night.time_text(@minutes()) }
}

pub fn Finish.delivery_text(self, length: Size) -> Text {
  late = @minutes_late(length)
  if late == 0 { "On time" } else { "{duration_text(late * 60)} late" }
}

pub fn on_time_text(all: [Finish], length: Size) -> Text {
  on_time = all.count(finish => finish.minutes_late(length) == 0)
  "{on_time.with_commas()} of {all.size.with_noun("shot", "shots")} on time"
}
