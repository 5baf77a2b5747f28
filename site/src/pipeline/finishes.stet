// When each shot will be done, and whether that's in time.
import ./amounts { duration_text }
import ./jobs { Job }
import ./night { Night }
import ./schedule { Slot }
import ./shots { Priority, Shot }
import ./tracks { Show }

// `end` is in seconds from the start. It's 0 for a shot that has no frames to render.
pub data Finish { shot: Text, priority: Priority?, frames: Int, end: Int }

// Has every shot, by the minute that it's done in. Those that need nothing come last.
pub fn finishes(shots: [Shot], show: Show, jobs: [Job], slots: [Slot]) -> List<Finish> {
  tallies = tally(show, jobs, slots)
  listed = shots.map(shot => {
    own = tallies.get(shot.name) else Tally {}
    Finish { shot: shot.name, priority: shot.priority, frames: own.frames, end: own.end }
  })

  listed.sorted_by(finish => (finish.is_complete(), finish.minutes()))
}

data Tally { frames: Int = 0, end: Int = 0 }

fn tally(show: Show, jobs: [Job], slots: [Slot]) -> Map<Text, Tally> {
  var tallies = Map<Text, Tally>()
  for at, job in jobs {
    for frame in job.frames {
      edit own = tallies.get_or_insert(show.tracks[frame.track].shot, Tally {})
      own.frames += 1
      own.end = max(own.end, slots[at].end)
    }
  }

  tallies
}

pub fn Finish.is_complete(self) -> Bool { @frames == 0 }

pub fn Finish.minutes(self) -> Int { @end.ceil_div(60) }

// This is 0 for a shot that's on time. `length` is the seconds from the start to delivery.
pub fn Finish.minutes_late(self, length: Size) -> Int { max(@end - length, 0).ceil_div(60) }

pub fn Finish.done_text(self, night: Night) -> Text {
  if @is_complete() { "Complete" } else { night.time_text(@minutes()) }
}

pub fn Finish.delivery_text(self, length: Size) -> Text {
  late = @minutes_late(length)
  if late == 0 { "On time" } else { "{duration_text(late * 60)} late" }
}

pub fn on_time_text(all: [Finish], length: Size) -> Text {
  on_time = all.count(finish => finish.minutes_late(length) == 0)
  "{on_time.with_commas()} of {all.size.with_noun("shot", "shots")} on time"
}
