// Groups a track's frames into runs that have the same verdict, which is how the page draws them.
import ./ranges { Frame, FrameRange, compact, frames_in }
import ./survey { Survey, Verdict }
import ./tracks { FrameId }

pub data Run { track: Size, key start: Size, count: Size, verdict: Verdict }

pub fn runs_in(survey: Survey, track: Size) -> List<Run> {
  var runs = List<Run>(), start: Size = 0
  for same in survey.verdicts[track].chunks_by(verdict => verdict) {
    runs.push(Run { track, start, count: same.size, verdict: same[0] })
    start += same.size
  }

  runs
}

pub fn Run.frames(self) -> List<FrameId> {
  List.filled_by(@count, offset => FrameId { track: @track, index: @start + offset })
}

pub fn Run.range(self, survey: Survey) -> FrameRange {
  whole = survey.show.tracks[@track].range
  FrameRange { ..whole, first: whole.frame_at(@start), last: whole.frame_at(@start + @count - 1) }
}

// All of a track's frames that need rendering, as compact ranges.
pub fn frames_to_render(survey: Survey, track: Size) -> Text {
  claim frames_in(result)
    == range_list(0, survey.verdicts[track].size)
      .filter(index => survey.verdicts[track][index].needs_render)
      .map(
        index => survey.show.tracks[track].range.first
          + index * survey.show.tracks[track].range.step
      )

  range = survey.show.tracks[track].range
  var frames = List<Frame>()
  for index, verdict in survey.verdicts[track] {
    if verdict.needs_render { frames.push(range.frame_at(index)) }
  }

  compact(frames, range.step)
}

pub fn run_around(survey: Survey, id: FrameId) -> Run {
  runs_in(survey, id.track).last_where(run => run.start <= id.index)
    else panic("a track has frames")
}
