// Which shots are packed together, and in what order.
part of jobs

// The names of some shots. They share jobs with each other, and with no other shot.
pub type Batch = Set<Text>

// How long it is from the start to delivery, and how many machines there are to meet that.
pub data Deadline { seconds: Size, machines: Machines }

// Shots with no priority come last.
const last_rank = 100

fn rank_of(shot: Text, priorities: Map<Text, Priority>) -> Int {
  priorities.get(shot) else last_rank
}

spec fn is_more_urgent(shot: Text, other: Text, priorities: Map<Text, Priority>) -> Bool {
  priorities.has(shot) and (not priorities.has(other) or priorities[shot] < priorities[other])
}

// No shot is in a batch with a less urgent one, or in a later batch than that.
spec fn go_by_urgency(batches: [Batch], priorities: Map<Text, Priority>) -> Bool {
  every at, batch in batches {
    every earlier in 0..at + 1 {
      every shot in batch {
        every other in batches[earlier] { not is_more_urgent(shot, other, priorities) }
      }
    }
  }
}

// Shots are only in different batches if their priorities differ.
spec fn are_unsplit(batches: [Batch], priorities: Map<Text, Priority>) -> Bool {
  every at, batch in batches {
    every earlier in 0..at {
      every shot in batch {
        every other in batches[earlier] { is_more_urgent(other, shot, priorities) }
      }
    }
  }
}

fn batches_for(
  survey: Survey,
  job_seconds: Seconds,
  priorities: Map<Text, Priority>,
  deadline: Deadline?,
) -> List<Batch> {
  claim every frame: FrameId {
    times_due(survey, result, frame) == Int(survey.needs_render(frame))
  }

  claim go_by_urgency(result, priorities)
  claim if deadline is none { are_unsplit(result, priorities) }

  times = rendering_times(survey)
  shortest_first = times.keys().sorted_by(shot => times[shot])
  prove every shot: Text { times.keys().count(it => it == shot) == Int(times.has(shot)) }
  prove every shot: Text {
    shortest_first.count(it => it == shot) == Int(times.has(shot))
  }

  var batches = List<Batch>(), free_at = List.filled(deadline?.machines else 0, 0)
  for rank in 1..last_rank + 1 {
    invariant every shot: Text {
      batches.count(batch => batch.has(shot))
        == Int(times.has(shot) and rank_of(shot, priorities) < rank)
    }

    invariant every batch in batches {
      every shot in batch { rank_of(shot, priorities) < rank }
    }

    invariant go_by_urgency(batches, priorities)
    invariant if deadline is none { are_unsplit(batches, priorities) }

    line = shortest_first.filter(shot => rank_of(shot, priorities) == rank)
    prove every shot: Text {
      line.count(it => it == shot) == Int(times.has(shot) and rank_of(shot, priorities) == rank)
    }

    prove every shot in line { rank_of(shot, priorities) == rank }
    if line.is_empty() { continue }
    count = if deadline is some(limit) {
      place(survey, line, job_seconds, limit.seconds, edit free_at)
    } else {
      line.size
    }

    batches.append(split_at(line, count))
  }

  batches
}

// An empty batch is left out.
fn split_at(line: [Text], count: Size) -> List<Batch> {
  proved require count <= line.size and every shot: Text { line.count(it => it == shot) <= 1 }
  claim every shot: Text {
    result.count(batch => batch.has(shot)) == Int(line.has(shot))
  }

  claim every batch in result {
    every shot in batch { line.has(shot) }
  }

  claim if count == line.size { result.size <= 1 }

  var batches = List<Batch>()
  if count > 0 { batches.push(Set.of(line[..count])) }
  if count < line.size { batches.push(Set.of(line[count..])) }
  batches
}

// Gives one priority's shots to the farm, and returns how many of them are in its first batch.
fn place(
  survey: Survey,
  line: [Text],
  job_seconds: Seconds,
  seconds: Size,
  edit free_at: List<Int>,
) -> Size {
  claim result <= line.size
  claim result == 0 or try_batch(survey, line[..result], job_seconds, old free_at).end <= seconds
  claim result == line.size
    or try_batch(survey, line[..result + 1], job_seconds, old free_at).end > seconds

  whole = try_batch(survey, line, job_seconds, free_at)
  if whole.end <= seconds {
    free_at = whole.free_at
    return line.size
  }

  // One more shot can make a batch end sooner, by having it cut into shorter jobs. So there may be
  // several counts that fit while the next doesn't, and halving finds one of them.
  var fitting: Size = 0, too_many = line.size, after_fitting = copy free_at
  while too_many - fitting > 1 {
    middle = (fitting + too_many) / 2
    trial = try_batch(survey, line[..middle], job_seconds, free_at)
    if trial.end <= seconds {
      fitting = middle
      after_fitting = trial.free_at
    } else {
      too_many = middle
    }
  }

  free_at = try_batch(survey, line[fitting..], job_seconds, after_fitting).free_at
  fitting
}

// A batch waits for no other's jobs, so it can be tried knowing only when each machine is free.
fn try_batch(survey: Survey, shots: [Text], job_seconds: Seconds, free_at: [Int]) -> Trial {
  try_out(pack(survey, [Set.of(shots)], job_seconds), free_at.list())
}

// The seconds of work in each shot that has any, in the list's order.
fn rendering_times(survey: Survey) -> Map<Text, Int> {
  claim every frame: FrameId {
    if survey.needs_render(frame) { result.has(survey.show.tracks[frame.track].shot) }
  }

  var times = Map<Text, Int>()
  for at, track in survey.show.tracks {
    due = survey.verdicts[at].count(verdict => verdict.needs_render)
    if due > 0 { times.get_or_insert(track.shot, 0) += due * track.seconds }
  }

  times
}
