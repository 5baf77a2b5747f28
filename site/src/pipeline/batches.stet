// Which shots are packed together, and in what order.
part of jobs

// The names of some shots. They share jobs with each other, and with no other shot.
pub type Batch = Set<Text>

// How long it is from the start to delivery, and how many machines there are to meet that.
pub data Deadline { seconds: Size, machines: Machines }

// Shots with no priority come last.
const last_rank = 100

fn rank_of(shot: Text, priorities: Map<Text, Priority>) -> Int {
  priorities.get(shot) else last_rank
}

fn batches_for(
  survey: Survey,
  job_seconds: Seconds,
  priorities: Map<Text, Priority>,
  deadline: Deadline?,
) -> List<Batch> {
  times = rendering_times(survey)
  shortest_first = times.keys().sorted_by(shot => times[shot])
  var batches = List<Batch>(), free_at = List.filled(deadline?.machines else 0, 0)
  for rank in 1..last_rank + 1 {
    line = shortest_first.filter(shot => rank_of(shot, priorities) == rank)
    if line.is_empty() { continue }
    count = if deadline is some(limit) {
      place(survey, line, job_seconds, limit.seconds, edit free_at)
    } else {
      line.size
    }

    if count > 0 { batches.push(Set.of(line[..count])) }
    if count < line.size { batches.push(Set.of(line[count..])) }
  }

  batches
}

// Gives one priority's shots to the farm, and returns how many of them are in its first batch.
fn place(
  survey: Survey,
  line: [Text],
  job_seconds: Seconds,
  seconds: Size,
  edit free_at: List<Int>,
) -> Size {
  whole = try_batch(survey, line, job_seconds, free_at)
  if whole.end <= seconds {
    free_at = whole.free_at
    return line.size
  }

  // One more shot can make a batch end sooner, by having it cut into shorter jobs. So there may be
  // several counts that fit while the next doesn't, and halving finds one of them.
  var fitting: Size = 0, too_many = line.size, after_fitting = copy free_at
  while too_many - fitting > 1 {
    middle = (fitting + too_many) / 2
    trial = try_batch(survey, line[..middle], job_seconds, free_at)
    if trial.end <= seconds {
      fitting = middle
      after_fitting = trial.free_at
    } else {
      too_many = middle
    }
  }

  free_at = try_batch(survey, line[fitting..], job_seconds, after_fitting).free_at
  fitting
}

// A batch waits for no other's jobs, so it can be tried knowing only when each machine is free.
fn try_batch(survey: Survey, shots: [Text], job_seconds: Seconds, free_at: [Int]) -> Trial {
  try_out(pack(survey, [Set.of(shots)], job_seconds), free_at.list())
}

// The seconds of work in each shot that has any, in the list's order.
fn rendering_times(survey: Survey) -> Map<Text, Int> {
  var times = Map<Text, Int>()
  for at, track in survey.show.tracks {
    due = survey.verdicts[at].count(verdict => verdict.needs_render)
    if due > 0 { times.get_or_insert(track.shot, 0) += due * track.seconds }
  }

  times
}
