// Which shots are packed together, and in what order.
part of jobs

// The names of some shots. They share jobs with each other, and with no other shot.
pub type Batch = Set<Text>

// Shots with no priority come last.
const last_rank = 100

fn rank_of(shot: Text, priorities: Map<Text, Priority>) -> Int {
  priorities.get(shot) else last_rank
}

fn batches_for(survey: Survey, priorities: Map<Text, Priority>) -> List<Batch> {
  shots = rendering_times(survey).keys()
  var batches = List<Batch>()
  for rank in 1..last_rank + 1 {
    line = shots.filter(shot => rank_of(shot, priorities) == rank)
    if not line.is_empty() { batches.push(Set.of(line)) }
  }

  batches
}

// The seconds of work in each shot that has any, in the list's order.
fn rendering_times(survey: Survey) -> Map<Text, Int> {
  var times = Map<Text, Int>()
  for at, track in survey.show.tracks {
    due = survey.verdicts[at].count(verdict => verdict.needs_render)
    if due > 0 { times.get_or_insert(track.shot, 0) += due * track.seconds }
  }

  times
}
