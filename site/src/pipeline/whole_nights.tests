// Plans drawn nights, and compares those with a slow, plain version of README.md's rules for them.
import random { Rng }
import ./films { pick }
import ./finishes { Finish, finishes }
import ./fixtures { files, sequences_of }
import ./jobs { Deadline, Plan }
import ./layers { Recipe, Seconds }
import ./rulings { Rulings }
import ./schedule { Machines, schedule }
import ./shots { priorities_of, read_shots }
import ./survey { Survey }
import ./tracks { Show }

// A shot of six frames, with those that its char and comp have, as `files` takes them.
data Scene { name: Text, priority: Int?, char: Text, comp: Text }

data Farm { machines: Machines, job_seconds: Seconds, delivery: Size? }

fn draw_scene(edit rng: Rng, name: Text, priority: Int?) -> Scene {
  odds = pick(edit rng, [0.0, 0.2, 0.5, 0.9])
  marks = List.filled_by(10, _ => if rng.chance(odds) { "." } else { "9" })
  Scene { name, priority, char: "9{marks[..5].join("")}", comp: "9{marks[5..].join("")}" }
}

fn draw_scenes(edit rng: Rng) -> List<Scene> {
  names: List<Text> = ["sh010", "sh020", "sh030", "sh040", "sh050", "sh060", "sh070"]
  priorities: List<Int?> =
    rng.sample([none, some(1), some(2), some(10), some(99)], 1 + rng.below(3))
  rng.sample(names, 1 + rng.below(7))
    .map(name => draw_scene(edit rng, name, pick(edit rng, priorities)))
}

fn draw_farm(edit rng: Rng) -> Farm {
  machines = 1 + rng.below(4)
  Farm {
    machines,
    job_seconds: pick(edit rng, [60, 600, 1800]),
    delivery: if rng.chance(0.8) { 60 * (1 + rng.below(100 / machines)) } else { none },
  }
}

fn shot_list(scenes: [Scene]) -> Text {
  scenes.map(it => "{it.name} 1-6 {it.priority.map(n => "priority {n}") else ""}").join("\n")
}

fn survey_of(scenes: [Scene]) -> Survey {
  listing = scenes.map(it => files("{it.name}_char", it.char) + files("{it.name}_comp", it.comp))
  (shots, found) = (read_shots(shot_list(scenes)).shots, sequences_of(shot_list(scenes), listing))
  Survey(Show(shots, found, Recipe(shots, found, Map())), Rulings {}, 50)
}

// A job, with its frames as shot, layer and ranges.
data Task { parts: List<(Text, Text, Text)>, seconds: Int, after: List<Int> }

fn tasks_of(plan: Plan, show: Show, earlier: Int = 0) -> List<Task> {
  plan.jobs.map(job => Task {
    parts: job.parts(show).map(it => {
      (copy show.tracks[it.track].shot, copy show.tracks[it.track].layer, copy it.frames)
    }),
    seconds: job.seconds,
    after: job.after.map(at => earlier + at),
  })
}

fn planned(scenes: [Scene], farm: Farm) -> (List<Task>, List<Finish>) {
  (survey, shots) = (survey_of(scenes), read_shots(shot_list(scenes)).shots)
  deadline = farm.delivery.map(seconds => Deadline { seconds, machines: farm.machines })
  plan = Plan(survey, farm.job_seconds, priorities_of(shots), deadline)
  (
    tasks_of(plan, survey.show),
    finishes(shots, survey.show, plan.jobs, schedule(plan, farm.machines)),
  )
}

// The model takes just one thing from the pipeline, which is how a whole night is packed.
fn with_batch(tasks: [Task], batch: [Scene], scenes: [Scene], farm: Farm) -> List<Task> {
  survey = survey_of(scenes.filter(scene => batch.has(scene)))
  tasks.list() + tasks_of(Plan(survey, farm.job_seconds), survey.show, tasks.size)
}

// A job starts as soon as it can, on the machine that has been idle least.
fn ends(tasks: [Task], farm: Farm) -> List<Int> {
  var ended = List<Int>(), free = List.filled(farm.machines, 0)
  for it in tasks {
    free.sort()
    start = max(it.after.map(at => ended[at]).max() else 0, free[0])
    machine = free.count(time => time <= start) - 1
    free[machine] = start + it.seconds
    ended.push(start + it.seconds)
  }

  ended
}

fn Scene.done(self, tasks: [Task], farm: Farm) -> Int {
  var done = 0
  for at, end in ends(tasks, farm) {
    if tasks[at].parts.any(it => it.0 == @name) { done = max(done, end) }
  }

  done
}

// A comp frame is rendered if it's lost, or if the char frame that it's built from is.
fn Scene.due(self) -> (Int, Int) {
  is_lost = List.filled_by(6, at => @char[at] == '.' or @comp[at] == '.')
  (@char.bytes.count(mark => mark == '.'), is_lost.count(it => it))
}

fn Scene.seconds(self) -> Int { 300 * @due().0 + 45 * @due().1 }

fn fits(tasks: [Task], batch: [Scene], scenes: [Scene], farm: Farm) -> Bool {
  delivery = farm.delivery else return true
  placed = with_batch(tasks, batch, scenes, farm)
  batch.all(scene => scene.done(placed, farm) <= delivery)
}

// There may be more than one place where a line of shots stops fitting, and any of them will do.
fn allowed(scenes: [Scene], farm: Farm) -> List<List<Task>> {
  var nights: List<List<Task>> = [[]]
  for priority in Set.of(scenes.map(it => it.priority)).keys().sorted_by(it => it else 1000) {
    line = scenes
      .filter(it => it.priority == priority and it.seconds() > 0)
      .sorted_by(it => it.seconds())
    for tasks in replace(edit nights, []) {
      if fits(tasks, line, scenes, farm) {
        nights.push(with_batch(tasks, line, scenes, farm))
        continue
      }

      for count in 0..line.size {
        if fits(tasks, line[..count], scenes, farm)
            and not fits(tasks, line[..count + 1], scenes, farm) {
          first = with_batch(tasks, line[..count], scenes, farm)
          nights.push(with_batch(first, line[count..], scenes, farm))
        }
      }
    }
  }

  nights
}

test "a night's jobs, and when each shot is done, agree with the model" (seed: u32) {
  var rng = random.new(seed)
  (scenes, farm) = (draw_scenes(edit rng), draw_farm(edit rng))
  (tasks, all) = planned(scenes, farm)
  expect allowed(scenes, farm).has(tasks)

  in_order = scenes.filter(it => it.seconds() > 0).sorted_by(it => (it.done(tasks, farm) + 59) / 60)
    + scenes.filter(it => it.seconds() == 0)
  expect all.map(it => it.shot) == in_order.map(it => it.name)
  for at, scene in in_order {
    done = scene.done(tasks, farm)
    expect all[at].end == done and all[at].frames == scene.due().0 + scene.due().1
    if farm.delivery is some(delivery) {
      expect (all[at].minutes_late(delivery) == 0) == (done <= delivery)
    }
  }
}

test "whatever is lost from less urgent shots, a more urgent one is done at the same time" (
  seed: u32,
) {
  var rng = random.new(seed)
  (scenes, farm) = (draw_scenes(edit rng), draw_farm(edit rng))
  urgent = pick(edit rng, [1, 2, 10, 99])
  others = scenes.map(it => {
    if (it.priority else 100) <= urgent {
      copy it
    } else {
      draw_scene(edit rng, it.name, it.priority)
    }
  })

  expect planned(scenes, farm).1.filter(it => (it.priority else 100) <= urgent)
    == planned(others, farm).1.filter(it => (it.priority else 100) <= urgent)
}
