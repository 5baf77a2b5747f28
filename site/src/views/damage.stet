// The stage that shows what's wrong, and where.
import ../navigation
import ../pipeline/amounts { duration_text }
import ../pipeline/schedule { finish_time }
import ../pipeline/survey { Verdict }
import ../project
import ./frame_map { FrameMap }
import ./inspector { Inspector }

table meaning(verdict: Verdict) -> Str {
  :missing  => "not in the version to deliver"
  :empty    => "a file with no bytes"
  :small    => "far under its neighbors"
  :stale    => "older than its sources"
  :rejected => "turned down by you"
  :carried  => "built from a bad frame"
  :kept     => "passed by you"
  :good     => "nothing wrong"
}

pub view DamageStage() {
  var hides_clean = false

  <header class="stage-head">
    <Headline/>
    <div class="row settings">
      <label class="inline">
        <input type="checkbox" role="switch" checked={edit @hides_clean}/>
        "Hide complete shots"
      </label>
      <label class="inline">
        "Too small is under"
        <span class="input">
          <input
            inputmode="numeric"
            aria-label="Too small is under"
            value={project.small_percent}
            on.change={project.set_small_percent(value)}
          />
          "%"
        </span>
      </label>
    </div>
  </header>
  <Legend/>
  <div class="workbench" on.keydown={press(event)}>
    <FrameMap hides_clean={@hides_clean}/>
    <Inspector/>
  </div>
}

// The arrow keys step through the frames, and Escape lets go of the selected one.
fn press(event: KeyEvent) {
  id = navigation.selected else return
  if event.in_text_field or event.alt or event.meta { return }
  match event.key {
    "ArrowLeft" => navigation.step(id, -1)
    "ArrowRight" => navigation.step(id, 1)
    "Escape" => navigation.deselect()
    else => return
  }

  event.prevent_default()
}

view Headline() {
  due = project.plan.job_of.size
  checked = project.survey.verdicts.sum(row => row.size).with_noun("frame", "frames")
  shots = project.shot_list.shots.size.with_noun("shot", "shots")

  <hgroup>
    if due == 0 {
      <h2>"Nothing to rerender"</h2>
      <p>"Checked {checked} in {shots}."</p>
    } else {
      <h2>"{due.with_noun("frame", "frames")} to rerender"</h2>
      <p>
        "Checked {checked} in {shots}. That's {duration_text(finish_time(project.slots))} on "
        "{project.machines.with_noun("machine", "machines")}."
      </p>
    }
  </hgroup>
}

view Legend() {
  <ul class="legend" aria-label="What was found">
    for verdict in Verdict.all {
      count = project.survey.count(verdict)
      if verdict == :good or (verdict is :kept | :rejected and count == 0) { continue }
      <li class="is-{verdict.name}" class.none={count == 0}>
        <b>"{count.with_commas()} {verdict.label.lower_ascii()}"</b>
        <small>{meaning(verdict)}</small>
      </li>
    }
  </ul>
}
