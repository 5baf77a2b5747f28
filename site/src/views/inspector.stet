// The panel beside the strips. It explains the selected frame, or else lists where damage starts.
import icons { Icon }
import ../navigation
import ../pipeline/amounts { size_text, stamp_text }
import ../pipeline/reasons { downstream_count, frame_name, origins, reason }
import ../pipeline/runs { Run }
import ../pipeline/tracks { FrameId }
import ../project
import ./decisions { Decisions }
import ./size_chart { SizeChart }

const max_origins = 12

pub view Inspector() {
  <aside aria-label="Inspector" tabindex="-1" class.open={navigation.selected is not none}>
    if navigation.selected is some(id) { <FrameDetails id={id}/> } else { <Origins/> }
  </aside>
}

view Origins() {
  live runs = origins(project.survey)

  <h3>
    if @runs.is_empty() { "All clear" } else { "Where the damage starts" }
  </h3>
  <p class="muted">"Click any frame to see how it was judged, and to keep or reject it."</p>
  <ul class="origins">
    for run in @runs.first_items(max_origins) key (run.track, run.start) { <Origin run={run}/> }
  </ul>
  if @runs.size > max_origins {
    <p class="muted">"And {@runs.size - max_origins} shorter runs."</p>
  }
}

view Origin(run: Run) {
  track = project.show.tracks[run.track]
  spoiled = downstream_count(project.show, run)

  <li>
    <button
      class="plain is-{run.verdict.name}"
      on.click={navigation.jump_to(FrameId { track: run.track, index: run.start })}
    >
      <span>"{track.shot} {track.layer} " <code>{run.range(project.survey).text()}</code></span>
      <small>
        "{run.count} {run.verdict.label.lower_ascii()}"
        if spoiled > 0 { ", spoiling {spoiled} more" }
      </small>
    </button>
  </li>
}

view FrameDetails(id: FrameId) {
  verdict = project.survey.verdict(id)

  <header>
    <h3>{project.show.tracks[id.track].name()}</h3>
    <button class="ghost icon small" aria-label="Close" on.click={navigation.deselect()}>
      <Icon name={icons.x}/>
    </button>
  </header>
  <div class="stepper">
    <b class="frame">"{project.show.frame_number(id)}"</b>
    <span class="verdict is-{verdict.name}">{verdict.label}</span>
    <button
      class="icon small"
      aria-label="Previous frame"
      disabled={id.index == 0}
      on.click={navigation.step(id, -1)}
    >
      <Icon name={icons.chevron_left}/>
    </button>
    <button
      class="icon small"
      aria-label="Next frame"
      disabled={id.index + 1 == project.show.tracks[id.track].range.count()}
      on.click={navigation.step(id, 1)}
    >
      <Icon name={icons.chevron_right}/>
    </button>
  </div>
  <p class="reason" role="status">
    {reason(project.survey, id, project.sequences, project.small_percent)}
  </p>
  <SizeChart id={id}/>
  <Facts id={id}/>
  <Decisions id={id}/>
}

view Facts(id: FrameId) {
  file = project.show.tracks[id.track].file_at(id.index)
  sources = project.show.sources(id)

  <dl class="facts">
    if file?.size is some(size) { <dt>"Size"</dt><dd>{size_text(size)}</dd> }
    if file?.written is some(moment) { <dt>"Written"</dt><dd>{stamp_text(moment)}</dd> }
    if not sources.is_empty() {
      <dt>"Built from"</dt>
      <dd class="sources">
        for source in sources key source.track {
          <button
            class="link is-{project.survey.verdict(source).name}"
            on.click={navigation.select(source)}
          >
            {frame_name(project.show, source)}
          </button>
        }
      </dd>
    }
    if project.plan.job_of.get(id) is some(job) { <dt>"Redone in"</dt><dd>"Job {job + 1}"</dd> }
  </dl>
}
