// Draws every shot as a stack of film strips, one for each layer.
import icons { Icon }
import ../navigation
import ../pipeline/amounts { stamp_text }
import ../pipeline/notes { absent_layers, shot_notes }
import ../pipeline/runs { Run, frames_to_render, runs_in }
import ../pipeline/shots { Shot }
import ../pipeline/tracks { FrameId }
import ../project
import ./size_chart { index_at }

// Past this many pictures in a strip, the lines between them would be a blur.
const max_ticks = 240

pub view FrameMap(hides_clean: Bool) {
  live by_shot = List
    .filled_by(project.show.tracks.size, at => Size(at))
    .group_by(at => project.show.tracks[at].shot)

  <div class="shots" id="shots">
    for shot in project.shot_list.shots
        if not hides_clean or damage_in(@by_shot.get(shot.name) else []) > 0
        key shot.name row_height 170 {
      <ShotCard shot={shot} tracks={@by_shot.get(shot.name) else []}/>
    }
    if hides_clean and project.plan.jobs.is_empty() {
      <p class="empty">"Every shot is complete."</p>
    }
  </div>
}

fn damage_in(tracks: [Size]) -> Int {
  tracks.sum(at => project.survey.verdicts[at].count(verdict => verdict.needs_render))
}

view ShotCard(shot: Shot, tracks: [Size]) {
  live damage = damage_in(tracks)

  <article class="shot" aria-label={shot.name}>
    <header>
      <h3>{shot.name}</h3>
      <p class="description">{shot.description}</p>
      <p class="span">
        "{shot.first}-{shot.last}"
        if shot.changed is some(moment) { " · changed {stamp_text(moment)}" }
      </p>
      if @damage == 0 {
        <span class="badge success"><Icon name={icons.check}/>"Complete"</span>
      } else {
        <span class="badge">"{@damage.with_commas()} to render"</span>
      }
    </header>
    for at in tracks { <Strip shot={shot} at={at}/> }
    for note in notes_on(shot, tracks) { <p class="note"><Icon name={icons.info}/>{note}</p> }
  </article>
}

fn notes_on(shot: Shot, positions: [Size]) -> List<Text> {
  tracks = positions.map(at => project.show.tracks[at])
  sequences = project.sequences.filter(found => found.identity.shot == shot.name)
  shot_notes(shot, tracks, sequences)
    + absent_layers(tracks, project.recipe, project.shot_list.shots.size)
}

view Strip(shot: Shot, at: Size) {
  track = project.show.tracks.get(at) else return
  due = frames_to_render(project.survey, at)
  edition = track.chosen.edition.text()

  <div class="track">
    <div class="layer">
      <b>{track.layer}</b>
      if not edition.is_empty() { <small>{edition}</small> }
      if track.range.step > 1 { <small class="step">"on {track.range.step}s"</small> }
    </div>
    <div class="strip" class.ticks={track.range.count() <= max_ticks}>
      for run in runs_in(project.survey, at) { <RunButton shot={shot} run={run}/> }
      <Playhead shot={shot} at={at}/>
    </div>
    <code class="due" title={due}>{due}</code>
  </div>
}

view RunButton(shot: Shot, run: Run) {
  range = run.range(project.survey)
  name = "{shot.name} {project.show.tracks[run.track].layer} {range.text()}: {run.verdict.label}"

  <button
    class="run plain is-{run.verdict.name}"
    aria-label={name}
    data-tip="{range.text()} · {run.verdict.label}"
    style.left="{share_of(shot, range.first - shot.first)}%"
    style.width="{share_of(shot, run.count * range.step)}%"
    style.background-size="{100.0 / F64(run.count)}% 100%"
    on.click={navigation.select(FrameId {
      track: run.track,
      index: run.start + index_at(event, run.count),
    })}
  ></button>
}

// Marks the selected frame, and more faintly what the shot's other layers have on screen just then.
view Playhead(shot: Shot, at: Size) {
  id = navigation.selected else return

  if project.show.tracks[id.track].shot != shot.name { return }

  range = project.show.tracks[at].range
  frame = range.frame_at(range.index_showing(project.show.frame_number(id)))

  <span
    class="playhead"
    class.selected={id.track == at}
    style.left="{share_of(shot, frame - shot.first)}%"
    style.width="{share_of(shot, range.step)}%"
  ></span>
}

// What percentage of a shot's length this many frames are.
fn share_of(shot: Shot, frames: Int) -> F64 {
  100.0 * F64(frames) / F64(shot.last - shot.first + 1)
}
