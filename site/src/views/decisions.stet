// The buttons that keep or reject frames.
import ../pipeline/overrules { Overrule }
import ../pipeline/runs { Run, run_around }
import ../pipeline/tracks { FrameId }
import ../project

pub view Decisions(id: FrameId) {
  run = run_around(project.survey, id)

  match run.verdict {
    :small | :stale => <RunButtons id={id} run={run} verb="Keep" overrule={:keep}/>
    :kept => <RunButtons id={id} run={run} verb="Don't keep" overrule={:undo}/>
    :rejected => <RunButtons id={id} run={run} verb="Restore" overrule={:undo}/>
    :good | :carried => <RejectForm id={id} key={(id.track, id.index)}/>
    :missing | :empty => {}
  }
}

view RunButtons(id: FrameId, run: Run, verb: Str, overrule: Overrule) {
  <div class="row">
    <button on.click={project.overrule(run.frames(), overrule)}>
      "{verb} {run.range(project.survey).text()}"
    </button>
    if run.count > 1 {
      <button class="ghost" on.click={project.overrule([id], overrule)}>
        "Only {project.show.frame_number(id)}"
      </button>
    }
  </div>
}

view RejectForm(id: FrameId) {
  var last: Int? = project.show.frame_number(id)

  first = project.show.frame_number(id)
  range = project.show.tracks[id.track].range

  <form class="row" on.submit={reject_through(id, @last else return)}>
    <label class="inline">
      "From {first} through"
      <input
        type="number"
        aria-label="Last frame to reject"
        required
        min={first}
        max={range.last}
        value={edit @last}
      />
    </label>
    <button>"Reject"</button>
  </form>
}

fn reject_through(first: FrameId, last: Int) {
  range = project.show.tracks[first.track].range
  end = range.index_showing(last.clamp(project.show.frame_number(first), range.last))
  project.overrule(
    List.filled_by(end + 1 - first.index, offset => FrameId {
      ..first,
      index: first.index + offset,
    }),
    :reject,
  )
}
