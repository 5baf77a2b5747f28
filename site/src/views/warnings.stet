// Shows the warnings on every stage. They're worded in pipeline/warnings.stet.
import icons { Icon }
import ../pipeline/warnings { unlisted_shots, unlisted_warning, unsaved_warning, warnings }
import ../project

pub view Warnings() {
  live messages = warnings(
    project.listing, project.shot_list, project.sequences, project.recipe, project.show,
    project.mixed, project.unread,
  )
  live unlisted = unlisted_shots(project.sequences)

  if @messages.is_empty() and @unlisted.is_empty() and not project.is_unsaved { return }
  <ul class="warnings" aria-label="Warnings">
    for message in @messages { <Warning>{message}</Warning> }
    if not @unlisted.is_empty() {
      <Warning>
        "{unlisted_warning(@unlisted)} "
        <button class="link" on.click={project.add_shots(@unlisted)}>"Add to the shot list"</button>
      </Warning>
    }
    if project.is_unsaved { <Warning>{unsaved_warning}</Warning> }
  </ul>
}

view Warning(children: view()) {
  <li><Icon name={icons.triangle_alert}/><span>children()</span></li>
}
