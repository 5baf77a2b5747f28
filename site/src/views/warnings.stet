// Whatever makes the results less than the whole truth, which shows above every stage.
import icons { Icon }
import ../pipeline/notes { unlisted_shots, warnings }
import ../project

pub view Warnings() {
  live messages = warnings(project.listing, project.shot_list)
  live unlisted = unlisted_shots(project.sequences)

  if @messages.is_empty() and @unlisted.is_empty() and not project.is_unsaved { return }
  <ul class="warnings" aria-label="Warnings">
    for message in @messages { <Warning>{message}</Warning> }
    if not @unlisted.is_empty() {
      <Warning>
        "On disk but not in the shot list, so not checked: {names_in(@unlisted)}. "
        <button class="link" on.click={project.add_shots(@unlisted)}>"Add to the shot list"</button>
      </Warning>
    }
    if project.is_unsaved {
      <Warning>
        "This browser has no room to save your latest changes, so a reload will lose them."
      </Warning>
    }
  </ul>
}

view Warning(children: view()) {
  <li><Icon name={icons.triangle_alert}/><span>children()</span></li>
}

fn names_in(shot_lines: [Text]) -> Text {
  names = shot_lines.first_items(5).map(line => line.cut(' ').0).join(", ")
  if shot_lines.size > 5 { "{names} and {shot_lines.size - 5} more" } else { names }
}
