// Whatever makes the results less than the whole truth, which shows above every stage.
import icons { Icon }
import ../pipeline/notes {
  is_guessed_twos, off_step_tracks, unchecked_copies, unlisted_shots, warnings,
}
import ../project

pub view Warnings() {
  live messages = mixed_versions()
    + second_copies()
    + warnings(project.listing, project.shot_list)
    + unread_changes()
    + bad_priorities()
    + guesses()
    + skipped_frames()
    + unused_simulations()
    + unread_files()
  live unlisted = unlisted_shots(project.sequences)

  if @messages.is_empty() and @unlisted.is_empty() and not project.is_unsaved { return }
  <ul class="warnings" aria-label="Warnings">
    for message in @messages { <Warning>{message}</Warning> }
    if not @unlisted.is_empty() {
      <Warning>
        "On disk but not in the shot list, so not checked: {some_of(@unlisted.map(line => Text(line.cut(' ').0)))}. "
        <button class="link" on.click={project.add_shots(@unlisted)}>"Add to the shot list"</button>
      </Warning>
    }
    if project.is_unsaved {
      <Warning>
        "This browser has no room to save your latest changes, so a reload will lose them."
      </Warning>
    }
  </ul>
}

view Warning(children: view()) {
  <li><Icon name={icons.triangle_alert}/><span>children()</span></li>
}

fn mixed_versions() -> List<Text> {
  if project.mixed.is_empty() { return [] }
  [
    "In {project.mixed.join(", ")}, versions may be mixed: a frame's file name is listed more than once, with no folder and no version. Paste a listing with folders, as from ls -lR or find.",
  ]
}

fn second_copies() -> List<Text> {
  paths = unchecked_copies(project.sequences, project.show)
  if paths.is_empty() { return [] }
  [
    "Taken for a second copy, so not checked: {some_of(paths)}. If that's the one to deliver, or another layer, paste a listing without the one that Sequences shows as checked.",
  ]
}

fn unread_changes() -> List<Text> {
  shots = project.shot_list.unread_changes
  if shots.is_empty() { return [] }
  [
    "A change couldn't be read, so stale frames could be missed: {some_of(shots)}. Write it as in “changed 2027-01-07 18:30”, ahead of any layers.",
  ]
}

fn bad_priorities() -> List<Text> {
  found = project.shot_list.bad_priorities.map(it => "“{it.written}” for {it.shot}")
  if found.is_empty() { return [] }
  ["Not a whole number from 1 to 99, so taken as no priority: {some_of(found)}."]
}

fn guesses() -> List<Text> {
  guessed = project.shot_list.shots.filter(shot => is_guessed_twos(shot, project.show.tracks))
  if guessed.is_empty() { return [] }
  [
    "Taken to be on twos, since the shot list doesn't say: {some_of(guessed.map(shot => shot.name))}.",
  ]
}

fn skipped_frames() -> List<Text> {
  tracks = off_step_tracks(project.shot_list.shots, project.show)
  layer = tracks.first()?.layer else return []
  [
    "Frames between the steps are on disk, but aren't checked: {some_of(tracks.map(it => "{it.shot} {it.layer}"))}. To check them, write “layers: {layer}:ones” or the like in the shot list.",
  ]
}

fn unused_simulations() -> List<Text> {
  names = project.recipe.unused_simulations()
  if names.is_empty() { return [] }
  [
    "No layer is built from {some_of(names)}, so damage there goes no further. Say what's built from it under Layers.",
  ]
}

fn unread_files() -> List<Text> {
  if project.unread.is_empty() { return [] }
  [
    "Numbered, but not read as frames, so not checked: {some_of(project.unread)}. The format is unknown, or the frame number isn't where it's looked for.",
  ]
}

fn some_of(names: [Text]) -> Text {
  listed = names.first_items(5).join(", ")
  if names.size > 5 { "{listed} and {names.size - 5} more" } else { listed }
}
