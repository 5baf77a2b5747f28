// Words the warnings, which say why the jobs may be incomplete or have more in them than they
// should.
import ./cadence { evidence }
import ./layers { Recipe }
import ./listing { Listing }
import ./notes { is_guessed_twos, unchecked_copies }
import ./sequences { Sequence }
import ./shots { BadPriority, LineProblem, Shot, ShotList }
import ./tracks { Show, Track }

// They're in the order that they're shown. `mixed` and `unread` are what mixed.stet and unread.stet
// find, which is slow, and so isn't done again each time that a layer's settings change.
pub fn warnings(
  listing: Listing,
  shot_list: ShotList,
  sequences: [Sequence],
  recipe: Recipe,
  show: Show,
  mixed: [Text],
  unread: [Text],
) -> List<Text> {
  mixed_versions(mixed)
    + second_copies(sequences, show)
    + unreadable_lines(listing)
    + bad_lines(shot_list.problems)
    + missing_facts(listing)
    + unread_changes(shot_list.unread_changes)
    + bad_priorities(shot_list.bad_priorities)
    + guessed_twos(shot_list.shots, show)
    + skipped_frames(shot_list.shots, show)
    + unused_simulations(recipe)
    + unread_files(unread)
}

fn mixed_versions(layers: [Text]) -> List<Text> {
  if layers.is_empty() { return [] }
  [
    "In {layers.join(", ")}, versions may be mixed: a frame's file name is listed more than once, with no folder and no version. Paste a listing with folders, as from ls -lR or find.",
  ]
}

fn second_copies(sequences: [Sequence], show: Show) -> List<Text> {
  paths = unchecked_copies(sequences, show)
  if paths.is_empty() { return [] }
  [
    "Taken for a second copy, so not checked: {some_of(paths)}. If that's the one to deliver, or another layer, paste a listing without the one that Sequences shows as checked.",
  ]
}

fn unreadable_lines(listing: Listing) -> List<Text> {
  line = listing.unreadable_lines.first() else return []
  count = listing.unreadable_lines.size.with_noun("line", "lines")
  [
    "{count} of the listing couldn't be read, starting at line {line}. Those files count as missing, and a newer version could be missed.",
  ]
}

fn bad_lines(problems: [LineProblem]) -> List<Text> {
  named =
    problems.first_items(3).map(it => "Line {it.line} of the shot list is left out: {it.message}")
  if problems.size == named.size { return named }
  named + ["The shot list has {problems.size} bad lines in all."]
}

fn missing_facts(listing: Listing) -> List<Text> {
  var found = List<Text>()
  unsized = listing.images.count(image => image.facts.size is none)
  if unsized > 0 {
    found.push("{no_fact(unsized, "size")}, so a truncated frame could be missed.")
  }

  undated = listing.images.count(image => image.facts.written is none)
  if undated > 0 {
    found.push("{no_fact(undated, "date")}, so a stale frame could be missed.")
  }

  found
}

fn no_fact(count: Int, fact: Str) -> Text {
  "The listing has no {fact} for {count.with_noun("file", "files")}"
}

fn unread_changes(shots: [Text]) -> List<Text> {
  if shots.is_empty() { return [] }
  [
    "A change couldn't be read, so stale frames could be missed: {some_of(shots)}. Write it as in “changed 2027-01-07 18:30”, ahead of any layers.",
  ]
}

fn bad_priorities(priorities: [BadPriority]) -> List<Text> {
  found = priorities.map(it => "“{it.written}” for {it.shot}")
  if found.is_empty() { return [] }
  ["Not a whole number from 1 to 99, so taken as no priority: {some_of(found)}."]
}

fn guessed_twos(shots: [Shot], show: Show) -> List<Text> {
  guessed = shots.filter(shot => is_guessed_twos(shot, show.tracks))
  if guessed.is_empty() { return [] }
  [
    "Taken to be on twos, since the shot list doesn't say: {some_of(guessed.map(shot => shot.name))}.",
  ]
}

fn skipped_frames(shots: [Shot], show: Show) -> List<Text> {
  tracks = off_step_tracks(shots, show)
  layer = tracks.first()?.layer else return []
  [
    "Frames between the steps are on disk, but aren't checked: {some_of(tracks.map(it => "{it.shot} {it.layer}"))}. To check them, write “layers: {layer}:ones” or the like in the shot list.",
  ]
}

// The tracks that have files on frames which their step skips, as a comp on ones does in a shot on
// twos. One such file may be a stray, and the last frame is often rendered anyway.
fn off_step_tracks(shots: [Shot], show: Show) -> List<Track> {
  by_name = Map.of(shots, shot => (shot.name, shot))
  show.tracks.filter(track => {
    shot = by_name[track.shot]
    shot.request_for(track.layer).step is none
      and evidence(shot, track.chosen.files.keys()).count(frame => not track.range.has(frame)) >= 2
  })
}

fn unused_simulations(recipe: Recipe) -> List<Text> {
  names = recipe.unused_simulations()
  if names.is_empty() { return [] }
  [
    "No layer is built from {some_of(names)}, so damage there goes no further. Say what's built from it under Layers.",
  ]
}

fn unread_files(paths: [Text]) -> List<Text> {
  if paths.is_empty() { return [] }
  [
    "Numbered, but not read as frames, so not checked: {some_of(paths)}. The format is unknown, or the frame number isn't where it's looked for.",
  ]
}

// A shot-list line for each shot that has files and isn't listed, from its first file to its last.
pub fn unlisted_shots(sequences: [Sequence]) -> List<Text> {
  unlisted = sequences.filter(found => not found.identity.is_listed and found.files.size > 0)
  var lines = List<Text>()
  for shot, group in unlisted.group_by(found => found.identity.shot) {
    frames = group.flat_map(found => found.frames()).sorted()
    lines.push("{shot} {frames[0]}-{frames[frames.size - 1]}")
  }

  lines.sorted()
}

// This is shown apart from the others, since it has a button that adds the `lines` to the list.
pub fn unlisted_warning(lines: [Text]) -> Text {
  shots = lines.map(line => Text(line.cut(' ').0))
  "On disk but not in the shot list, so not checked: {some_of(shots)}."
}

pub const unsaved_warning =
  "This browser has no room to save your latest changes, so a reload will lose them."

fn some_of(names: [Text]) -> Text {
  listed = names.first_items(5).join(", ")
  if names.size > 5 { "{listed} and {names.size - 5} more" } else { listed }
}
