import random
import ./films { draw_film }
import ./fixtures { listing_of, rows, sequences_of, twelve }
import ./shots { read_shots }

fn unread_in(listing: Text, shot_list: Str = "sh010 1001-1012") -> List<Text> {
  names = ShotNames(read_shots(shot_list).shots.map(shot => shot.name))
  unread_runs(listing_of([listing]), sequences_of(shot_list, [listing]), names)
}

test "an unread run is four files in one folder, of a listed shot, that differ in one long number" {
  four = twelve()[..4].list()
  for path in [
    "sh010/char.####.iff",
    "sh010_char####.sgi",
    "sh010/char.iff.####",
    "sh010/2027_sim.####.bgeo.sc",
    "my renders/sh010/####.iff",
    "sh010/sh010_####_light2.exr",
  ] {
    expect unread_in(rows(path, frames: four)) == [path]
    expect unread_in(rows(path, frames: four[1..]).repeat(2)).is_empty()
  }

  expect unread_in(rows("sh010/char.####.iff", frames: [9998, 9999, 10_000, 10_001]))
    == ["sh010/char.####.iff"]
  expect unread_in(rows("sh010/char.####.iff", frames: [101, 102, 103, 104])).is_empty()
  for path in ["sh020/char.####.iff", "sh010/####/char.iff", "sh010/char_####.####.iff"] {
    expect unread_in(rows(path)).is_empty()
  }
}

test "hidden files, logs, folders and frames that were read aren't an unread run" {
  for path in [
    "sh010/._a.####.exr", "sh010/.a.####.iff", "sh010/a.####.LOG", "sh010/a.####.txt",
    "sh010/a.####.exr.tmp", "sh010/run_####", "sh010/run.####/",
  ] {
    expect unread_in(rows(path)).is_empty()
  }

  expect unread_in(rows("sh010/a.####.exr") + "sh010/poster.png").is_empty()
  expect unread_in(rows("sh010/run.####") + rows("sh010/run.####/a.log")).is_empty()
  for line in ["drwxr-xr-x 2 ana render 4096 Jan  7 12:00", "01/07/2027  10:04 PM  <DIR>"] {
    expect unread_in(twelve().map(frame => "{line} sh010_run.{frame}\n").join("")).is_empty()
  }
}

test "a file for each shot isn't a run of frames" {
  listing = rows("edit/####.mov", frames: [1010, 1020, 1030, 1040])
  expect unread_in(listing, shot_list: "1010 1-2\n1020 1-2\n1030 1-2\n1040 1-2").is_empty()
}

test "unread runs are found among the names that a plain ls or a tree shows" {
  for line in ["a.N.iff  b.N.exr", "a.N.iff  b.N.log  c", "├── a.N.iff", "├── [ 980K]  a.N.iff"] {
    lines = twelve().map(frame => line.replace("N", "{frame}"))
    expect unread_in("sh010:\n{lines.join("\n")}") == ["sh010/a.####.iff"]
  }
}

test "whatever tool lists a film, its renders are warned of just if their format is unknown" (
  seed: u32,
) {
  var rng = random.new(seed)
  film = draw_film(edit rng)
  expect unread_in(film.listing(), shot_list: film.shot_list()).is_empty()

  // A render counts by its frames that are written with four digits or more.
  expected = sequences_of(film.shot_list(), [film.listing()])
    .filter(it => it.files.count((frame, _) => it.pattern.padding >= 4 or frame >= 1000) >= 4)
    .map(it => it.pattern.folder)
  found = unread_in(film.listing().replace(".exr", ".iff"), shot_list: film.shot_list())
  expect found.map(path => Text(folder_and_name(path).0)).sorted() == expected.sorted()
}
