// Helpers that build small shows for the tests.
import time { Date }
import ./layers { Recipe }
import ./listing { Listing, read_listing }
import ./naming { ShotNames }
import ./sequences { Sequence, find_sequences }
import ./shots { read_shots }
import ./tracks { Show }

// Lists one layer's files, given a character for each frame from 1. A dot is a gap, a digit is a
// size in thousands of bytes, and an "o" is a full frame that was written a day before the rest.
pub fn files(name: Str, frames: Str, clock: Str = "12:00") -> Text {
  var lines = ""
  for at, mark in frames.bytes {
    if mark == '.' { continue }
    facts = if mark == 'o' { "9000 2027-01-06" } else { "{Char(mark)}000 2027-01-07" }
    lines.add("{name}.{(at + 1).zero_pad(4)}.exr {facts} {clock}\n")
  }

  lines
}

pub fn listing_of(listing: [Text]) -> Listing {
  read_listing(listing.join(""), Date { year: 2027, month: 1, day: 8 })
}

pub fn sequences_of(shot_list: Str, listing: [Text]) -> List<Sequence> {
  find_sequences(listing_of(listing), ShotNames(read_shots(shot_list).shots.map(shot => shot.name)))
}

pub fn show_of(shot_list: Str, listing: [Text]) -> Show {
  shots = read_shots(shot_list).shots
  sequences = sequences_of(shot_list, listing)
  Show(shots, sequences, Recipe(shots, sequences, Map()))
}
