import ./fixtures { files, show_of }
import ./rulings { Ruling }

// Draws each track with the first letter of each verdict, a dot for good and a "t" for too small.
fn drawn(show: Show, rulings: Rulings = Rulings {}) -> List<Text> {
  Survey(show, rulings, 50).verdicts.map(
    row => row
      .map(verdict => match verdict {
        :good => "."
        :small => "t"
        else => verdict.name.first_bytes(1)
      })
      .join("")
  )
}

fn ruled(show: Show, id: FrameId, decision: Decision) -> Rulings {
  track = show.tracks[id.track]
  file = track.file_at(id.index) else panic("no file")
  var rulings = Rulings {}
  rulings.set(track.name(), show.frame_number(id), Ruling { file, decision })
  rulings
}

test "damage is carried through every later layer, and never back" {
  listing = [
    files("a_bg", "9.90929999"), files("a_comp", "9.99999o99"), files("a_grade", "999999999."),
  ]
  expect drawn(show_of("a 1-10", listing)) == [".m.e.t....", ".m.c.c.s..", ".c.c.c.c.m"]
}

test "a shot on twos has no false gaps, and its true ones are found" {
  expect drawn(show_of("a 1-10 on twos", [files("a_bg", "9.9.9.9.9.")])) == ["....."]
  expect drawn(show_of("a 1-10 on twos", [files("a_bg", "9.9..99.9.")])) == ["..m.."]
}

test "a bad picture on twos spoils both of the frames that it's held for" {
  listing = [files("a_char", "9...9."), files("a_comp", "999999")]
  expect drawn(show_of("a 1-6 layers: char:twos", listing)) == [".m.", "..cc.."]
}

test "an older version doesn't fill the holes in a newer one" {
  expect drawn(show_of("a 1-4", [files("a_bg_v2", "9..9"), files("a_bg_v1", "9999")])) == [".mm."]
}

test "a frame is stale if it's older than its shot's change, but not if it's as old" {
  expect drawn(show_of("a 1-3 changed 2027-01-07 12:00", [files("a_bg", "9o9")])) == [".s."]
}

test "a rejection lasts until the frame is rendered again" {
  before = show_of("a 1-3", [files("a_bg", "999"), files("a_comp", "999")])
  rulings = ruled(before, FrameId { track: 0, index: 1 }, :reject)
  expect drawn(before, rulings: rulings) == [".r.", ".c."]

  after = show_of("a 1-3", [
    files("a_bg", "999"),
    files("a_bg", ".9.", clock: "13:00"),
    files("a_comp", "999"),
  ])
  expect drawn(after, rulings: rulings) == ["...", ".s."]
}

test "keeping a frame doesn't hide damage that comes later" {
  comp = files("a_comp", "929")
  before = show_of("a 1-3", [files("a_bg", "999"), comp])
  id = FrameId { track: 1, index: 1 }
  rulings = ruled(before, id, :keep(sources_written(before, id)))
  expect drawn(before, rulings: rulings) == ["...", ".k."]
  expect drawn(show_of("a 1-3", [files("a_bg", "9.9"), comp]), rulings: rulings) == [".m.", ".c."]
  expect drawn(show_of("a 1-3", [files("a_bg", "999", clock: "13:00"), comp]), rulings: rulings)
    == ["...", "sts"]
}

test "any kind of damage has a layer redone to the end from there, and what's built from it too" {
  (sim, expected) =
    each(("99.99", "..mcc"), ("99099", "..ecc"), ("99299", "..tcc"), ("99o99", "..scc"))
  listing = [files("a_sim", sim), files("a_fx", "99999")]
  show = show_of("a 1-5 changed 2027-01-07 12:00", listing, redone: ["sim"])
  expect drawn(show) == [expected, "..ccc"]
}

test "a later frame of a redone layer is carried, unless it's missing, empty or rejected" {
  show = show_of("a 1-9 changed 2027-01-07 12:00", [files("a_sim", "9.92o0.99")], redone: ["sim"])
  expect drawn(show, rulings: ruled(show, FrameId { track: 0, index: 7 }, :reject)) == [".mcccemrc"]
}

test "a layer is redone to the end on its own step, and no further than its shot" {
  listing = [
    files("a_sim", "9...9."), files("a_fx", "999999"), files("b_sim", "99"), files("b_fx", "99"),
  ]
  expect drawn(show_of("a 1-6 layers: sim:twos\nb 1-2", listing, redone: ["sim"]))
    == [".mc", "..cccc", "..", ".."]
}
