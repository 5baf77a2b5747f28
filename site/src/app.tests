import random
import test_tabs { css, open_tab }
import ./page_steps { open_show, open_stage }
import ./pipeline/films { draw_film }
import ./pipeline/fixtures { files }
import ./pipeline/model { Settings, due_in }
import ./pipeline/whole_films { expect_sheets }

with test_tabs

test "a reel of 48,000 files is checked" {
  set_time_limit(3m)
  shots = List.filled_by(100, at => "sh{(at + 1).zero_pad(3)}")
  (whole, holed) = ("9".repeat(120), "{"9".repeat(50)}...{"9".repeat(67)}")
  listing = shots.map(shot => {
    ["bg", "char", "comp", "grade"]
      .map(
        layer => files(
          "./{shot}/{layer}/v001/{shot}_{layer}_v001",
          if layer == "char" { holed } else { whole },
        )
      )
      .join("")
  })

  tab = open_show(shots.map(shot => "{shot} 1-120").join("\n"), [])
  tab.add_file("reel.txt", "text/plain", listing.join("").bytes)
  tab.drop_files("File listing", ["reel.txt"])
  open_stage(tab, "Damage")
  expect tab.texts(css("[role=tab] small"))
    == ["47,700 images", "400 sequences", "4 layers", "900 to rerender", "60 jobs"]
}

// Six machines have time for 72 frames in an hour, and each shot lacks one. With a frame to a job,
// there's only one place where the line of shots stops fitting.
test "hundreds of shots are planned for a night that's too short" {
  set_time_limit(3m)
  shots = List.filled_by(400, at => "sh{100 + at}")
  tab = open_show("", [])
  lines = List.filled_by(400, at => "{shots[at]} 1-48 priority {4 - at / 100}")
  tab.paste("Shot list", lines.join("\n"))
  tab.paste("File listing", shots.map(shot => files("{shot}_bg", "9".repeat(47))).join(""))
  open_stage(tab, "Jobs")
  tab.type("Minutes in a job", "5")
  tab.press("enter")
  tab.type("Start", "2027-01-09T22:00")
  tab.type("Deliver by", "2027-01-09T23:00")
  expect tab.texts(css(".on-time")) == ["72 of 400 shots on time"]
  expect tab.texts(css("[aria-label=Shots] td"))[..5] == ["sh400", "1", "1", "22:05", "On time"]
}

// project.stet chains the stages, and no claim covers that.
test "a film that's pasted into the page gives the sheets that the model expects" {
  set_time_limit(2m)
  var rng = random.new(each(0..8))
  var film = draw_film(edit rng)
  while film.scenes.size < 2 or due_in(film, Settings {}).is_empty() { film = draw_film(edit rng) }

  tab = open_show(film.shot_list(), [])
  tab.paste("File listing", film.listing())
  open_stage(tab, "Jobs")
  tab.click("Download CSV")
  tab.click("Copy the job sheet")
  [file] = tab.downloads() else panic("expected one download")
  expect_sheets(file.body.utf8_lossy(), tab.copied() else "", due_in(film, Settings {}))
}

test "every stage fits a phone" {
  set_time_limit(2m)
  tab = open_tab("/")
  tab.resize(360, 740)
  for stage in ["Paste", "Sequences", "Layers", "Damage", "Jobs"] {
    open_stage(tab, stage)
    expect not tab.overflows_horizontally(css("html"))
  }

  tab.type("Start", "2027-01-09T23:00")
  for deliver_by in [
    "2027-01-09T22:00", "2027-01-10T00:05", "2027-01-10T00:10", "2027-11-30T00:00",
  ] {
    tab.type("Deliver by", deliver_by)
    expect not tab.overflows_horizontally(css("html"))
  }
}

test "random use doesn't break the page" {
  set_time_limit(3m)
  tab = open_show("a 1-6\nb 1-6 on twos", [
    files("a_bg", "9.29o9"), files("a_comp", "999909"), files("b_bg", "9.9"),
  ])
  for stage in ["Damage", "Jobs", "Layers"] {
    open_stage(tab, stage)
    tab.run_random_steps(30)
    tab.reload()
  }
}
