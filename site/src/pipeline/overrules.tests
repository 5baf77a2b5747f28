import ./fixtures { show_of }
import ./survey { Survey, Verdict }

// Rejects a shot's one frame in the first listing, and judges it in the second.
fn verdict_after(before: Text, after: Text) -> Verdict {
  id = FrameId { track: 0, index: 0 }
  rulings = overruled(Rulings {}, show_of("a 1-1", [before]), [id], :reject)
  Survey(show_of("a 1-1", [after]), rulings, 50).verdict(id)
}

test "a rejection outlasts a change from ls to find" {
  expect verdict_after(
    "-rw-r--r-- 1 ana render 2.0M Jan  7 22:04 a_bg.1.exr",
    "./a_bg.1.exr 2051777 2027-01-07 22:04",
  ) == :rejected
}
