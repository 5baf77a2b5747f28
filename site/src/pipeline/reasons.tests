import ./fixtures { files, show_of }
import ./rulings { Rulings }

test "a small frame is compared with a size that its layer really has" {
  id = FrameId { track: 0, index: 1 }
  expect why_small(show_of("a 1-3", [files("a_bg", "919")]), id, 50)
    == "It's 1,000 bytes, where its neighbors are about 9 KB."
  expect why_small(show_of("a 1-6", ["a_bg.0001.exr 2M\n", files("a_bg", ".11111")]), id, 50)
    == "It's 1,000 bytes, where its layer's largest is 2.0 MB."
}

fn smoke(sim: Str, redone: [Text]) -> Survey {
  listing = [
    files("a_sim", sim),
    files("a_fx", "999999"),
    files("b_sim", "99"),
    files("b_fx", "99"),
  ]
  Survey(show_of("a 1-6\nb 1-2", listing, redone: redone), Rulings {}, 50)
}

test "a redone frame names its layer's first due frame, and any source that's due as well" {
  survey = smoke("9.9.99", ["fx"])
  redone = "Its layer is redone to the end from fx 2, the first frame that needs rendering."
  expect [1, 2, 3, 5].map(index => why_carried(survey, FrameId { track: 1, index })) == [
    "It's built from sim 2, which will be rendered again.",
    redone,
    "{redone} It's built from sim 4, which will be rendered again.",
    redone,
  ]
  expect why_carried(smoke("9.9.99", ["sim"]), FrameId { track: 1, index: 3 })
    == "It's built from sim 4, which will be rendered again."
}

fn spoiled(survey: Survey) -> List<Int> {
  origins(survey).map(run => downstream_count(survey.show, run))
}

test "a run spoils the rest of each redone layer that it reaches" {
  expect spoiled(smoke("9..999", [])) == [2]
  expect spoiled(smoke("9..999", ["fx"])) == [5]
  expect spoiled(smoke("9..999", ["sim"])) == [8]
  expect spoiled(smoke("9..999", ["sim", "fx"])) == [8]
  expect spoiled(smoke("9.9.99", ["sim"])) == [9, 5]
}
