import ./fixtures { files, show_of }

test "a small frame is compared with a size that its layer really has" {
  id = FrameId { track: 0, index: 1 }
  expect why_small(show_of("a 1-3", [files("a_bg", "919")]), id, 50)
    == "It's 1,000 bytes, where its neighbors are about 9 KB."
  expect why_small(show_of("a 1-6", ["a_bg.0001.exr 2M\n", files("a_bg", ".11111")]), id, 50)
    == "It's 1,000 bytes, where its layer's largest is 2.0 MB."
}
