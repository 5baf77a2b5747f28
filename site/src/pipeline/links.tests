// Symbolic links, which mustn't let an older version fill a hole.
import ./fixtures { folder, jobs_of }
import ./layouts { Layout, Render }

fn link(path: Str, target: Str) -> Text {
  "lrwxrwxrwx 1 ana render 9 Jan  7 12:00 {path} -> {target}\n"
}

test "a link to an older version's frame doesn't fill a hole" {
  listing = [folder("a/comp/v2", "comp", [1]), link("comp.2.exr", "../v1/comp.2.exr")]
  expect jobs_of("a 1-2", listing) == ["a comp v002 2"]
}

test "in any layout, a link is a frame unless it leads to an older version of its own layer" (
  own: Render,
  target: Render,
  layout: Layout,
  is_absolute: Bool,
) {
  root = if is_absolute { "/mnt/" } else { "../".repeat(layout.path.count("/") + 1) }
  listing = [
    Render { ..own, outcome: :holed }.listed(layout),
    link(
      "{own.shot.name}_{own.layer.name}.1005.exr",
      "{root}{target.folder(layout)}/{target.shot.name}_{target.layer.name}.1005.exr",
    ),
  ]
  is_older = target.shot == own.shot and target.layer == own.layer and target.version < own.version
  expect jobs_of("{own.shot.name} 1001-1012", listing).join("")
    == if is_older { "{own.shot.name} {own.layer.name} v00{own.version} 1005" } else { "" }
}
