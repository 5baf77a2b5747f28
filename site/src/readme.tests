// README.md's example, taken from its first three fenced blocks.
import test_tabs { css }
import ./page_steps { open_pasted, open_stage }

const readme: Str = embed "../../README.md"

test "README.md's listing and shot list give just the job sheet that it shows" with test_tabs {
  set_time_limit(2m)
  [_, listing, _, shot_list, _, sheet, ..] =
    readme.split_text("```\n").map(it => Text(it)) else panic("README.md has an example")
  tab = open_pasted(shot_list, [listing])
  open_stage(tab, "Jobs")
  tab.click("Copy the job sheet")
  expect tab.copied() == sheet and tab.count(css(".warnings")) == 0
}
