import test_tabs { css }
import ./page_helpers { choose, loops, open_swap, press_yes, stages, waiting_for }

with test_tabs

const readme: Str = embed "../../README.md"

test "README.md's example runs from lists to slips" {
  set_time_limit(120s)
  tab = open_swap(readme.split_text("```").list()[1])
  expect loops(tab) == ["A1 B1 C1"] and stages(tab) == ["Loop 1 Proposed"]
  choose(tab, 1, "Copy a message for its members")
  expect stages(tab) == ["Loop 1 Asked"] and waiting_for(tab).size == 3
  for member in ["Ada", "Ben", "Carmen"] { press_yes(tab, member) }
  expect stages(tab) == ["Loop 1 Locked"]
  tab.click("Slips")
  expect tab.texts(css(".to strong")) == ["Ben", "Carmen", "Ada"] and tab.count(css(".alert")) == 0
}
