import test_tabs { css }
import ./helpers { open_still }

with test_tabs

test "a gap can be patched from the keyboard" {
  tab = open_still()
  for key in ["s", "n", "backspace", "3", "1", "2", "1", "2", "backspace"] { tab.press(key) }
  expect tab.is_visible("Gap 1 of 7") and tab.texts(css("output")) == ["2", "1"]
  for key in ["s", "1", "s"] { tab.press(key) }
  expect tab.is_visible("93% · You'd never know")
  for key in ["t", "1"] { tab.press(key) }
  expect tab.is_visible("This would score 100%.")
  for key in ["n", "n"] { tab.press(key) }
  expect tab.is_visible("Gap 2 of 7")
}

test "the help lists the keys, which do nothing until it's closed" {
  tab = open_still()
  tab.click("How to play")
  tab.click("Keys that work now")
  expect tab.texts(css("dl dt"))
    == ["Pour Puddle Blue", "Pour Lime Green", "Take back the last scoop", "Commit and stir"]
  for key in ["1", "escape", "2"] { tab.press(key) }
  expect tab.texts(css("output")) == ["0", "1"]
}
