import test_tabs { css }
import ./helpers { is_painted, open_still, press_all }

with test_tabs

test "a gap can be patched from the keyboard" {
  tab = open_still()
  for key in ["s", "n", "backspace", "3", "1", "2", "1", "2", "backspace"] { tab.press(key) }
  expect tab.is_visible("Gap 1 of 7") and tab.texts(css("output")) == ["2", "1"]
  press_all(tab, "s1s")
  expect tab.is_visible("93% · You'd never know")
  press_all(tab, "t1")
  expect tab.is_visible("This would score 100%.")
  press_all(tab, "nn")
  expect tab.is_visible("Gap 2 of 7")
}

test "the help lists the keys, which do nothing until it's closed" {
  tab = open_still()
  tab.click("How to play")
  tab.click("Keys that work now")
  expect tab.texts(css("dl dt"))
    == ["Pour Puddle Blue", "Pour Lime Green", "Take back the last scoop", "Commit and stir"]
  for key in ["1", "escape", "2"] { tab.press(key) }
  expect tab.texts(css("output")) == ["0", "1"]
}

test "the help shows a fierce blue swamping a weak yellow" {
  tab = open_still()
  tab.click("How to play")
  expect tab.texts(css("dialog ol li"))
    == ["0 yellow", "1 yellow", "3 yellow", "7 yellow", "15 yellow"]
  expect is_painted(tab, "dialog ol li:first-child span", "0, 95, 171")
  expect not is_painted(tab, "dialog ol li:last-child span", "0, 95, 171")
}

test "the help explains the paint book, practice and sending a patch" {
  tab = open_still()
  tab.click("How to play")
  expect tab.texts(css("dialog strong")) == ["Paint book", "Practice", "Copy link"]
}
