import test_tabs { css, wait }
import ./helpers { center_the_ducat, open_muted, open_piece }

with test_tabs

test "Space releases the coins from the top, whatever has the focus, and Escape stops them" {
  tab = open_muted()
  center_the_ducat(tab, 720)
  tab.press_in("More spin", "space")
  expect tab.is_visible("Stop") and tab.value("Spin") == "720"
  wait(3s)
  tab.press("space")
  wait(3s)
  expect tab.is_visible("Stop") and tab.count(css(".fallen")) == 0
  tab.press("escape")
  expect tab.is_visible("Release")
}

test "by hand, Space lets go of one cue's coins, even if it's held down" {
  tab = open_muted()
  open_piece(tab, 2)
  tab.click("Add the Ducat")
  tab.click("Add the Heller")
  tab.type("Lands on", "2")
  tab.press("h")
  wait(2900ms)
  tab.key_down("space")
  tab.key_repeat("space")
  tab.key_up("space")
  expect tab.count(css(".coin.held")) == 1 and tab.count(css(".coin.held.heller")) == 1
  expect tab.texts(css(".notice")) == ["Let go on bar 1, beat 3."]
}

test "Space does nothing on an empty drum, or behind the help" {
  tab = open_muted()
  tab.click("How to play")
  expect tab.is_visible("Reading the score")
  tab.press("h")
  tab.press("escape")
  expect not tab.is_visible("Reading the score") and tab.is_visible("Release")
  open_piece(tab, 2)
  tab.press("space")
  expect tab.is_visible("Release")
}

test "M turns the sound off" {
  tab = test_tabs.open_tab("/")
  tab.press("m")
  expect tab.attribute("Mute", "aria-pressed") == "true"
}
