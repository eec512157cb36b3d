import test_tabs { css, open_tab, wait }
import ./helpers { center_the_ducat }

test "muting in the middle of a take doesn't disturb it" with test_tabs {
  set_time_limit(2m)
  tab = open_tab("/")
  tab.set_frame_rate(10)
  center_the_ducat(tab, 720)
  tab.click("Release")
  wait(2s)
  tab.click("Mute")
  expect tab.attribute("Mute", "aria-pressed") == "true"
  wait(1s)
  tab.click("Mute")
  wait(2200ms)
  expect tab.texts(css(".miss-by")) == ["On the beat!"]
}
