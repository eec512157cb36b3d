import test_tabs { css, wait }
import ../helpers { drumhead, is_ducat_unchanged, lift_both, open_lone_ducat, open_three_on_phone }

with test_tabs

test "a finger still sets a slider, by a tap or a slide, and a scroll from one stops no take" {
  tab = open_three_on_phone()
  tab.set_frame_rate(4)
  tab.scroll_by(drumhead(), 0.0, 600.0)
  wait(1s)
  box = tab.bounding_box(css("#spin"))
  y = box.height / 2.0
  tab.finger_down(css("#spin"), 2.0, y)
  tab.finger_up()
  expect tab.texts(css(".reading"))[0].starts_with("300 rpm")
  tab.finger_down(css("#spin"), box.width / 2.0, y)
  tab.finger_move(css("#spin"), box.width, y)
  expect tab.texts(css(".reading"))[0].starts_with("1000 rpm")
  tab.finger_up()

  // One swipe is straight, and the other only just steep enough to scroll.
  tab.press("space")
  tab.finger_down(css("#spin"), 2.0, y)
  tab.finger_move(css("#spin"), each(2.0, 72.0), y + 80.0)
  tab.finger_up()
  expect tab.value("Spin") == "1000" and tab.is_visible("Stop")
}

test "a swipe from a study's slider leaves it playing, and a tap or a slide chooses a moment" {
  set_time_limit(2m)
  tab = open_three_on_phone()
  tab.set_frame_rate(4)
  tab.click("Show me")
  wait(1s)
  tab.tap("Study")
  tab.tap("Play")
  slider = css("#moment")
  box = tab.bounding_box(slider)
  y = box.height / 2.0
  tab.finger_down(slider, box.width - 2.0, y)
  tab.finger_move(slider, box.width - 2.0, y - 80.0)
  tab.finger_up()
  wait(2s)
  expect tab.is_visible("Pause") and 300 < (tab.value("Moment").to_int() else 0) < 800

  tab.finger_down(slider, 2.0, y)
  if each(false, true) { tab.finger_move(slider, -20.0, y) }
  tab.finger_up()
  expect tab.value("Moment") == "0"
  tab.tap("Play")
  wait(2s)
  expect tab.value("Moment") != "0"
}

test "a pinch from the slider's thumb leaves the spin as it was" {
  tab = open_lone_ducat()
  tab.scroll_by(drumhead(), 0.0, 600.0)
  (slider, heading) = (css("#spin"), css(".settings header"))
  thumb = tab.bounding_box(slider).width * 3.0 / 7.0
  tab.finger_down(slider, thumb, 10.0)
  tab.finger_down(heading, 200.0, 10.0, finger: 2)
  tab.finger_move(slider, thumb - 50.0, 15.0)
  expect is_ducat_unchanged(tab)
  tab.finger_move(heading, 240.0, -20.0, finger: 2)
  lift_both(tab)
  expect is_ducat_unchanged(tab)
}

test "an interrupted slide leaves the spin where it had got to" {
  tab = open_lone_ducat()
  tab.scroll_by(drumhead(), 0.0, 600.0)
  wait(1s)
  slider = css("#spin")
  width = tab.bounding_box(slider).width
  tab.finger_down(slider, width * 3.0 / 7.0, 10.0)
  tab.finger_move(slider, width * 0.553, 10.0)
  expect tab.texts(css(".reading")) == ["690 rpm, about 5.18 s"]
  tab.cancel_touch()
  expect tab.value("Spin") == "690" and tab.texts(css(".reading")) == ["690 rpm, about 5.18 s"]
}

test "a second finger on the slider itself undoes the first one's slide" {
  tab = open_lone_ducat()
  tab.scroll_by(drumhead(), 0.0, 600.0)
  wait(1s)
  slider = css("#spin")
  width = tab.bounding_box(slider).width
  tab.finger_down(slider, width * 3.0 / 7.0, 10.0)
  tab.finger_move(slider, 0.8 * width, 10.0)
  expect not is_ducat_unchanged(tab)
  tab.finger_down(slider, 0.1 * width, 10.0, finger: 2)
  lift_both(tab)
  expect is_ducat_unchanged(tab)
}
