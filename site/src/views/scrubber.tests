import test_tabs { BrowserTab, css, wait }
import ../helpers {
  moment_of, open_whole_purse, play_through, saved_text, study_cutting_in, study_stopped_partners,
}

with test_tabs

// Points at a beat in the first lane of a score that has 15.
fn point_at_beat(tab: BrowserTab, beat: F64) {
  (staff, sheet) =
    (tab.bounding_box(css(".lane:first-child .staff")), tab.bounding_box(css(".sheet")))
  tab.point_at(
    css(".sheet"),
    staff.x - sheet.x + staff.width * beat / 15.0,
    staff.y - sheet.y + 10.0,
  )
}

// A pixel is a few ticks.
fn is_near(tab: BrowserTab, tick: Int, ticks_per_pixel: Int) -> Bool {
  tab.value("Moment").to_int() is some(moment) and (moment - tick).abs() <= ticks_per_pixel
}

test "a press or a drag on the score chooses the moment under it, within the study" {
  set_time_limit(2m)
  tab = study_cutting_in()
  before = saved_text(tab)
  point_at_beat(tab, 4.0)
  tab.pointer_down()
  expect is_near(tab, 600, 3)
  point_at_beat(tab, -1.0)
  expect moment_of(tab) == "0.00 s, bar 1, beat 1"
  point_at_beat(tab, 14.0)
  expect moment_of(tab) == "9.00 s, bar 5, beat 1"
  point_at_beat(tab, 7.0)
  tab.pointer_up()
  point_at_beat(tab, 2.0)
  expect is_near(tab, 1050, 3) and saved_text(tab) == before
}

test "a press on the lane of a coin that was put back leaves it in the purse, and stays within the stop" {
  set_time_limit(2m)
  tab = study_stopped_partners()
  tab.click("Select the Kreuzer")
  tab.click("Put back")
  tab.press("s")
  point_at_beat(tab, 9.0)
  tab.pointer_down()
  tab.pointer_up()
  expect moment_of(tab) == "4.50 s, bar 3, beat 1" and tab.is_visible("Add the Kreuzer")
}

test "a finger chooses a moment by a tap or a slide, and a swipe up only scrolls the page" {
  set_time_limit(2m)
  tab = open_whole_purse()
  play_through(tab)
  tab.tap("Study")
  tab.scroll_by(css(".podium"), 0.0, 200.0)
  wait(1s)
  score = css(".scrubber")
  (width, before) = (tab.bounding_box(score).width, saved_text(tab))
  tab.finger_down(score, width / 2.0, 60.0)
  tab.finger_up()
  expect is_near(tab, 1800, 16)
  tab.finger_down(score, width / 2.0, 60.0)
  tab.finger_move(score, width / 4.0, 65.0)
  tab.finger_up()
  expect is_near(tab, 900, 16)

  top = tab.bounding_box(score).y
  tab.finger_down(score, width / 2.0, 100.0)
  tab.finger_move(score, width / 2.0 + each(0.0, 70.0), 0.0)
  tab.finger_up()
  expect tab.bounding_box(score).y < top - 50.0
  expect is_near(tab, 900, 16) and saved_text(tab) == before
}
