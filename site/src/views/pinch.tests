import test_tabs { BrowserTab, css }
import ../helpers { drumhead, open_whole_purse, open_with, saved_text, spot_of }

with test_tabs

test "a pinch on the score changes no coin, and one finger still does" {
  tab = open_whole_purse()
  before = saved_text(tab)
  (kreuzer, groschen) = (css(".kreuzer .staff"), css(".groschen .staff"))
  middle = tab.bounding_box(kreuzer).width / 2.0
  tab.finger_down(kreuzer, middle + 30.0, 15.0)
  tab.finger_down(groschen, middle - 30.0, 15.0, finger: 2)
  tab.finger_move(kreuzer, middle + 70.0, -15.0)
  tab.finger_move(groschen, middle - 70.0, 45.0, finger: 2)
  lift_both(tab)
  expect saved_text(tab) == before

  tab.reload()
  tab.finger_down(kreuzer, middle + 30.0, 15.0)
  tab.finger_move(kreuzer, middle + 50.0, 15.0)
  tab.finger_up()
  expect tab.texts(css(".settings h3")) == ["Kreuzer"] and tab.value("Spin") == "845"
}

fn lift_both(tab: BrowserTab) {
  for finger in [1, 2] { tab.finger_up(finger: finger) }
}

// The Ducat's spot is at 216 and 258 in the drum's picture.
fn open_lone_ducat() -> BrowserTab {
  open_with("first_spin", [`{"kind":"ducat","spin":600,"spot":{"x":-60,"y":0}}`], is_phone: true)
}

fn is_as_it_was(tab: BrowserTab) -> Bool {
  spot_of(tab, "Ducat") == "60 mm left and 0 mm forward"
    and tab.value("Spin") == "600"
    and tab.texts(css(".reading")) == ["600 rpm, about 4.50 s"]
}

test "a pinch from a coin and the bare head leaves the coin where it was" {
  tab = open_lone_ducat()
  tab.finger_down(drumhead(), 216.0, 258.0)
  tab.finger_down(drumhead(), 420.0, 258.0, finger: 2)
  tab.finger_move(drumhead(), 150.0, 220.0)
  tab.finger_move(drumhead(), 500.0, 300.0, finger: 2)
  lift_both(tab)
  expect is_as_it_was(tab)
}

test "a pinch from the slider's thumb leaves the spin as it was" {
  tab = open_lone_ducat()
  tab.scroll_by(drumhead(), 0.0, 600.0)
  (slider, heading) = (css("#spin"), css(".settings header"))
  thumb = tab.bounding_box(slider).width * 3.0 / 7.0
  tab.finger_down(slider, thumb, 10.0)
  tab.finger_down(heading, 200.0, 10.0, finger: 2)
  tab.finger_move(slider, thumb - 50.0, 15.0)
  expect is_as_it_was(tab)
  tab.finger_move(heading, 240.0, -20.0, finger: 2)
  lift_both(tab)
  expect is_as_it_was(tab)
}

test "a second finger undoes the drag of a coin" {
  tab = open_lone_ducat()
  tab.finger_down(drumhead(), 216.0, 258.0)
  tab.finger_move(drumhead(), 276.0, 258.0)
  expect spot_of(tab, "Ducat") == "35 mm left and 0 mm forward"
  tab.finger_down(css(".billboard p"), 100.0, 10.0, finger: 2)
  lift_both(tab)
  expect is_as_it_was(tab)
}
