import test_tabs { BrowserTab, css, open_tab }
import ../helpers { lift_both, open_piece, open_whole_purse, saved_text }

with test_tabs

// The second piece is 15 beats long. The ducat's hairpin begins by covering the first six.
fn one_ducat() -> BrowserTab {
  tab = open_tab("/")
  open_piece(tab, 2)
  tab.click("Add the Ducat")
  tab
}

fn x_of(tab: BrowserTab, beat: F64) -> F64 { tab.bounding_box(css(".staff")).width * beat / 15.0 }

fn drag(tab: BrowserTab, from_beat: F64, to_beat: F64) {
  tab.point_at(css(".staff"), x_of(tab, from_beat), 10.0)
  tab.pointer_down()
  tab.point_at(css(".staff"), x_of(tab, to_beat), 10.0)
  tab.pointer_up()
}

test "a hairpin's open end changes the spin by as much as it's dragged" {
  tab = one_ducat()
  drag(tab, 5.0, 5.0)
  expect tab.value("Spin") == "600"
  drag(tab, 5.0, 7.0)
  expect tab.texts(css(".reading")) == ["800 rpm, about 6.00 s", "bar 1, beat 1"]
  drag(tab, 7.0, 14.0)
  expect tab.value("Spin") == "1000"
}

test "a hairpin's point slides from beat to beat, as far as the piece allows" {
  tab = one_ducat()
  drag(tab, 0.5, 1.7)
  expect tab.texts(css(".reading")) == ["600 rpm, about 4.50 s", "bar 1, beat 2"]
  drag(tab, 1.5, 9.0)
  expect tab.value("Lands on") == "2"
}

test "a drag that's interrupted is undone" {
  tab = one_ducat()
  tab.finger_down(css(".staff"), x_of(tab, 5.0), 10.0)
  tab.finger_move(css(".staff"), x_of(tab, 7.0), 10.0)
  expect tab.value("Spin") == "800"
  tab.cancel_touch()
  expect tab.value("Spin") == "600"
}

test "a pinch on the score changes no coin, and one finger still does" {
  tab = open_whole_purse()
  before = saved_text(tab)
  (kreuzer, groschen) = (css(".kreuzer .staff"), css(".groschen .staff"))
  middle = tab.bounding_box(kreuzer).width / 2.0
  tab.finger_down(kreuzer, middle + 30.0, 15.0)
  tab.finger_down(groschen, middle - 30.0, 15.0, finger: 2)
  tab.finger_move(kreuzer, middle + 70.0, -15.0)
  tab.finger_move(groschen, middle - 70.0, 45.0, finger: 2)
  lift_both(tab)
  expect saved_text(tab) == before

  tab.reload()
  tab.finger_down(kreuzer, middle + 30.0, 15.0)
  tab.finger_move(kreuzer, middle + 50.0, 15.0)
  tab.finger_up()
  expect tab.texts(css(".settings h3")) == ["Kreuzer"] and tab.value("Spin") == "845"
}
