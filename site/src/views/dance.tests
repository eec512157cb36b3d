import test_tabs { BrowserTab, css, wait }
import ../helpers { open_with, play_through, tossed }

with test_tabs

// The florin lands in the middle, with its rim just touching the thaler's.
fn touching_coins() -> BrowserTab {
  florin = tossed(:florin, 300)
  thaler = tossed(:thaler, 300, x: 39)
  open_with(:cutting_in, [florin, thaler])
}

// The numbers in an attribute such as "matrix(1 0 0 1 20 30)" or "1,2 3,4".
fn numbers(tab: BrowserTab, selector: Str, attribute: Str) -> List<F64> {
  text = tab.attribute(css(selector), attribute) else ""
  text
    .replace("(", " ")
    .replace(")", " ")
    .replace(",", " ")
    .words()
    .list()
    .filter_map(word => word.to_float())
}

test "a knock is marked where the rims met, and each trail begins at its coin's spot" {
  tab = touching_coins()
  tab.click("Release")
  wait(700ms)

  // The center is at 360, 258, and a millimeter is 2.4 across. The cross begins 5 to the left.
  expect numbers(tab, ".scuff", "d")[0].is_near(360.0 + 18.0 * 2.4 - 5.0, 0.01)
  expect numbers(tab, ".trail.florin polyline", "points")[..2] == [360.0, 258.0]
  expect numbers(tab, ".trail.thaler polyline", "points")[..2] == [453.6, 258.0]
  expect tab.count(css(".spark")) == 1 and tab.count(css(".lane .knock")) == 2
}

test "a coin is drawn where it is, and the florin is knocked away from the thaler" {
  tab = touching_coins()
  tab.click("Release")
  wait(1600ms)
  trail = numbers(tab, ".trail.florin polyline", "points")
  drawn_x = numbers(tab, ".coin.florin .face", "transform")[4]
  expect drawn_x < 340.0 and drawn_x.is_near(trail[trail.size - 2], 5.0)
}

test "the playhead keeps time, and each verdict counts its coin's knocks" {
  set_time_limit(2m)
  tab = touching_coins()
  tab.click("Release")

  // Three beats of the piece's fifteen have passed.
  wait(2890ms)
  style = tab.attribute(css(".playhead"), "style") else ""
  expect style.contains("left: 20")
  tab.click("Stop")
  play_through(tab)

  // The thaler drifts back into the florin once that has fallen, which counts only for the thaler.
  expect tab.texts(css(".verdict small")) == ["1 knock", "2 knocks"]
}
