import test_tabs { BrowserTab, css, open_tab }
import ../helpers { finger_down_at_mm, finger_move_to_mm, open_with, point_at_mm, spot_of, tossed }

with test_tabs

test "a coin is dragged from where it's held, and stays where it's let go" {
  tab = open_tab("/")
  point_at_mm(tab, -70.0, 15.0)
  tab.pointer_down()
  expect spot_of(tab, "Ducat") == "75 mm left and 10 mm forward"
  point_at_mm(tab, 25.0, -35.0)
  tab.pointer_up()
  point_at_mm(tab, 0.0, 50.0)
  expect spot_of(tab, "Ducat") == "20 mm right and 40 mm back"
}

test "a press on the head brings the selected coin, and a press off it doesn't" {
  tab = open_tab("/")
  for y in [60.0, 170.0] {
    point_at_mm(tab, 30.0, y)
    tab.pointer_down()
    tab.pointer_up()
    expect spot_of(tab, "Ducat") == "30 mm right and 60 mm forward"
  }
}

test "a press on a big coin takes hold of it, though a small one's middle is nearer" {
  tab = open_with(:grand_waltz, [
    tossed(:heller, 500),
    tossed(:thaler, 500, x: 34),
    tossed(:ducat, 500, x: -70, y: 50),
  ])
  point_at_mm(tab, 16.0, 3.0)
  tab.pointer_down()
  expect spot_of(tab, "Ducat") == "70 mm left and 50 mm forward"
  expect tab.texts(css("h3")) == ["Thaler"]
}

test "where two rings overlap, the arrow keys go on with the coin that was dragged" {
  tab = open_with(:cutting_in, [tossed(:florin, 500), tossed(:thaler, 500, x: 30)])
  point_at_mm(tab, 12.0, 14.0)
  tab.pointer_down()
  point_at_mm(tab, -38.0, 14.0)
  tab.pointer_up()
  tab.press("left")
  expect spot_of(tab, "Thaler") == "30 mm right and 0 mm forward"
  expect spot_of(tab, "Florin") == "55 mm left and 0 mm forward"

  // With a finger, the browser would move the focus as it lifts.
  for _ in 0..11 { tab.press("right") }
  finger_down_at_mm(tab, 12.0, 14.0)
  tab.finger_up()
  expect tab.texts(css("h3")) == ["Florin"]
}

test "wherever a press falls in a cluster, the settings, the pointer and the keys have one coin" {
  set_time_limit(2m)
  tab = open_with(:grand_waltz, [
    tossed(:florin, 500),
    tossed(:heller, 900, x: -20, y: 10),
    tossed(:thaler, 500, x: 30),
  ])
  spots = ["Florin", "Heller", "Thaler"].map(coin => (coin, spot_of(tab, coin)))
  point_at_mm(tab, each(-12.0, 12.0, 70.0), each(-10.0, 14.0))
  tab.pointer_down()
  selected = tab.texts(css("h3"))[0]
  point_at_mm(tab, 0.0, 70.0)
  tab.pointer_up()
  expect tab.is_focused("{selected}'s landing spot")
  for (coin, spot) in spots { expect (spot_of(tab, coin) != spot) == (coin == selected) }
}

test "a coin that's dragged off the drum stops at the hoop" {
  tab = open_tab("/")
  point_at_mm(tab, -75.0, 10.0)
  tab.pointer_down()
  point_at_mm(tab, 145.0, 0.0)
  expect spot_of(tab, "Ducat") == "105 mm right and 0 mm forward"
}

test "a touch that's interrupted lets go of the coin" {
  tab = open_tab("/")
  finger_down_at_mm(tab, -75.0, 10.0)
  finger_move_to_mm(tab, 0.0, 0.0)
  tab.cancel_touch()
  point_at_mm(tab, 50.0, 50.0)
  expect spot_of(tab, "Ducat") == "0 mm right and 0 mm forward"
}

test "the arrow keys move a coin by 5 mm, or by 1 mm with Shift" {
  tab = open_tab("/")
  tab.press_in("Ducat's landing spot", "right")
  tab.press("shift+up")
  expect spot_of(tab, "Ducat") == "70 mm left and 9 mm forward"
}

test "the arrow at the front of a ring points left for a coin that turns clockwise" {
  tab = open_tab("/")

  // The arrow is drawn pointing right, and a ducat's ring is 18 mm out.
  front = css(".ring path:first-of-type")
  expect tab.attribute(front, "transform") == "rotate(0) translate(0 18) scale(-1 1)"
  tab.click("Counterclockwise")
  expect tab.attribute(front, "transform") == "rotate(0) translate(0 18) scale(1 1)"
}

test "the right arrow takes a coin out to 105 mm, and leaves it there" {
  tab = open_with(:first_spin, [tossed(:ducat, 500, x: each(100, 102))])
  for _ in 0..3 {
    tab.press_in("Ducat's landing spot", "right")
    expect spot_of(tab, "Ducat") == "105 mm right and 0 mm forward"
  }
}

test "the up arrow leaves a coin that's 105 mm back where it is" {
  tab = open_with(:first_spin, [tossed(:ducat, 500, y: -105)])
  tab.press_in("Ducat's landing spot", each("up", "shift+up"))
  expect spot_of(tab, "Ducat") == "0 mm right and 105 mm back"
}
