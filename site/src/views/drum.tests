import test_tabs { BrowserTab, css, open_tab, wait }
import ../helpers {
  Save, drumhead, finger_down_at_mm, finger_move_to_mm, is_ducat_unchanged, lift_both, on_page,
  open_lone_ducat, open_saved, open_three_on_phone, open_with, play_through, point_at_mm,
  saved_text, slide, spot_of, top_of_page, tossed, whole_page,
}

with test_tabs

test "a coin is dragged from where it's held, and stays where it's let go" {
  tab = open_tab("/")
  point_at_mm(tab, -70.0, 15.0)
  tab.pointer_down()
  expect spot_of(tab, "Ducat") == "75 mm left and 10 mm forward"
  point_at_mm(tab, 25.0, -35.0)
  tab.pointer_up()
  point_at_mm(tab, 0.0, 50.0)
  expect spot_of(tab, "Ducat") == "20 mm right and 40 mm back"
}

test "a press on the head brings the selected coin, and a press off it doesn't" {
  tab = open_tab("/")
  for y in [60.0, 170.0] {
    point_at_mm(tab, 30.0, y)
    tab.pointer_down()
    tab.pointer_up()
    expect spot_of(tab, "Ducat") == "30 mm right and 60 mm forward"
  }
}

test "a press on a big coin takes hold of it, though a small one's middle is nearer" {
  tab = open_with(:grand_waltz, [
    tossed(:heller, 500),
    tossed(:thaler, 500, x: 34),
    tossed(:ducat, 500, x: -70, y: 50),
  ])
  point_at_mm(tab, 16.0, 3.0)
  tab.pointer_down()
  expect spot_of(tab, "Ducat") == "70 mm left and 50 mm forward"
  expect tab.texts(css("h3")) == ["Thaler"]
}

test "where two rings overlap, the arrow keys go on with the coin that was dragged" {
  tab = open_with(:cutting_in, [tossed(:florin, 500), tossed(:thaler, 500, x: 30)])
  point_at_mm(tab, 12.0, 14.0)
  tab.pointer_down()
  point_at_mm(tab, -38.0, 14.0)
  tab.pointer_up()
  tab.press("left")
  expect spot_of(tab, "Thaler") == "30 mm right and 0 mm forward"
  expect spot_of(tab, "Florin") == "55 mm left and 0 mm forward"

  // With a finger, the browser would move the focus as it lifts.
  for _ in 0..11 { tab.press("right") }
  finger_down_at_mm(tab, 12.0, 14.0)
  tab.finger_up()
  expect tab.texts(css("h3")) == ["Florin"]
}

test "wherever a press falls in a cluster, the settings, the pointer and the keys have one coin" {
  set_time_limit(2m)
  tab = open_with(:grand_waltz, [
    tossed(:florin, 500),
    tossed(:heller, 900, x: -20, y: 10),
    tossed(:thaler, 500, x: 30),
  ])
  spots = ["Florin", "Heller", "Thaler"].map(coin => (coin, spot_of(tab, coin)))
  point_at_mm(tab, each(-12.0, 12.0, 70.0), each(-10.0, 14.0))
  tab.pointer_down()
  selected = tab.texts(css("h3"))[0]
  point_at_mm(tab, 0.0, 70.0)
  tab.pointer_up()
  expect tab.is_focused("{selected}'s landing spot")
  for (coin, spot) in spots { expect (spot_of(tab, coin) != spot) == (coin == selected) }
}

test "a coin that's dragged off the drum stops at the hoop" {
  tab = open_tab("/")
  point_at_mm(tab, -75.0, 10.0)
  tab.pointer_down()
  point_at_mm(tab, 145.0, 0.0)
  expect spot_of(tab, "Ducat") == "105 mm right and 0 mm forward"
}

test "a touch that's interrupted lets go of the coin" {
  tab = open_tab("/")
  finger_down_at_mm(tab, -75.0, 10.0)
  finger_move_to_mm(tab, 0.0, 0.0)
  tab.cancel_touch()
  point_at_mm(tab, 50.0, 50.0)
  expect spot_of(tab, "Ducat") == "0 mm right and 0 mm forward"
}

test "the arrow keys move a coin by 5 mm, or by 1 mm with Shift" {
  tab = open_tab("/")
  tab.press_in("Ducat's landing spot", "right")
  tab.press("shift+up")
  expect spot_of(tab, "Ducat") == "70 mm left and 9 mm forward"
}

test "the arrow at the front of a ring points left for a coin that turns clockwise" {
  tab = open_tab("/")

  // The arrow is drawn pointing right, and a ducat's ring is 18 mm out.
  front = css(".ring path:first-of-type")
  expect tab.attribute(front, "transform") == "rotate(0) translate(0 18) scale(-1 1)"
  tab.click("Counterclockwise")
  expect tab.attribute(front, "transform") == "rotate(0) translate(0 18) scale(1 1)"
}

test "the right arrow takes a coin out to 105 mm, and leaves it there" {
  tab = open_with(:first_spin, [tossed(:ducat, 500, x: each(100, 102))])
  for _ in 0..3 {
    tab.press_in("Ducat's landing spot", "right")
    expect spot_of(tab, "Ducat") == "105 mm right and 0 mm forward"
  }
}

test "the up arrow leaves a coin that's 105 mm back where it is" {
  tab = open_with(:first_spin, [tossed(:ducat, 500, y: -105)])
  tab.press_in("Ducat's landing spot", each("up", "shift+up"))
  expect spot_of(tab, "Ducat") == "0 mm right and 105 mm back"
}

test "a swipe from the bare head or the shell scrolls the page, and changes no coin" {
  tab = open_three_on_phone()
  before = saved_text(tab)
  slide(tab, 0.0, each(0.0, 170.0), 0.0, -120.0)
  tab.finger_up()
  expect top_of_page(tab) < -80.0 and saved_text(tab) == before
  tab.reload()
  expect spot_of(tab, "Thaler") == "35 mm right and 70 mm back"
}

test "a tap on the head brings the selected coin, and a finger on it drags it" {
  tab = open_three_on_phone()
  finger_down_at_mm(tab, 0.0, 0.0)
  tab.finger_up()
  expect spot_of(tab, "Thaler") == "0 mm right and 0 mm forward"
  slide(tab, 0.0, 0.0, 0.0, -60.0)
  tab.finger_up()
  expect spot_of(tab, "Thaler") == "0 mm right and 77 mm back" and top_of_page(tab) == 0.0
}

test "by hand, a finger lets a coin go as it lands, and moves none" {
  tab = open_three_on_phone()
  tab.set_frame_rate(10)
  before = saved_text(tab)
  tab.press("h")
  wait(2850ms)
  finger_down_at_mm(tab, 0.0, 0.0)
  expect tab.texts(css(".notice")) == ["Let go on bar 1, beat 3."]

  // The finger is still down when the take stops.
  tab.press("escape")
  tab.finger_up()
  expect saved_text(tab) == before
}

test "a swipe in any direction, from anywhere on the drum but a coin, changes none" {
  set_time_limit(3m)
  tab = open_three_on_phone()
  before = saved_text(tab)

  // The last three are just outside the Heller's ring, on the hoop, and in the picture's corner.
  (x, y) = each((0.0, -100.0), (100.0, 0.0), (-58.0, 14.0), (-135.0, 0.0), (-125.0, 205.0))
  for (right, down) in [(30.0, 0.0), (0.0, 60.0), (-30.0, 20.0), (10.0, -60.0)] {
    slide(tab, x, y, right, down)
    expect saved_text(tab) == before
    tab.finger_up()
    expect saved_text(tab) == before
  }

  expect top_of_page(tab) < 0.0
}

test "a finger on a coin or its ring drags it in any direction, and the page stays still" {
  set_time_limit(3m)
  tab = open_three_on_phone()

  // These are on the Heller's spot, the top of its face, and the inside of its ring.
  (x, y) = each((-75.0, 10.0), (-75.0, -8.0), (-63.0, 10.0))
  for (right, down, spot) in [
    (0.0, -39.0, "75 mm left and 40 mm back"),
    (61.0, 0.0, "25 mm left and 10 mm forward"),
    (0.0, 39.0, "75 mm left and 60 mm forward"),
  ] {
    slide(tab, x, y, right, down)
    expect spot_of(tab, "Heller") == spot and top_of_page(tab) == 0.0
    finger_move_to_mm(tab, x, y)
    tab.finger_up()
  }
}

test "a pinch from a coin and the bare head leaves the coin where it was" {
  tab = open_lone_ducat()
  finger_down_at_mm(tab, -60.0, 0.0)
  finger_down_at_mm(tab, 25.0, 0.0, finger: 2)
  finger_move_to_mm(tab, -88.0, -25.0)
  finger_move_to_mm(tab, 58.0, 27.0, finger: 2)
  lift_both(tab)
  expect is_ducat_unchanged(tab)
}

test "a second finger undoes the drag of a coin" {
  tab = open_lone_ducat()
  finger_down_at_mm(tab, -60.0, 0.0)
  finger_move_to_mm(tab, -35.0, 0.0)
  expect spot_of(tab, "Ducat") == "35 mm left and 0 mm forward"
  tab.finger_down(css(".billboard p"), 100.0, 10.0, finger: 2)
  lift_both(tab)
  expect is_ducat_unchanged(tab)
}

// Drags the coin that's at this place on the head 10 px straight right, with the page at its top.
fn nudge_right(tab: BrowserTab, x_mm: F64, y_mm: F64) {
  tab.scroll_by(css(".podium"), 0.0, -2000.0)
  drum = tab.bounding_box(drumhead())
  slide(tab, x_mm, y_mm, 10.0, 0.0)
  tab.finger_up()
  expect tab.bounding_box(drumhead()) == drum
}

test "the first drag after a best take goes straight" {
  tab = open_with(:first_spin, [tossed(:ducat, 700)], is_phone: true)
  play_through(tab)
  expect tab.texts(css(".record")) == ["Best 89"]
  nudge_right(tab, 0.0, 0.0)
  expect spot_of(tab, "Ducat") == "8 mm right and 0 mm forward"
}

test "under a long title, the first drag after a best take goes straight, and the best is in sight" {
  set_time_limit(2m)
  (width, height, by_hand) = each((375, 667, 100), (320, 568, 0))
  tosses = [
    tossed(:kreuzer, 760, x: 17, y: 78),
    tossed(:groschen, 985, x: 58, y: -67, landing: 300),
    tossed(:thaler, 890, x: -70, y: -46, landing: 300),
  ]
  tab = open_saved(Save.of(:long_goodbye, tosses, by_hand: by_hand).text(), is_phone: true)
  tab.resize(width, height)
  play_through(tab)
  expect tab.texts(css(".notice strong")) == ["100 points"]
  nudge_right(tab, 17.0, 78.0)
  expect spot_of(tab, "Kreuzer")
    == "{if width == 375 { 26 } else { 27 }} mm right and 78 mm forward"
  button = tab.bounding_box("Go back to my best")
  expect button.x + button.width <= F64(width) and 0.0 <= button.y < F64(height) - button.height
  tab.tap("Go back to my best")
  expect spot_of(tab, "Kreuzer") == "17 mm right and 78 mm forward"
}

test "if the drum does move during a drag, the coin still goes only as far as the pointer" {
  tab = open_with(:first_spin, [tossed(:ducat, 700)])
  tab.resize(390, 664)
  point_at_mm(tab, 0.0, 0.0)
  tab.pointer_down()
  (drum, (x, y)) = (tab.bounding_box(drumhead()), on_page(tab, 0.0, 0.0))
  tab.scroll_by(drumhead(), 0.0, 40.0)
  wait(1s)
  expect tab.bounding_box(drumhead()).y == drum.y - 40.0
  tab.point_at(whole_page(), x + 10.0, y + 40.0)
  tab.pointer_up()
  expect spot_of(tab, "Ducat") == "8 mm right and 0 mm forward"
}
