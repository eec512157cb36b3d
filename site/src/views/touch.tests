import test_tabs { BrowserTab, css, wait }
import ../helpers {
  drumhead, finger_down_at_mm, finger_move_to_mm, open_piece, open_with, saved_text, slide, spot_of,
  tossed, whole_page,
}

with test_tabs

// The Thaler is selected, and no coin is near the middle.
fn open_on_phone() -> BrowserTab {
  tosses = [
    tossed(:heller, 500, x: -75, y: 10),
    tossed(:florin, 900, x: 45, y: 65, landing: 300),
    tossed(:thaler, 600, x: 35, y: -70),
  ]
  tab = open_with(:grand_waltz, tosses, is_phone: true)

  // This has the page write the save in its own words, so that it can be compared.
  for number in [1, 8] { open_piece(tab, number) }
  tab
}

fn top_of_page(tab: BrowserTab) -> F64 { tab.bounding_box(whole_page()).y }

test "a swipe from the bare head or the shell scrolls the page, and changes no coin" {
  tab = open_on_phone()
  before = saved_text(tab)
  slide(tab, 0.0, each(0.0, 170.0), 0.0, -120.0)
  tab.finger_up()
  expect top_of_page(tab) < -80.0 and saved_text(tab) == before
  tab.reload()
  expect spot_of(tab, "Thaler") == "35 mm right and 70 mm back"
}

test "a tap on the head brings the selected coin, and a finger on it drags it" {
  tab = open_on_phone()
  finger_down_at_mm(tab, 0.0, 0.0)
  tab.finger_up()
  expect spot_of(tab, "Thaler") == "0 mm right and 0 mm forward"
  slide(tab, 0.0, 0.0, 0.0, -60.0)
  tab.finger_up()
  expect spot_of(tab, "Thaler") == "0 mm right and 77 mm back" and top_of_page(tab) == 0.0
}

test "by hand, a finger lets a coin go as it lands, and moves none" {
  tab = open_on_phone()
  tab.set_frame_rate(10)
  before = saved_text(tab)
  tab.press("h")
  wait(2850ms)
  finger_down_at_mm(tab, 0.0, 0.0)
  expect tab.texts(css(".notice")) == ["Let go on bar 1, beat 3."]

  // The finger is still down when the take stops.
  tab.press("escape")
  tab.finger_up()
  expect saved_text(tab) == before
}

test "a swipe in any direction, from anywhere on the drum but a coin, changes none" {
  set_time_limit(3m)
  tab = open_on_phone()
  before = saved_text(tab)

  // The last three are just outside the Heller's ring, on the hoop, and in the picture's corner.
  (x, y) = each((0.0, -100.0), (100.0, 0.0), (-58.0, 14.0), (-135.0, 0.0), (-125.0, 205.0))
  for (right, down) in [(30.0, 0.0), (0.0, 60.0), (-30.0, 20.0), (10.0, -60.0)] {
    slide(tab, x, y, right, down)
    expect saved_text(tab) == before
    tab.finger_up()
    expect saved_text(tab) == before
  }

  expect top_of_page(tab) < 0.0
}

test "a finger on a coin or its ring drags it in any direction, and the page stays still" {
  set_time_limit(3m)
  tab = open_on_phone()

  // These are on the Heller's spot, the top of its face, and the inside of its ring.
  (x, y) = each((-75.0, 10.0), (-75.0, -8.0), (-63.0, 10.0))
  for (right, down, spot) in [
    (0.0, -39.0, "75 mm left and 40 mm back"),
    (61.0, 0.0, "25 mm left and 10 mm forward"),
    (0.0, 39.0, "75 mm left and 60 mm forward"),
  ] {
    slide(tab, x, y, right, down)
    expect spot_of(tab, "Heller") == spot and top_of_page(tab) == 0.0
    finger_move_to_mm(tab, x, y)
    tab.finger_up()
  }
}

test "a swipe that scrolls from any other control changes no coin" {
  set_time_limit(3m)
  tab = open_on_phone()
  before = saved_text(tab)
  control = css(
    each(
      "#spin",
      "#cue",
      "#purse-ducat",
      ".segmented > :last-child",
      ".heller .staff",
      "#lane-heller",
    )
  )
  tab.scroll_by(drumhead(), 0.0, 600.0)
  wait(1s)
  (box, top) = (tab.bounding_box(control), top_of_page(tab))
  (x, y) = (each(0.1, 0.9) * box.width, box.height / 2.0)
  tab.finger_down(control, x, y)
  tab.finger_move(control, x + 20.0, y + 40.0)
  tab.finger_up()
  expect top_of_page(tab) > top and saved_text(tab) == before
}

test "a finger still sets a slider, by a tap or a slide, and a scroll from one stops no take" {
  tab = open_on_phone()
  tab.set_frame_rate(4)
  tab.scroll_by(drumhead(), 0.0, 600.0)
  wait(1s)
  box = tab.bounding_box(css("#spin"))
  y = box.height / 2.0
  tab.finger_down(css("#spin"), 2.0, y)
  tab.finger_up()
  expect tab.texts(css(".reading"))[0].starts_with("300 rpm")
  tab.finger_down(css("#spin"), box.width / 2.0, y)
  tab.finger_move(css("#spin"), box.width, y)
  expect tab.texts(css(".reading"))[0].starts_with("1000 rpm")
  tab.finger_up()

  // One swipe is straight, and the other only just steep enough to scroll.
  tab.press("space")
  tab.finger_down(css("#spin"), 2.0, y)
  tab.finger_move(css("#spin"), each(2.0, 72.0), y + 80.0)
  tab.finger_up()
  expect tab.value("Spin") == "1000" and tab.is_visible("Stop")
}

test "a swipe from a study's slider leaves it playing, and a tap or a slide chooses a moment" {
  set_time_limit(2m)
  tab = open_on_phone()
  tab.set_frame_rate(4)
  tab.click("Show me")
  wait(1s)
  tab.tap("Study")
  tab.tap("Play")
  slider = css("#moment")
  box = tab.bounding_box(slider)
  y = box.height / 2.0
  tab.finger_down(slider, box.width - 2.0, y)
  tab.finger_move(slider, box.width - 2.0, y - 80.0)
  tab.finger_up()
  wait(2s)
  expect tab.is_visible("Pause") and 300 < (tab.value("Moment").to_int() else 0) < 800

  tab.finger_down(slider, 2.0, y)
  if each(false, true) { tab.finger_move(slider, -20.0, y) }
  tab.finger_up()
  expect tab.value("Moment") == "0"
  tab.tap("Play")
  wait(2s)
  expect tab.value("Moment") != "0"
}
