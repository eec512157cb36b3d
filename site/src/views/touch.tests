import test_tabs { BrowserTab, css, wait }
import ../helpers { drumhead, open_with, spot_of }

with test_tabs

// The Thaler is selected, and no coin is near the middle.
fn open_on_phone() -> BrowserTab {
  tosses = [
    `{"kind":"heller","spin":500,"spot":{"x":-75,"y":10}}`,
    `{"kind":"florin","spin":900,"spot":{"x":45,"y":65},"landing":300}`,
    `{"kind":"thaler","spin":600,"spot":{"x":35,"y":-70}}`,
  ]
  open_with("grand_waltz", tosses, is_phone: true)
}

fn saved(tab: BrowserTab) -> Text? { tab.stored(:local, "coins-on-a-snare") }

fn top_of_page(tab: BrowserTab) -> F64 { tab.bounding_box(css(".hall")).y }

// Puts a finger on a place on the head, in millimeters from its center, and slides it by so many
// pixels.
fn slide(tab: BrowserTab, x_mm: F64, y_mm: F64, right: F64, down: F64) {
  scale = tab.bounding_box(drumhead()).width / 720.0
  (x, y) = (360.0 + x_mm * 2.4, 258.0 + y_mm * 2.4 * 0.64)
  tab.finger_down(drumhead(), x, y)
  if right != 0.0 or down != 0.0 {
    tab.finger_move(drumhead(), x + right / scale, y + down / scale)
  }
}

test "a swipe from the bare head or the shell scrolls the page, and changes no coin" {
  tab = open_on_phone()
  before = saved(tab)
  slide(tab, 0.0, each(0.0, 170.0), 0.0, -120.0)
  tab.finger_up()
  expect top_of_page(tab) < -80.0 and saved(tab) == before
  tab.reload()
  expect spot_of(tab, "Thaler") == "35 mm right and 70 mm back"
}

test "a tap on the head brings the selected coin, and a finger on it drags it" {
  tab = open_on_phone()
  slide(tab, 0.0, 0.0, 0.0, 0.0)
  tab.finger_up()
  expect spot_of(tab, "Thaler") == "0 mm right and 0 mm forward"
  slide(tab, 0.0, 0.0, 0.0, -60.0)
  tab.finger_up()
  expect spot_of(tab, "Thaler") == "0 mm right and 77 mm back" and top_of_page(tab) == 0.0
}

test "by hand, a finger lets a coin go as it lands, and moves none" {
  tab = open_on_phone()
  tab.set_frame_rate(10)
  before = saved(tab)
  tab.press("h")
  wait(2850ms)
  slide(tab, 0.0, 0.0, 0.0, 0.0)
  expect tab.texts(css(".notice")) == ["Let go on bar 1, beat 3."]

  // The finger is still down when the take stops.
  tab.press("escape")
  tab.finger_up()
  expect saved(tab) == before
}
