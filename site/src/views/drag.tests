import test_tabs { BrowserTab, css, wait }
import ../helpers {
  Save, drumhead, on_page, open_saved, open_with, play_through, point_at_mm, slide, spot_of, tossed,
  whole_page,
}
import ../progress { Best }
import ../rules/pieces { Piece }

with test_tabs

// Drags the coin that's at this place on the head 10 px straight right, with the page at its top.
fn nudge_right(tab: BrowserTab, x_mm: F64, y_mm: F64) {
  tab.scroll_by(css(".podium"), 0.0, -2000.0)
  drum = tab.bounding_box(drumhead())
  slide(tab, x_mm, y_mm, 10.0, 0.0)
  tab.finger_up()
  expect tab.bounding_box(drumhead()) == drum
}

test "the first drag after a best take goes straight" {
  tab = open_with(:first_spin, [tossed(:ducat, 700)], is_phone: true)
  play_through(tab)
  expect tab.texts(css(".record")) == ["Best 89"]
  nudge_right(tab, 0.0, 0.0)
  expect spot_of(tab, "Ducat") == "8 mm right and 0 mm forward"
}

test "so it does under a long title, where the best is then in sight to go back to" {
  set_time_limit(2m)
  (width, height, by_hand) = each((375, 667, 100), (320, 568, 0))
  tosses = [
    tossed(:kreuzer, 760, x: 17, y: 78),
    tossed(:groschen, 985, x: 58, y: -67, landing: 300),
    tossed(:thaler, 890, x: -70, y: -46, landing: 300),
  ]
  tab = open_saved(Save.of(:long_goodbye, tosses, by_hand: by_hand).text(), is_phone: true)
  tab.resize(width, height)
  play_through(tab)
  expect tab.texts(css(".notice strong")) == ["100 points"]
  nudge_right(tab, 17.0, 78.0)
  expect spot_of(tab, "Kreuzer")
    == "{if width == 375 { 26 } else { 27 }} mm right and 78 mm forward"
  button = tab.bounding_box("Go back to my best")
  expect button.x + button.width <= F64(width) and 0.0 <= button.y < F64(height) - button.height
  tab.tap("Go back to my best")
  expect spot_of(tab, "Kreuzer") == "17 mm right and 78 mm forward"
}

const widths = [320, 360, 390, 430, 700, 840, 1024, 1366]

// Changes the coin and changes it back, in windows of every size, at the page's top and its bottom.
fn expect_still_drum(tab: BrowserTab, coin: Str) {
  for width in widths {
    tab.resize(width, if width < 840 { 800 } else { 600 })
    for scroll in [-2000.0, 2000.0] {
      tab.focus("{coin}'s landing spot")
      tab.scroll_by(css(".podium"), 0.0, scroll)
      drum = tab.bounding_box(drumhead())
      for key in ["right", "left"] {
        tab.press(key)
        expect tab.bounding_box(drumhead()) == drum
      }
    }
  }
}

test "in any piece and window, and whatever its bests, changing a coin leaves the drum still" {
  set_time_limit(3m)
  piece = each(Piece.all[..8])
  coin = pieces.purse(piece)[0]
  best = Best { points: 100, tosses: [tossed(coin, 600)] }
  save = Save.of(piece, best.tosses, best: best, by_hand: each(0, 100))
  expect_still_drum(open_saved(save.text()), coin.label)
}

test "so it does after a take, whatever the audience made of it" {
  set_time_limit(3m)
  tab = open_with(:first_spin, [tossed(:ducat, each(400, 680, 700, 710, 720))])
  play_through(tab)
  expect_still_drum(tab, "Ducat")
}

test "if the drum does move during a drag, the coin still goes only as far as the pointer" {
  tab = open_with(:first_spin, [tossed(:ducat, 700)])
  tab.resize(390, 664)
  point_at_mm(tab, 0.0, 0.0)
  tab.pointer_down()
  (drum, (x, y)) = (tab.bounding_box(drumhead()), on_page(tab, 0.0, 0.0))
  tab.scroll_by(drumhead(), 0.0, 40.0)
  wait(1s)
  expect tab.bounding_box(drumhead()).y == drum.y - 40.0
  tab.point_at(whole_page(), x + 10.0, y + 40.0)
  tab.pointer_up()
  expect spot_of(tab, "Ducat") == "8 mm right and 0 mm forward"
}
