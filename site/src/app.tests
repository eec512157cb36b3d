import test_tabs { BrowserTab, css, open_tab }
import ./helpers {
  Save, drumhead, open_muted, open_piece, open_saved, open_with, play_through, tossed,
}
import ./progress { Best }
import ./rules/pieces { Piece }

with test_tabs

test "the first piece opens with a coin on the drum" {
  tab = open_tab("/")
  expect tab.count(css(".coin")) == 1 and tab.count(css(".coin.ducat")) == 1
}

test "README.md's first take goes just as it's shown" {
  set_time_limit(2m)
  tab = open_muted()
  expect tab.texts(css(".desk h2, h3")) == ["First Spin", "Ducat"] and tab.value("Spin") == "500"
  expect_take(tab, "0.81 s early", points: 0, stars: 0)
  tab.type("Spin", "600")
  expect_take(tab, "0.12 s early", points: 90, stars: 2)
  for _ in 0..4 { tab.click("More spin") }
  expect tab.value("Spin") == "620"
  expect_take(tab, "On the beat!", points: 100, stars: 3)
}

fn expect_take(tab: BrowserTab, verdict: Str, points: Int, stars: Int) {
  play_through(tab)
  expect tab.texts(css(".miss-by")) == [verdict.text()]
  expect tab.texts(css(".notice strong")) == ["{points} points"]
  expect tab.count(css(".notice .earned")) == stars
}

test "the fullest piece fits a phone, with its result" {
  set_time_limit(2m)
  tab = open_muted()
  tab.resize(360, 740)
  open_piece(tab, 8)
  for coin in ["Heller", "Kreuzer", "Ducat", "Groschen", "Florin", "Thaler"] {
    tab.click("Add the {coin}")
  }

  play_through(tab)
  expect tab.count(css(".verdict")) == 6
  expect not tab.overflows_horizontally(css("html, .program, .purse"))
}

test "nothing that's pressed at random breaks the page" {
  set_time_limit(3m)
  tab = open_tab("/")
  tab.set_frame_rate(5)
  tab.run_random_steps(80)
  expect tab.is_visible("Coins on a Snare")
}

test "at 1366 by 768, a study's drum, controls and six lanes are in sight, and no button moves" {
  set_time_limit(3m)
  tab = open_muted()
  tab.resize(1366, 768)

  // These are the pieces that allow six coins, and their hints differ in length.
  open_piece(tab, each(7, 8, 9))
  for coin in ["Heller", "Kreuzer", "Ducat", "Groschen", "Florin", "Thaler"] {
    tab.click("Add the {coin}")
  }

  play_through(tab)
  buttons = tab.bounding_boxes(css(".desk button, .podium button"))
  tab.click("Study")
  expect tab.count(css(".lane")) == 6
  for box in tab.bounding_boxes(css(".marquee, .drum, .transport, .podium, .lane")) {
    expect box.y >= 0.0 and box.y + box.height <= 768.0
  }

  expect tab.bounding_boxes(css(".desk button, .podium button")) == buttons
}

const widths = [320, 360, 390, 430, 700, 840, 1024, 1366]

// Changes the coin and changes it back, in windows of every size, at the page's top and its bottom.
fn expect_still_drum(tab: BrowserTab, coin: Str) {
  for width in widths {
    tab.resize(width, if width < 840 { 800 } else { 600 })
    for scroll in [-2000.0, 2000.0] {
      tab.focus("{coin}'s landing spot")
      tab.scroll_by(css(".podium"), 0.0, scroll)
      drum = tab.bounding_box(drumhead())
      for key in ["right", "left"] {
        tab.press(key)
        expect tab.bounding_box(drumhead()) == drum
      }
    }
  }
}

test "in any piece and window, and whatever its bests, changing a coin leaves the drum still" {
  set_time_limit(3m)
  piece = each(Piece.all[..8])
  coin = pieces.purse(piece)[0]
  best = Best { points: 100, tosses: [tossed(coin, 600)] }
  save = Save.of(piece, best.tosses, best: best, by_hand: each(0, 100))
  expect_still_drum(open_saved(save.text()), coin.label)
}

test "after a take, whatever the audience made of it, changing a coin leaves the drum still" {
  set_time_limit(3m)
  tab = open_with(:first_spin, [tossed(:ducat, each(400, 680, 700, 710, 720))])
  play_through(tab)
  expect_still_drum(tab, "Ducat")
}
