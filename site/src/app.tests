import test_tabs { css, open_tab }
import ./helpers { open_muted, open_piece, play_through }

with test_tabs

test "the first piece opens with a coin on the drum" {
  tab = open_tab("/")
  expect tab.count(css(".coin")) == 1 and tab.count(css(".coin.ducat")) == 1
}

test "the fullest piece fits a phone, with its result" {
  set_time_limit(2m)
  tab = open_muted()
  tab.resize(360, 740)
  open_piece(tab, 8)
  for coin in ["Heller", "Kreuzer", "Ducat", "Groschen", "Florin", "Thaler"] {
    tab.click("Add the {coin}")
  }

  play_through(tab)
  expect tab.count(css(".verdict")) == 6
  expect not tab.overflows_horizontally(css("html, .program, .purse"))
}

test "nothing that's pressed at random breaks the page" {
  set_time_limit(3m)
  tab = open_tab("/")
  tab.set_frame_rate(5)
  tab.run_random_steps(80)
  expect tab.is_visible("Coins on a Snare")
}

test "at 1366 by 768, a study's drum, controls and six lanes are in sight, and no button moves" {
  set_time_limit(3m)
  tab = open_muted()
  tab.resize(1366, 768)

  // These are the pieces that allow six coins, and their hints differ in length.
  open_piece(tab, each(7, 8, 9))
  for coin in ["Heller", "Kreuzer", "Ducat", "Groschen", "Florin", "Thaler"] {
    tab.click("Add the {coin}")
  }

  play_through(tab)
  buttons = tab.bounding_boxes(css(".desk button, .podium button"))
  tab.click("Study")
  expect tab.count(css(".lane")) == 6
  for box in tab.bounding_boxes(css(".marquee, .drum, .transport, .podium, .lane")) {
    expect box.y >= 0.0 and box.y + box.height <= 768.0
  }

  expect tab.bounding_boxes(css(".desk button, .podium button")) == buttons
}
