import test_tabs { BrowserTab, css, wait }
import ./helpers {
  center_the_ducat, cutting_florin, drumhead, open_muted, open_piece, open_with, play_through,
  tossed,
}

with test_tabs

// The first beat comes 0.6 s after Release.
test "a coin is held, spins, falls on time, and then goes back to its spot" {
  tab = open_muted()
  center_the_ducat(tab, 640)
  tab.click("Release")
  expect tab.count(css(".coin.held")) == 1
  wait(4550ms)
  expect tab.count(css(".ripples")) == 1 and tab.count(css(".fallen, .held, .callout")) == 0
  wait(100ms)
  expect tab.count(css(".ripples")) == 0 and tab.count(css(".fallen")) == 1
  expect tab.texts(css(".callout")) == ["0.50 s early"]
  wait(4s)
  expect tab.is_visible("Release") and tab.count(css(".ring")) == 1
  expect tab.count(css(".trail circle")) == 1
}

test "Stop ends a take, and Release begins again from the top" {
  tab = open_muted()
  center_the_ducat(tab, 720)
  tab.click("Release")
  wait(4s)
  tab.click("Stop")
  tab.click("Release")
  wait(4s)
  expect tab.count(css(".fallen")) == 0
  wait(1200ms)
  expect tab.texts(css(".callout")) == ["On the beat!"]
}

test "changing a coin stops the take, but selecting one doesn't" {
  tab = open_muted()
  tab.click("Release")
  wait(1s)
  tab.click("Select the Ducat")
  expect tab.is_visible("Stop")
  tab.click("More spin")
  expect tab.is_visible("Release")
}

test "opening another piece clears the drum, and there's nothing to release" {
  tab = open_muted()
  tab.click("Release")
  wait(1s)
  expect tab.count(css(".trail")) == 1
  open_piece(tab, 2)
  expect tab.count(css(".trail, .coin")) == 0 and tab.is_disabled("Release")
}

test "a take keeps time while its tab is hidden" {
  tab = open_muted()
  center_the_ducat(tab, 720)
  tab.click("Release")
  wait(1s)
  tab.hide()
  wait(4200ms)
  tab.show()
  wait(50ms)
  expect tab.count(css(".fallen")) == 1
}

test "a demonstration plays the house's coins, and leaves no score or change behind" {
  tab = open_muted()
  tab.set_frame_rate(4)
  tab.click("Show me")
  wait(6s)
  expect tab.count(css(".coin.kreuzer")) == 1 and tab.count(css(".coin.ducat")) == 0
  expect tab.texts(css(".name span, .miss-by")) == ["Kreuzer", "On the beat!"]
  expect tab.texts(css(".notice")) == ["This is how the house plays it."]
  wait(3s)
  expect tab.texts(css(".name span, .miss-by")) == ["Ducat"]
  expect tab.count(css(".trail, .claimed, .earned")) == 0
}

test "the player's take is back after a demonstration that ends, is stopped, or is begun again" {
  tab = open_with(:cutting_in, [cutting_florin])
  play_through(tab)
  before = tab.screen()
  expect tab.texts(css(".miss-by, .notice strong")) == ["0 points", "0.94 s late"]
  for _ in 0..each(1, 2) {
    tab.click("Show me")
    wait(8s)
    expect tab.texts(css(".miss-by, .notice strong")) == ["On the beat!", "On the beat!"]
  }

  if each(true, false) { tab.click("Stop") } else { wait(3s) }
  expect tab.screen() == before and tab.count(css(".earned")) == 0
}

test "a take that Show me interrupts comes back as far as it got, unless the piece has changed" {
  tab = open_with(:cutting_in, [cutting_florin])
  tab.set_frame_rate(4)
  tab.click("Release")
  wait(2s)
  tab.click("Show me")
  wait(11s)
  expect tab.count(css(".trail")) == 1 and tab.count(css(".verdict, .notice strong")) == 0
  tab.click("Show me")
  for number in [1, 4] { open_piece(tab, number) }
  expect tab.count(css(".trail")) == 0
}

// By hand, the first beat comes 2.85 s after the start. This ducat lasts 4.25 s, so it has to be
// let go 0.25 s after that.
fn start_by_hand() -> BrowserTab {
  tab = open_muted()
  center_the_ducat(tab, 680)
  tab.click("By hand")
  tab
}

test "by hand, a coin lands when it's let go, and the score is kept apart" {
  tab = start_by_hand()
  wait(1500ms)
  tab.click("Let go")
  expect tab.texts(css(".count, .notice")) == ["2", "Let go on bar 1, beat 1."]
  wait(1610ms)
  expect tab.count(css(".coin.held")) == 1
  tab.click("Let go")
  expect tab.count(css(".coin.held")) == 0
  wait(200ms)
  tab.click("Let go")
  wait(5s)
  expect tab.texts(css(".miss-by")) == ["On the beat!"]
  expect tab.texts(css(".record")) == ["By hand 100"] and tab.count(css("[role=tab] .earned")) == 3
  expect tab.texts(css(".reception")) == ["Bravissimo! They're on their feet."]

  // A worse try by hand doesn't replace it.
  tab.press("h")
  wait(9s)
  expect tab.texts(css(".record, .notice strong")) == ["By hand 100", "35 points"]
}

test "a coin that's let go just before the first beat is seen to drop onto it" {
  tab = start_by_hand()
  wait(2600ms)
  tab.click("Let go")
  expect tab.count(css(".coin.held")) == 1
  wait(150ms)
  expect tab.count(css(".coin.held, .ripples")) == 0
}

test "a coin that's never let go slips a beat after the last cue" {
  tab = start_by_hand()
  wait(9s)
  expect tab.texts(css(".miss-by")) == ["0.50 s late"]
}

test "the drumhead and the Enter key both let a coin go" {
  tab = start_by_hand()
  wait(3s)
  if each(true, false) { tab.press("enter") } else { tab.click(drumhead()) }
  expect tab.texts(css(".notice")) == ["Listen…"]
}

test "of two coins, the second falls first, and each has its own verdict before there's a score" {
  // The bells are at ticks 900 and 1350. The ducat ends at 1250, and the heller at 829.
  tab = open_with(:partners, [tossed(:ducat, 1000), tossed(:heller, 490, x: -100, landing: 300)])
  tab.set_frame_rate(10)
  tab.click("Release")
  wait(5500ms)
  expect tab.count(css(".fallen")) == 1 and tab.count(css(".fallen.heller, .ripples.ducat")) == 2
  expect tab.texts(css(".callout, .heller .verdict > *")) == ["0.36 s early", "0.36 s early", "56"]
  expect tab.count(css(".verdict")) == 1 and tab.count(css(".claimed")) == 1
  expect tab.texts(css(".notice, .record")) == ["Listen…"]

  wait(1700ms)
  expect tab.texts(css(".callout, .ducat .verdict > *")) == ["0.50 s early", "0.50 s early", "35"]
  expect tab.attribute(css(".ducat .miss"), "d") == "M 1250 0 H 1350"
  expect tab.attribute(css(".heller .miss"), "d") == "M 829 0 H 900"
  expect tab.texts(css(".record, .notice strong")) == ["Best 45", "45 points"]
}

test "moving one of the encore's bells stops the take, and it keeps no score by hand either" {
  tab = open_with(:encore, [tossed(:ducat, 720)])
  tab.set_frame_rate(10)
  tab.click("Release")
  tab.click("Hang a bell on bar 8, beat 1")
  expect tab.is_visible("Release")

  tab.press("h")
  wait(2850ms)
  tab.press("space")
  wait(5s)
  expect tab.texts(css(".notice strong")) == ["20 points"] and tab.count(css(".record")) == 0
}

test "a right click on Let go drops no coin, and a left click does" {
  tab = open_with(:partners, [
    tossed(:heller, 500, x: -80),
    tossed(:groschen, 500, x: 80, landing: 300),
  ])
  tab.set_frame_rate(10)
  tab.click("By hand")
  wait(2850ms)
  tab.right_click("Let go")
  expect tab.texts(css(".notice")) == ["Let go on bar 1, beat 1."]
  tab.click("Let go")
  expect tab.texts(css(".notice")) == ["Let go on bar 1, beat 3."]
}
