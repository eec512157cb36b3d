import test_tabs { BrowserTab, css, role, wait }
import ../helpers {
  center_the_ducat, lasting_florin, open_muted, open_piece, open_whole_purse, open_with,
  play_through, tossed,
}

with test_tabs

fn drawn(tab: BrowserTab, selector: Str) -> Text { tab.attribute(css(selector), "d") else "" }

test "the bells stand on the piece's target beats" {
  tab = open_muted()
  open_piece(tab, 2)
  expect tab.count(css(".target")) == 2 and tab.count(css(".unfilled")) == 2

  // Beats 6 and 9, of 15.
  expect (tab.attribute(role(:img, "Bell on bar 3, beat 1"), "style") else "").contains("left: 40%")
  expect (tab.attribute(role(:img, "Bell on bar 4, beat 1"), "style") else "").contains("left: 60%")

  // Coins can land until beat 2.
  expect (tab.attribute(css(".window"), "style") else "").contains("width: 13.3")
}

test "a hairpin runs from the landing to the expected ending" {
  tab = open_muted()
  open_piece(tab, 2)
  tab.click("Add the Heller")
  tab.type("Lands on", "1")

  // 3 s is 600 ticks, which is 500 in the slack middle and 800 at the hoop.
  expect drawn(tab, ".hairpin") == "M 750 -7 L 150 0 L 750 7"
  expect tab.attribute(css(".leeway"), "x") == "650"
    and tab.attribute(css(".leeway"), "width") == "300"
}

test "an ending is marked when it's heard, with its miss and its points" {
  tab = open_muted()
  center_the_ducat(tab, 680)
  tab.click("Release")
  wait(4800ms)
  expect tab.count(css(".verdict, .ending, .claimed")) == 0
  expect tab.texts(css(".notice")) == ["Listen…"]
  wait(100ms)
  expect drawn(tab, ".ending") == "M 850 -9 v 18" and drawn(tab, ".miss") == "M 850 0 H 900"
  expect (tab.attribute(css(".rattle"), "points") else "").contains(" 850,-8.0 850,8.0 ")
  expect tab.texts(css(".verdict > *")) == ["0.25 s early", "71"]
  expect tab.count(css(".target.claimed")) == 1 and tab.count(css(".target.perfect")) == 0
  expect tab.texts(css(".reception, .notice strong")) == ["Polite applause.", "71 points"]
  expect tab.is_visible(role(:img, "1 star"))

  tab.click("More spin")
  expect tab.texts(css(".reception, .notice strong")) == ["Before your changes:", "71 points"]
}

test "a perfect take earns three stars, and leads on to the next piece" {
  tab = open_muted()
  center_the_ducat(tab, 720)
  tab.click("Release")
  wait(5200ms)
  expect tab.count(css(".target.perfect")) == 1 and tab.is_visible(role(:img, "3 stars"))
  tab.click("Next piece")
  expect tab.texts(css(".notice")) == ["Each bell needs a coin, so add 2 more."]
}

test "the first coin to fall takes the only bell, and the spare one halves the score" {
  tab = open_muted()
  center_the_ducat(tab, 720)
  tab.click("Add the Florin")
  tab.type("Spin", "1000")
  for _ in 0..6 { tab.press_in("Florin's landing spot", "left") }
  expect tab.texts(css(".notice")) == ["There are more coins than bells, so put 1 back."]
  tab.set_frame_rate(4)
  tab.click("Release")
  wait(15s)
  expect tab.texts(css(".miss-by")) == ["On the beat!", "No beat left"]
  expect tab.texts(css(".notice strong")) == ["50 points"] and not tab.is_visible("Next piece")
}

test "a take that's stopped before its last coin is down has no score" {
  tab = open_muted()
  tab.click("Release")
  wait(2s)
  tab.click("Stop")
  wait(10s)
  expect tab.texts(css(".notice")) == ["Make each coin fall silent on a bell."]
}

test "the encore's bells are the player's to hang, and are kept, but its scores aren't" {
  tab = open_muted()
  open_piece(tab, 9)
  expect tab.is_disabled("Hang a bell on bar 2, beat 3")
  for bar in 3..=8 { tab.click("Hang a bell on bar {bar}, beat 1") }
  expect tab.texts(css(".notice")) == ["Hang a bell for a coin to aim at."]
  tab.click("Hang a bell on bar 2, beat 3")
  tab.click("Add the Ducat")
  tab.reload()
  expect tab.count(css(".target")) == 1 and tab.is_visible(role(:img, "Bell on bar 2, beat 3"))

  center_the_ducat(tab, 600)
  play_through(tab)
  expect tab.texts(css(".notice strong")) == ["100 points"] and tab.count(css(".record")) == 0
}

test "an empty lane adds the smallest coin that's left" {
  tab = open_muted()
  open_piece(tab, 2)
  tab.click("Add the Heller")
  tab.click("Add a coin")
  expect tab.texts(css(".name span")) == ["Heller", "Kreuzer"] and tab.is_focused("Kreuzer's lane")
  expect not tab.is_visible("Add a coin")
}

test "a stopped take's verdict is marked for as long as the coins differ, and has no total" {
  tab = open_with(:partners, [tossed(:groschen, 900, x: 80), tossed(:heller, 400, x: -80)])
  tab.set_frame_rate(10)
  tab.click("Release")
  wait(3800ms)
  tab.type("Spin", "900")
  expect tab.is_visible("Release") and tab.texts(css(".heller .miss-by")) == ["2.43 s early"]
  expect tab.texts(css(".notice, .record")) == ["Before your changes"]
  tab.type("Spin", "400")
  expect tab.texts(css(".notice, .miss-by, .record"))
    == ["Make each coin fall silent on a bell.", "2.43 s early"]
}

test "however a take ends, a verdict on show is marked just when the coins or bells have changed" {
  set_time_limit(3m)
  tab = open_with(:encore, [tossed(:groschen, 500, x: 80), tossed(:heller, 400, x: -80)])
  tab.set_frame_rate(4)
  if each(false, true) {
    tab.press("h")
    wait(3s)
  }

  // By these times, no coin is down, the Heller is, and both are.
  tab.press("space")
  wait(each(1s, 3200ms, 7s))
  tab.press("escape")
  expect not tab.has_text(css(".notice"), "Before your changes")
  tab.click(each("More spin", "Put back", "Add the Ducat", "Hang a bell on bar 3, beat 1"))
  expect tab.has_text(css(".notice"), "Before your changes") == (tab.count(css(".verdict")) > 0)
}

test "every bar shows its number, and no bell covers one or another bell, at any width" {
  set_time_limit(2m)
  tab = open_muted()
  for (piece, bars) in [(3, 5), (7, 7), (8, 8), (9, 8)] {
    open_piece(tab, piece)
    for width in [320, 390, 840, 1280] {
      tab.resize(width, 800)
      expect tab.texts(css(".downbeat")) == List.filled_by(bars, bar => "{bar + 1}")
      boxes = tab.bounding_boxes(css(".downbeat span, .target svg"))
      for i, box in boxes { expect not boxes[..i].any(other => other.overlaps(box)) }
    }
  }
}

test "on a phone, a lane shows its verdict, its knocks and its points, all within the lane" {
  set_time_limit(2m)
  tab = open_whole_purse()
  play_through(tab)
  expect tab.texts(css(".thaler .verdict > *")) == ["8.30 s early", "3 knocks", "0"]
  lane = tab.bounding_box(css(".lane.thaler"))
  for part in [".miss-by", "small", "b"] {
    box = tab.bounding_box(css(".thaler .verdict {part}"))
    expect box.width > 0.0 and box.x + box.width <= lane.x + lane.width
    expect lane.y <= box.y and box.y + box.height <= lane.y + lane.height
  }
}

test "a rattle is marked as running on once it has outlasted the score" {
  tab = open_with(:first_spin, [lasting_florin])
  tab.set_frame_rate(10)
  tab.click("Release")
  wait(9500ms)
  expect tab.count(css(".running-on")) == 0
  wait(300ms)
  expect tab.texts(css(".florin .running-on")) == ["runs on →"]
  wait(3s)
  expect tab.texts(css(".running-on, .miss-by")) == ["runs on →", "5.82 s late"]
}

test "a rattle that ends within the score isn't marked, though another runs on" {
  tab = open_with(:first_spin, [lasting_florin, tossed(:kreuzer, 300, x: -105)])
  play_through(tab)
  expect tab.count(css(".running-on")) == 1 and tab.count(css(".florin .running-on")) == 1
}

test "a result and its buttons take no more room than the advice did, at any width" {
  set_time_limit(2m)
  tab = open_with(:first_spin, [tossed(:ducat, 720)])
  tab.resize(each(390, 1000, 1160), 800)
  before = tab.bounding_box(css(".podium")).height
  play_through(tab)
  expect tab.is_visible("Next piece") and tab.bounding_box(css(".podium")).height == before
}
