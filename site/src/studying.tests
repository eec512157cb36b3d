import test_tabs { BrowserTab, css, open_tab, wait }
import ./helpers {
  cutting_florin, cutting_thaler, drumhead, middle_ducat, moment_of, open_piece, open_with,
  play_through, saved_text, study_cutting_in, study_stopped_partners,
}

with test_tabs

fn is_studying(tab: BrowserTab) -> Bool { tab.is_visible("Moment") }

test "Study is off until a take has reached its first beat" {
  tab = open_with(:cutting_in, [cutting_florin, cutting_thaler])
  tab.set_frame_rate(20)
  expect tab.is_disabled("Study")
  tab.click(each("Release", "Show me"))
  wait(500ms)
  tab.press("s")
  expect tab.is_disabled("Study") and not is_studying(tab) and tab.is_visible("Stop")
  wait(200ms)
  tab.click("Study")
  expect is_studying(tab) and not tab.is_visible("Stop")
}

test "starting a take replaces the last one, even if it's stopped before its first beat" {
  tab = study_cutting_in()
  tab.click("Release")
  wait(300ms)
  tab.click("Stop")
  expect tab.is_disabled("Study") and tab.count(css(".verdict")) == 0
}

test "a study opens at the first beat, runs to the last chord, and keeps the total on show" {
  tab = study_cutting_in()
  expect moment_of(tab) == "0.00 s, bar 1, beat 1" and tab.texts(css(".end")) == ["9.00 s"]
  expect tab.count(css(".verdict, .knock, .ring, .fallen")) == 0
  expect tab.texts(css(".notice strong")) == ["100 points"]

  tab.type("Moment", "444")
  expect tab.count(css(".fallen.florin")) == 1 and tab.count(css(".thaler .knock")) == 1
  expect tab.texts(css(".callout, .florin .miss-by, .thaler .verdict"))
    == ["On the beat!", "On the beat!"]
  tab.press_in("Moment", "left")
  expect moment_of(tab) == "2.17 s, bar 1, beat 3"
  expect tab.count(css(".ripples.florin")) == 1 and tab.count(css(".verdict, .fallen")) == 0
  for _ in 0..2 { tab.press("right") }
  expect moment_of(tab) == "2.27 s, bar 2, beat 1"
  expect tab.texts(css(".notice strong")) == ["100 points"]
}

test "after Escape or Study again, the page and the save are as they were" {
  tab = open_with(:cutting_in, [cutting_florin, cutting_thaler])
  play_through(tab)
  before = (tab.screen(), saved_text(tab))
  tab.press("s")
  tab.type("Moment", "500")
  tab.press(each("escape", "s"))
  expect tab.texts(css(".miss-by")) == ["On the beat!", "On the beat!"]
  expect (tab.screen(), saved_text(tab)) == before
}

test "changing a coin or starting a take ends a study, and selecting a coin doesn't" {
  tab = study_cutting_in()
  tab.click("Select the Florin")
  tab.click("Thaler's lane")
  expect is_studying(tab) and tab.texts(css("h3")) == ["Thaler"]
  tab.click(each("More spin", "Put back", "Release", "By hand", "Show me"))
  expect not is_studying(tab)
}

test "a reload or another piece keeps no take to study" {
  tab = study_cutting_in()
  if each(true, false) {
    tab.reload()
  } else {
    for number in [1, 4] { open_piece(tab, number) }
  }

  expect not is_studying(tab) and tab.is_disabled("Study")
}

test "a take that's stopped for a study runs no further, and is shown as it was played" {
  tab = study_stopped_partners()
  expect moment_of(tab) == "4.50 s, bar 3, beat 1" and tab.texts(css(".end")) == ["4.50 s"]
  tab.press_in("Moment", "right")
  wait(3s)
  expect moment_of(tab) == "4.50 s, bar 3, beat 1"
  expect tab.texts(css(".notice, .record")) == ["This take was stopped early, so it has no total."]

  tab.click("Select the Kreuzer")
  tab.click("Put back")
  tab.press("s")
  expect tab.count(css(".coin")) == 2 and tab.texts(css(".name span")) == ["Kreuzer", "Ducat"]
  expect tab.texts(css(".notice, .end")) == ["Before your changes", "4.50 s"]
  tab.click("Kreuzer's lane")
  expect tab.is_visible("Add the Kreuzer") and is_studying(tab)
}

test "a take that's stopped once its last coin is down is studied to its last chord" {
  tab = open_with(:first_spin, [middle_ducat])
  tab.set_frame_rate(10)
  tab.click("Release")
  wait(3600ms)
  tab.press("s")
  expect moment_of(tab) == "3.00 s, bar 2, beat 2" and tab.texts(css(".end")) == ["6.75 s"]
}

test "a change from another tab marks the study, and leaves it open" {
  tab = study_cutting_in()
  open_tab("/").click("Put back")
  expect tab.texts(css(".reception, .notice strong")) == ["Before your changes:", "100 points"]
  expect tab.count(css(".lane")) == 2
}

test "the house's take is studied whole, with no total, and then the player's is back" {
  tab = open_with(:cutting_in, [cutting_florin])
  play_through(tab)
  before = (tab.screen(), saved_text(tab))
  tab.click("Show me")
  wait(2s)
  tab.click("Study")
  expect tab.texts(css(".end")) == ["9.00 s"] and tab.value("Moment") != "0"
  tab.type("Moment", "1800")
  expect tab.texts(css(".notice, .miss-by"))
    == ["This is how the house plays it.", "On the beat!", "On the beat!"]
  tab.press("escape")
  expect tab.texts(css(".notice strong, .miss-by")) == ["0 points", "0.94 s late"]
  expect (tab.screen(), saved_text(tab)) == before
}

test "in a study, a press on the drum or the score changes no coin or bell" {
  set_time_limit(2m)
  tab = open_with(:encore, [middle_ducat])
  tab.set_frame_rate(4)
  tab.click("Release")
  wait(2s)
  tab.press("s")
  before = saved_text(tab)
  for part in [".head", ".sheet"] {
    box = tab.bounding_box(css(part))
    for (x, y) in [(0.05, 0.4), (0.3, 0.1), (0.2, 0.2), (0.5, 0.42), (0.6, 0.6)] {
      tab.point_at(css(part), x * box.width, y * box.height)
      tab.pointer_down()
      tab.point_at(css(part), x * box.width + 5.0, y * box.height)
      tab.pointer_up()
      expect saved_text(tab) == before and is_studying(tab)
    }
  }
}

test "a drag that began before the study changes no coin in it" {
  tab = open_with(:first_spin, [middle_ducat])
  play_through(tab)
  part = css(each(".head", ".staff"))
  box = tab.bounding_box(part)
  tab.point_at(part, box.width / 2.0, box.height * 0.42)
  tab.pointer_down()
  tab.press("s")
  before = saved_text(tab)
  tab.point_at(drumhead(), 100.0, 258.0)
  tab.pointer_up()
  expect saved_text(tab) == before and is_studying(tab)
}

// All that's drawn of a take, on the drum and on the score.
fn picture(tab: BrowserTab) -> Text {
  var drawn = tab.texts(css(".callout, .verdict")).join(",")
  for part in [
    ".held", ".fallen", ".ripples", ".spark", ".scuff", ".splash", ".knock", ".claimed", ".ringing",
  ] {
    drawn.add(" {tab.count(css(part))}")
  }

  for coin in ["florin", "thaler"] {
    for (part, name) in [(".face", "transform"), ("polyline", "points"), (".rattle", "points")] {
      drawn.add(tab.attribute(css(".{coin} {part}"), name) else "")
    }
  }

  drawn
}

test "by hand or not, each moment of a study shows just what the take had then" {
  set_time_limit(2m)
  tab = open_with(:cutting_in, [cutting_florin, cutting_thaler])
  tab.set_frame_rate(4)
  is_by_hand = each(false, true)
  tab.click(if is_by_hand { "By hand" } else { "Release" })

  // This is tick 30, and there's a frame every 50 ticks. By hand, the coins go at tick 50.
  wait(if is_by_hand { 3000ms } else { 750ms })
  var seen = List<Text>()
  for frame in 0..30 {
    seen.push(picture(tab))
    wait(100ms)
    if is_by_hand and frame == 0 { tab.press("space") }
    wait(150ms)
  }

  tab.press("s")
  for frame in [29, 0, 9, 8, 17, 1, 27, 10] {
    tab.type("Moment", "{30 + 50 * frame}")
    expect picture(tab) == seen[frame]
  }
}

test "Play goes on from the moment within 0.6 s, pauses at the end, and then starts over" {
  set_time_limit(2m)
  tab = study_cutting_in()
  tab.set_frame_rate(20)
  tab.type("Moment", "1500")
  tab.click("Play")
  wait(500ms)
  expect tab.value("Moment") == "1500" and tab.is_visible("Pause")
  wait(100ms)
  expect tab.value("Moment") == "1510"
  wait(1400ms)
  expect tab.value("Moment") == "1790" and tab.is_visible("Pause")
  wait(1s)
  expect moment_of(tab) == "9.00 s, bar 5, beat 1"
  tab.click("Play")
  wait(1550ms)
  expect moment_of(tab) == "1.00 s, bar 1, beat 2"
}

test "Pause, Space, or choosing another moment pauses a study" {
  set_time_limit(2m)
  tab = study_cutting_in()
  tab.press_in("Moment", "space")
  wait(1s)
  match each(0..5) {
    0 => tab.click("Pause")
    1 => tab.press("space")
    2 => tab.press("left")
    3 => tab.click("Next")
    else => tab.click(css(".scrubber"))
  }

  paused_at = moment_of(tab)
  wait(1s)
  expect tab.is_visible("Play") and moment_of(tab) == paused_at and tab.value("Moment") != "0"
}

test "playing a stopped take pauses at its stop, and earns no total and no best" {
  set_time_limit(2m)
  tab = study_stopped_partners()
  tab.set_frame_rate(4)
  before = saved_text(tab)
  tab.click("Play")
  expect moment_of(tab) == "0.00 s, bar 1, beat 1"
  wait(12s)
  expect moment_of(tab) == "4.50 s, bar 3, beat 1" and tab.is_visible("Play")
  expect tab.count(css(".notice strong, .record")) == 0 and saved_text(tab) == before
}

test "playing the house's take to its end earns no stars" {
  set_time_limit(2m)
  tab = open_with(:cutting_in, [cutting_florin])
  play_through(tab)
  before = saved_text(tab)
  tab.click("Show me")
  wait(2s)
  tab.click("Study")
  tab.click("Play")
  wait(10s)
  expect moment_of(tab) == "9.00 s, bar 5, beat 1" and tab.count(css(".notice strong")) == 0
  tab.press("escape")
  expect tab.texts(css(".notice strong, .miss-by")) == ["0 points", "0.94 s late"]
  expect tab.count(css(".earned")) == 0 and saved_text(tab) == before
}

test "Space plays a take by hand with no count-in, and then pauses it and lets no coin go" {
  set_time_limit(2m)
  tab = open_with(:first_spin, [middle_ducat])
  tab.set_frame_rate(20)
  tab.click("By hand")
  wait(3150ms)
  tab.press("space")
  wait(8s)
  tab.press("s")
  tab.press("space")
  wait(750ms)
  tab.press("space")
  wait(1s)
  expect moment_of(tab) == "0.20 s, bar 1, beat 1"
  expect tab.count(css(".coin.held")) == 1 and tab.count(css(".count")) == 0
}

test "a take by hand is studied just the same after Show me" {
  set_time_limit(2m)
  tab = open_with(:first_spin, [middle_ducat])
  tab.set_frame_rate(20)
  tab.click("By hand")
  wait(3150ms)
  tab.press("space")
  wait(8s)
  var poses = List<Text?>()
  for is_after_show_me in [false, true] {
    if is_after_show_me {
      tab.click("Show me")
      wait(9s)
    }

    tab.click("Study")
    expect tab.texts(css(".logbook li"))
      == ["0.30 s: Ducat lands at 400 rpm", "2.80 s: Ducat falls, just as it would alone"]
    tab.type("Moment", "50")
    expect moment_of(tab).starts_with("0.25 s") and tab.count(css(".coin.held")) == 1
    poses.push(tab.attribute(css(".coin .face"), "transform"))
    tab.click("Study")
  }

  expect poses[0] is not none and poses[0] == poses[1]
}

test "a study that's ended while it plays opens again paused at its first beat" {
  set_time_limit(2m)
  tab = study_cutting_in()
  tab.click("Play")
  wait(2s)
  tab.press("escape")
  tab.press("s")
  wait(1s)
  expect moment_of(tab) == "0.00 s, bar 1, beat 1" and tab.is_visible("Play")
}

test "the help explains studying, and closing it with Escape leaves the study open" {
  tab = study_cutting_in()
  tab.click("How to play")
  expect tab.is_visible("Studying a take") and tab.is_visible("Study the latest take")
  expect tab.has_text(css(".help"), "What's still to come is in pencil")
  tab.press("escape")
  expect not tab.is_visible("Studying a take") and is_studying(tab)
}

test "one Escape ends a study, whichever of its controls has the pointer and the focus" {
  set_time_limit(2m)
  tab = study_cutting_in()
  control = each("Next", "Play", "Moment")
  tab.hover(control)
  tab.focus(control)
  wait(2s)
  tab.press("escape")
  expect not is_studying(tab)
}
