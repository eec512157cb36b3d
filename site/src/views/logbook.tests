import test_tabs { BrowserTab, css, wait }
import ../helpers {
  lasting_florin, middle_ducat, moment_of, open_whole_purse, open_with, play_through,
  study_cutting_in, study_stopped_partners, tossed,
}

with test_tabs

fn lines(tab: BrowserTab) -> List<Text> { tab.texts(css(".logbook li")) }

const cutting_in_lines: List<Text> = [
  "0.00 s: Florin lands at 320 rpm",
  "0.00 s: Thaler lands at 755 rpm",
  "2.09 s: Florin and Thaler knock",
  "2.22 s: Florin falls, 0.97 s sooner than alone",
  "4.30 s: Thaler knocks the fallen Florin",
  "6.72 s: Thaler falls, 1.45 s sooner than alone",
]

test "a study lists its events, and a line, Previous and Next go to them" {
  tab = study_cutting_in()
  expect lines(tab) == cutting_in_lines
  tab.press_in("Previous", "enter")
  expect moment_of(tab) == "0.00 s, bar 1, beat 1"
  tab.click("Next")
  expect moment_of(tab) == "2.09 s, bar 1, beat 3"
  tab.click("Next")
  expect moment_of(tab) == "2.22 s, bar 1, beat 3"
  expect tab.texts(css(".latest, .logbook [aria-current=true]"))
    == [cutting_in_lines[3], cutting_in_lines[3]]

  tab.click(cutting_in_lines[4])
  expect moment_of(tab) == "4.30 s, bar 2, beat 3" and tab.count(css(".thaler .knock")) == 2
  tab.type("Moment", "1500")
  tab.press_in("Next", "enter")
  expect moment_of(tab) == "7.50 s, bar 4, beat 2"
  tab.click("Previous")
  expect moment_of(tab) == "6.72 s, bar 3, beat 3"
  expect tab.texts(css(".notice strong")) == ["100 points"]
}

test "the house's take lists all its events, however soon it's opened" {
  tab = open_with(:cutting_in, [])
  tab.set_frame_rate(4)
  tab.click("Show me")
  wait(2s)
  tab.click("Study")
  expect lines(tab) == cutting_in_lines
}

test "a stopped take lists nothing after its stop, and keeps the lines of a coin that's put back" {
  tab = study_stopped_partners()
  told: List<Text> = [
    "0.00 s: Kreuzer lands at 800 rpm",
    "0.75 s: Ducat lands at 800 rpm",
    "3.37 s: Kreuzer and Ducat knock",
    "3.93 s: Kreuzer falls, 0.42 s sooner than alone",
  ]
  expect lines(tab) == told
  tab.click("Select the Kreuzer")
  tab.click("Put back")
  expect lines(tab).is_empty()
  tab.press("s")
  expect lines(tab) == told
}

test "by hand, a coin's landing is listed when it was let go, and not at all if it wasn't" {
  tab = open_with(:first_spin, [middle_ducat])
  tab.set_frame_rate(20)
  tab.press("h")
  wait(3150ms)
  tab.press("s")
  expect lines(tab).is_empty() and tab.texts(css(".latest")) == ["No coin has landed yet."]

  tab.press("h")
  wait(3150ms)
  tab.press("space")
  wait(8s)
  tab.press("s")
  expect lines(tab)
    == ["0.30 s: Ducat lands at 400 rpm", "2.80 s: Ducat falls, just as it would alone"]
}

test "a study follows a rattle that runs on past the score" {
  tab = open_with(:first_spin, [lasting_florin])
  play_through(tab)
  tab.click("Study")
  expect tab.texts(css(".end")) == ["11.25 s"]
  tab.click("Next")
  expect moment_of(tab) == "10.32 s, bar 5, beat 2" and tab.count(css(".fallen.florin")) == 1
  expect tab.texts(css(".running-on, .miss-by")) == ["runs on →", "5.82 s late"]
}

test "on a phone, the drum stays in sight as Next steps through the events" {
  set_time_limit(2m)
  tab = open_whole_purse()
  play_through(tab)
  tab.tap("Study")
  expect lines(tab).size == 17
  for seconds in ["2.90", "2.97", "3.00", "3.10"] {
    tab.tap("Next")
    expect moment_of(tab).starts_with("{seconds} s")

    // A page scrolls by whole pixels.
    for box in tab.bounding_boxes(css(".drum, .transport *")) {
      expect box.y > -1.0 and box.y + box.height <= 664.0
    }
  }

  expect tab.texts(css(".latest")) == ["3.10 s: Florin knocks the fallen Heller"]
  expect not tab.overflows_horizontally(css("html, .podium, .transport"))
}

test "beside the drum, the list scrolls to keep the latest event in view" {
  set_time_limit(2m)
  tab = open_whole_purse()
  play_through(tab)
  tab.resize(1280, 720)
  tab.click("Study")
  for tick in ["3000", "0"] {
    tab.type("Moment", tick)
    (list, line) =
      (tab.bounding_box(css(".logbook ol")), tab.bounding_box(css(".logbook [aria-current=true]")))
    expect list.y - 1.0 <= line.y and line.y + line.height <= list.y + list.height + 1.0
    expect list.y + list.height <= tab.bounding_box(css(".paper")).y
  }
}

test "a study opens with the drum and its controls on one screen, wherever the page was scrolled to" {
  set_time_limit(3m)
  tab = open_with(:cutting_in, [], is_phone: true)
  (width, height) = each((390, 664), (320, 568))
  tab.resize(width, height)
  tab.set_frame_rate(4)
  tab.click("Show me")
  wait(8s)
  tab.scroll_by(css(".podium"), 0.0, each(-2000.0, 2000.0))
  wait(1s)
  tab.press("s")
  for box in tab.bounding_boxes(css(".drum, .transport *")) {
    expect box.y > -1.0 and box.y + box.height <= F64(height)
  }

  expect not tab.overflows_horizontally(css("html, .podium, .podium button, .transport"))
}

test "a coin that lands on one that's moving away knocks it" {
  tab = open_with(:cutting_in, [
    tossed(:florin, 505, x: -24, y: 2, turning: :counter, landing: 300),
    tossed(:thaler, 750, x: -20, y: 6, landing: 150),
  ])
  play_through(tab)
  expect tab.texts(css(".miss-by, .verdict small"))
    == ["1.60 s late", "1 knock", "1.72 s early", "1 knock"]
  expect [".florin .knock", ".thaler .knock", ".scuff"].all(mark => tab.count(css(mark)) == 1)
  tab.click("Study")
  expect lines(tab) == [
    "0.75 s: Thaler lands at 750 rpm",
    "1.50 s: Florin lands at 505 rpm",
    "1.51 s: Florin and Thaler knock",
    "3.85 s: Florin falls, 2.28 s sooner than alone",
    "5.04 s: Thaler falls, 3.46 s sooner than alone",
  ]
}

test "coins that meet with no blow keep their later knocks, and their points" {
  tab = open_with(:cutting_in, [
    tossed(:florin, 600, x: 20),
    tossed(:thaler, 800, x: 30, landing: 150),
  ])
  play_through(tab)
  expect tab.texts(css(".miss-by, .verdict small, .notice strong"))
    == ["50 points", "1.27 s late", "3 knocks", "On the beat!", "4 knocks"]
  tab.click("Study")
  expect lines(tab).filter(line => line.contains("knock")).map(line => line.cut(':').0.text())
    == ["0.76 s", "1.22 s", "3.52 s", "5.11 s"]
}
