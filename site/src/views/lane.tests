import test_tabs { BrowserTab, css, wait }
import ../helpers {
  cutting_florin, lasting_florin, middle_ducat, moment_of, open_whole_purse, open_with,
  play_through, study_cutting_in, study_stopped_partners, tossed,
}

with test_tabs

// The paths of a lane's marks of one class, in the order that they're drawn.
fn marks(tab: BrowserTab, coin: Str, class: Str) -> List<Text> {
  List.filled_by(
    tab.count(css(".{coin} .{class}")),
    i => tab.attribute(css(".{coin} :nth-child({i + 1} of .{class})"), "d") else "",
  )
}

// The corners of a shape, each written as "tick,height".
fn corners(tab: BrowserTab, shape: Str) -> List<Text> {
  if tab.count(css(shape)) == 0 { return [] }
  (tab.attribute(css(shape), "points") else "").words().list().map(corner => "{corner}")
}

// The first and last ticks of a shape.
fn extent(tab: BrowserTab, shape: Str) -> (Int, Int)? {
  ticks = corners(tab, shape).filter_map(corner => corner.cut(',').0.to_int())
  (try ticks.min(), try ticks.max())
}

fn brackets(tab: BrowserTab) -> List<Text> { tab.texts(css(".pencil-verdict")) }

fn has_pencil(tab: BrowserTab, within: Str = "") -> Bool {
  tab.count(css("{within} g.pencil > *, {within} .pencil:not(g)")) > 0
}

fn expect_cutting_in_pencilled(tab: BrowserTab) {
  expect marks(tab, "florin", "pencil-knock") == ["M 417 0 h 0"]
  expect marks(tab, "florin", "pencil-ending") == ["M 444 -9 v 18"]
  expect marks(tab, "thaler", "pencil-knock") == ["M 417 0 h 0", "M 860 0 h 0"]
  expect marks(tab, "thaler", "pencil-ending") == ["M 1344 -9 v 18"]
  expect brackets(tab) == ["(On the beat!)", "(On the beat!)"]
  expect tab.count(css(".verdict, .knock, .ending, .miss, .claimed, .spark, .scuff")) == 0
}

test "a study opens with the whole take in pencil, and nothing on the bells or the drum" {
  tab = study_cutting_in()
  expect_cutting_in_pencilled(tab)
  expect extent(tab, ".florin .pencil-rattle") == some((0, 444))
  expect extent(tab, ".thaler .pencil-rattle") == some((0, 1344))
}

test "each mark is inked in as the moment reaches it, and is pencil again on going back" {
  tab = study_cutting_in()
  tab.click("Next")
  expect moment_of(tab).starts_with("2.09 s")
  expect marks(tab, "florin", "knock") + marks(tab, "thaler", "knock")
    == ["M 417 0 h 0", "M 417 0 h 0"]
  expect tab.count(css(".pencil-knock")) == 1

  tab.click("Next")
  expect not has_pencil(tab, ".florin") and has_pencil(tab, ".thaler")
  expect tab.texts(css(".florin .verdict > *")) == ["On the beat!", "1 knock", "100"]
  expect tab.count(css(".thaler .knock")) == 1 and tab.count(css(".thaler .pencil-knock")) == 1
  expect brackets(tab) == ["(On the beat!)"]

  tab.press_in("Moment", "left")
  expect moment_of(tab).starts_with("2.17 s") and tab.count(css(".verdict")) == 0
  expect brackets(tab) == ["(On the beat!)", "(On the beat!)"]
  tab.type("Moment", "1344")
  expect not has_pencil(tab)

  tab.type("Moment", "0")
  expect_cutting_in_pencilled(tab)
  tab.press("escape")
  expect not has_pencil(tab) and tab.texts(css(".miss-by")) == ["On the beat!", "On the beat!"]
}

test "the house's take has its own pencil in a study, and none while it plays" {
  tab = open_with(:cutting_in, [cutting_florin])
  play_through(tab)
  tab.click("Study")
  expect brackets(tab) == ["(0.94 s late)"] and tab.count(css(".pencil-knock")) == 0
  tab.click("Show me")
  wait(2s)
  expect not has_pencil(tab)
  tab.click("Study")
  expect_cutting_in_pencilled(tab)
}

const waltz_brackets: List<Text> = [
  "(3.75 s early)", "(1.54 s early)", "(5.06 s early)", "(7.78 s early)", "(7.96 s early)",
  "(8.30 s early)",
]

test "six lanes each have their own pencil" {
  set_time_limit(2m)
  tab = open_whole_purse()
  play_through(tab)
  tab.click("Study")
  expect tab.count(css(".pencil-knock")) == 8 and brackets(tab) == waltz_brackets

  // Bar 4, beat 1 is tick 1350.
  expect marks(tab, "heller", "pencil-miss") == ["M 600 0 H 1350"]
  tab.click("3.41 s: Groschen and Thaler knock")
  expect tab.count(css(".knock")) == 6 and tab.count(css(".pencil-knock")) == 2
  expect tab.count(css(".ducat .pencil-knock")) == 1
    and tab.count(css(".florin .pencil-knock")) == 1
  expect tab.texts(css(".miss-by")) == ["3.75 s early", "1.54 s early"]
  expect brackets(tab) == waltz_brackets[2..]
}

test "a coin with no beat left has a faint ending, and no line to a bell" {
  tab = open_with(:first_spin, [tossed(:kreuzer, 400, x: -90), tossed(:ducat, 500, x: 90)])
  play_through(tab)
  tab.click("Study")
  expect brackets(tab) == ["(1.98 s early)", "(No beat left)"]

  // That's 3.805 s, which rounds to 3.81.
  expect marks(tab, "ducat", "pencil-ending") == ["M 761 -9 v 18"]
  expect tab.count(css(".ducat .pencil-miss")) == 0 and tab.count(css(".kreuzer .pencil-miss")) == 1
}

test "by hand, the pencil starts where the coin was let go" {
  tab = open_with(:first_spin, [middle_ducat])
  tab.set_frame_rate(20)
  tab.press("h")
  wait(3150ms)
  tab.press("space")
  wait(8s)
  tab.press("s")
  expect extent(tab, ".rattle") is none and extent(tab, ".pencil-rattle") == some((60, 560))
  expect brackets(tab) == ["(1.70 s early)"]
}

test "running on is in pencil until the score's end, and the next take has no pencil" {
  tab = open_with(:first_spin, [lasting_florin])
  play_through(tab)
  tab.click("Study")
  expect extent(tab, ".pencil-rattle") == some((0, 2064)) and brackets(tab) == ["(5.82 s late)"]
  expect tab.texts(css(".pencil-running-on")) == ["runs on →"]
    and tab.count(css(".running-on")) == 0
  tab.type("Moment", "1800")
  expect tab.texts(css(".running-on")) == ["runs on →"]
    and tab.count(css(".pencil-running-on")) == 0

  tab.type("Moment", "0")
  tab.click("Release")
  wait(1600ms)
  expect not has_pencil(tab) and tab.count(css(".verdict, .running-on")) == 0
}

test "an unfinished take is pencilled up to its stop, and gives away nothing later" {
  tab = study_stopped_partners()
  expect not has_pencil(tab)
  tab.type("Moment", "0")
  expect extent(tab, ".ducat .pencil-rattle") == some((150, 900))
  expect tab.count(css(".ducat .pencil-knock")) == 1
  expect tab.count(css(".ducat :is(.pencil-ending, .pencil-miss, .pencil-verdict)")) == 0
  expect tab.texts(css(".kreuzer .pencil-verdict")) == ["(0.57 s early)"]
}

test "a take that's stopped within the score doesn't give away that it would have run on" {
  tab = open_with(:first_spin, [lasting_florin])
  tab.set_frame_rate(4)
  tab.click("Release")
  wait(9s)
  tab.press("s")
  tab.type("Moment", "0")
  expect has_pencil(tab) and tab.count(css(".pencil-running-on, .pencil-verdict")) == 0
}

test "a coin that was still in the hand at the stop has no pencil" {
  tab = open_with(:first_spin, [middle_ducat])
  tab.set_frame_rate(20)
  tab.press("h")
  wait(3150ms)
  tab.press("s")
  tab.type("Moment", "0")
  expect not has_pencil(tab)
}

// A lane's marks and its verdict, whichever of ink and pencil each is in.
fn ink_and_pencil(tab: BrowserTab, coin: Str) -> List<Text> {
  ["knock", "miss", "ending"].flat_map(
    class => marks(tab, coin, class) + marks(tab, coin, "pencil-{class}")
  )
    + tab.texts(css(".{coin} .miss-by")).map(verdict => "({verdict})")
    + tab.texts(css(".{coin} .pencil-verdict"))
}

test "at any moment, the pencil is exactly the ink that's still to come" {
  set_time_limit(2m)
  tab = study_cutting_in()
  for coin in ["florin", "thaler"] {
    tab.type("Moment", "1800")
    (inked, shape) = (ink_and_pencil(tab, coin), corners(tab, ".{coin} .rattle"))
    for moment in [0, 1343, 3, 860, 416, 444, 417, 859, 443, 1000] {
      tab.type("Moment", "{moment}")
      expect ink_and_pencil(tab, coin) == inked

      // The two parts of the shape meet at the moment, which may be between two strokes.
      (heard, coming) = (corners(tab, ".{coin} .rattle"), corners(tab, ".{coin} .pencil-rattle"))
      expect shape.all(corner => heard.has(corner) or coming.has(corner))
      for corner in coming {
        expect heard.has(corner) == corner.starts_with("{moment},")
        expect heard.has(corner) or shape.has(corner)
      }
    }
  }
}

fn expect_brackets_within_lanes(tab: BrowserTab) {
  (lanes, boxes) = (tab.bounding_boxes(css(".lane")), tab.bounding_boxes(css(".pencil-verdict")))
  expect boxes.size == lanes.size and not tab.overflows_horizontally(css("html, .pencil-verdict"))
  for i, box in boxes {
    expect lanes[i].y <= box.y and box.y + box.height <= lanes[i].y + lanes[i].height
  }
}

test "on a phone, each verdict in brackets can be read whole" {
  set_time_limit(2m)
  tab = open_whole_purse()
  play_through(tab)
  tab.tap("Study")
  expect brackets(tab) == waltz_brackets
  expect_brackets_within_lanes(tab)
}

test "on a phone, even a verdict of over ten seconds can be read whole in its brackets" {
  set_time_limit(2m)
  tab = open_with(:encore, [middle_ducat], is_phone: true)

  // That leaves only the last bell, at 15.75 s.
  for bar in 3..=7 { tab.click("Hang a bell on bar {bar}, beat 1") }
  play_through(tab)
  tab.tap("Study")
  expect brackets(tab) == ["(13.25 s early)"]
  expect_brackets_within_lanes(tab)
}
