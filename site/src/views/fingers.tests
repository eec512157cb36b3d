// What fingers do on every control alike. What they do on just one is in that control's tests.
import random
import test_tabs { BrowserTab, css, wait }
import ../helpers {
  drumhead, lift_both, moment_of, open_lone_ducat, open_three_on_phone, open_with, play_through,
  saved_text, top_of_page, tossed, whole_page,
}

with test_tabs

test "a swipe that scrolls from any control off the drum changes no coin" {
  set_time_limit(3m)
  tab = open_three_on_phone()
  before = saved_text(tab)
  control = css(
    each(
      "#spin",
      "#cue",
      "#purse-ducat",
      ".segmented > :last-child",
      ".heller .staff",
      "#lane-heller",
    )
  )
  tab.scroll_by(drumhead(), 0.0, 600.0)
  wait(1s)
  (box, top) = (tab.bounding_box(control), top_of_page(tab))
  (x, y) = (each(0.1, 0.9) * box.width, box.height / 2.0)
  tab.finger_down(control, x, y)
  tab.finger_move(control, x + 20.0, y + 40.0)
  tab.finger_up()
  expect top_of_page(tab) > top and saved_text(tab) == before
}

// All that can change a coin or a bell, and one thing that can't.
table Place | selector: Str {
  ring      | "#ring-heller"
  head      | ".maker"
  lane      | ".lane.heller .staff"
  next_lane | ".lane.florin .staff"
  spin      | "#spin"
  cue       | "#cue"
  hook      | ".hook:nth-last-of-type(9)"
  purse     | "#purse-ducat"
  more_spin | ".slider > button:last-child"
  direction | ".segmented > :last-child"
  put_back  | ".settings header button"
  hint      | ".billboard p"
}

// In pixels.
data Move { right: Int, down: Int }

// The encore has every kind of control, and this window is tall enough to show them all.
fn open_encore() -> BrowserTab {
  tab = open_with(
    :encore,
    [
      tossed(:heller, 500, x: -75, y: 10, landing: 900),
      tossed(:florin, 900, x: 45, y: -65, landing: 300),
    ],
    is_phone: true,
  )
  tab.resize(390, 1300)

  // This has the page write the save in its own words, so that it can be compared.
  for name in ["More spin", "Less spin"] { tab.click(name) }
  tab
}

fn middle_of(tab: BrowserTab, selector: Str) -> (F64, F64) {
  (box, hall) = (tab.bounding_box(css(selector)), tab.bounding_box(whole_page()))
  (box.x + box.width / 2.0 - hall.x, box.y + box.height / 2.0 - hall.y)
}

fn move(tab: BrowserTab, from: (F64, F64), by: Move, finger: Int) {
  tab.finger_move(whole_page(), from.0 + F64(by.right), from.1 + F64(by.down), finger: finger)
}

// The first finger makes the move `alone` before the second lands. They then make `moves` in turn,
// and the one that's lifted last goes on by itself.
fn use_two_fingers(tab: BrowserTab, selectors: [Str], alone: Move?, moves: [Move], last: Int) {
  points = selectors.map(selector => middle_of(tab, selector))
  tab.finger_down(whole_page(), points[0].0, points[0].1)
  if alone is some(by) { move(tab, points[0], by, 1) }
  tab.finger_down(whole_page(), points[1].0, points[1].1, finger: 2)
  for i, by in moves { move(tab, points[i], by, i + 1) }
  tab.finger_up(finger: 3 - last)
  if not moves.is_empty() {
    move(tab, points[last - 1], Move { right: -25, down: 0 }, last)
  }

  tab.finger_up(finger: last)
}

fn any_move(edit rng: random.Rng) -> Move {
  Move { right: rng.below(51) - 25, down: rng.below(51) - 25 }
}

// A gesture takes a second or two, so a few are drawn for each place, and not hundreds.
test "wherever two fingers land, and however they move, they change no coin or bell" {
  set_time_limit(3m)
  tab = open_encore()
  (before, place) = (saved_text(tab), each(Place.all))
  var rng = random.new(u32(Int(place)))
  for round in 0..4 {
    other = Place.all[rng.below(Place.all.size)]
    alone = if rng.below(2) == 0 { any_move(edit rng) } else { none }
    moves = [any_move(edit rng), any_move(edit rng)]
    use_two_fingers(
      tab,
      if round % 2 == 0 {
        [place.selector, other.selector]
      } else {
        [other.selector, place.selector]
      },
      alone,
      moves[..rng.below(3)],
      1 + rng.below(2),
    )
    expect saved_text(tab) == before
  }
}

test "a second finger undoes a drag of any kind at once, and afterward one finger drags again" {
  set_time_limit(3m)
  tab = open_encore()
  place = each(Place.ring, Place.lane, Place.next_lane, Place.spin, Place.cue)
  (before, from) = (saved_text(tab), middle_of(tab, place.selector))
  other = middle_of(tab, each(Place.hint, Place.lane).selector)
  for is_undone in [true, false] {
    tab.finger_down(whole_page(), from.0, from.1)
    move(tab, from, Move { right: -25, down: 0 }, 1)
    expect saved_text(tab) != before
    if is_undone {
      tab.finger_down(whole_page(), other.0, other.1, finger: 2)
      expect saved_text(tab) == before
      tab.finger_up(finger: 2)
    }

    tab.finger_up()
    expect (saved_text(tab) == before) == is_undone
  }
}

test "two fingers leave a study at its moment, and a second one undoes a drag of that" {
  set_time_limit(3m)
  tab = open_encore()
  tab.set_frame_rate(4)
  tab.click("Show me")
  wait(2s)
  tab.tap("Study")
  before = moment_of(tab)
  use_two_fingers(
    tab,
    [each(".scrubber", "#moment"), ".lane:last-child .staff"],
    each(none, some(Move { right: 25, down: 0 })),
    [Move { right: 20, down: 0 }, Move { right: -20, down: 10 }],
    2,
  )
  expect moment_of(tab) == before
}

test "by hand, a second finger lets a coin go while the first is resting, and changes none" {
  tosses = [tossed(:heller, 500, x: -80), tossed(:groschen, 500, x: 80, landing: 300)]
  tab = open_with(:partners, tosses, is_phone: true)
  tab.set_frame_rate(10)
  before = saved_text(tab)
  tab.tap("By hand")
  tab.finger_down(css(Place.hint.selector), 100.0, 10.0)
  wait(2850ms)
  expect tab.texts(css(".notice")) == ["Let go on bar 1, beat 1."]
  (x, y) = middle_of(tab, each(".head", ".by-hand"))
  tab.finger_down(whole_page(), x, y, finger: 2)
  expect tab.count(css(".coin.held")) == 1 and tab.count(css(".coin.held.groschen")) == 1
  lift_both(tab)
  expect tab.texts(css(".notice")) == ["Let go on bar 1, beat 3."] and saved_text(tab) == before
}

test "an interrupted drag of a study's moment stays where it had got to" {
  set_time_limit(2m)
  tab = open_lone_ducat()
  play_through(tab)
  tab.tap("Study")
  control = css(each(".scrubber", "#moment"))
  width = tab.bounding_box(control).width
  tab.finger_down(control, 0.1 * width, 10.0)
  tab.finger_move(control, 0.5 * width, 10.0)
  reached = tab.value("Moment")
  expect 600 < (reached.to_int() else 0) < 1000
  tab.cancel_touch()
  expect tab.value("Moment") == reached
}
