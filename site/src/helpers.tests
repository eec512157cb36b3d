import json { Json }
import test_tabs { BrowserTab, becomes_true, css, open_blank_tab, open_tab, role, wait }
import ./progress { Best }
import ./rules/mint { Kind }
import ./rules/pieces { Piece }
import ./rules/toss { Landing, Offset, Spin, Spot, Toss, Turning }

pub const save_key = "coins-on-a-snare"

// What the page saves, for a test to begin from. The maps' keys are the pieces' names.
pub data Save {
  piece: Piece = :first_spin,
  plans: Map<Text, List<Toss>> = Map(),
  bests: Map<Text, Best> = Map(),
  bests_by_hand: Map<Text, Int> = Map(),
  is_muted: Bool = true,
}

pub Save is Json

// This piece is open, with these coins on the drum and these bests.
pub fn Save.of(piece: Piece, tosses: [Toss], best: Best? = none, by_hand: Int? = none) -> Save {
  var save = Save { piece }
  save.plans[piece.name] = tosses.list()
  if best is some(record) { save.bests[piece.name] = record }
  if by_hand is some(points) { save.bests_by_hand[piece.name] = points }
  save
}

pub fn Save.text(self) -> Text { json.encode(self) }

pub fn saved_text(tab: BrowserTab) -> Text? { tab.stored(:local, save_key) }

// `x` and `y` are in millimeters right and forward from the middle of the head.
pub fn tossed(
  kind: Kind,
  spin: Spin,
  x: Offset = 0,
  y: Offset = 0,
  turning: Turning = :clockwise,
  landing: Landing = 0,
) -> Toss {
  Toss { kind, spin, spot: Spot { x, y }, turning, landing }
}

// A page that makes sound has to run in Chromium, which is far slower than the simulated browser.
pub fn open_muted() -> BrowserTab {
  tab = open_tab("/")
  tab.click("Mute")
  tab
}

pub fn open_saved(text: Str, is_phone: Bool = false) -> BrowserTab {
  tab = open_blank_tab()
  if is_phone {
    tab.add_touch_screen()
    tab.resize(390, 664)
  }

  tab.store(:local, save_key, text)
  tab.visit("/")
  tab
}

// Opens a piece, muted, with these coins on the drum.
pub fn open_with(piece: Piece, tosses: [Toss], is_phone: Bool = false) -> BrowserTab {
  open_saved(Save.of(piece, tosses).text(), is_phone: is_phone)
}

// The Grand Waltz on a phone, with the whole purse added from the smallest up, and left as it
// comes.
pub fn open_whole_purse() -> BrowserTab {
  tab = open_with(:grand_waltz, [], is_phone: true)
  for coin in ["Heller", "Kreuzer", "Ducat", "Groschen", "Florin", "Thaler"] {
    tab.click("Add the {coin}")
  }

  tab
}

// The Thaler is selected, and no coin is near the middle.
pub fn open_three_on_phone() -> BrowserTab {
  tosses = [
    tossed(:heller, 500, x: -75, y: 10),
    tossed(:florin, 900, x: 45, y: 65, landing: 300),
    tossed(:thaler, 600, x: 35, y: -70),
  ]
  tab = open_with(:grand_waltz, tosses, is_phone: true)

  // This has the page write the save in its own words, so that it can be compared.
  for number in [1, 8] { open_piece(tab, number) }
  tab
}

pub fn open_lone_ducat() -> BrowserTab {
  open_with(:first_spin, [tossed(:ducat, 600, x: -60)], is_phone: true)
}

pub fn is_ducat_unchanged(tab: BrowserTab) -> Bool {
  spot_of(tab, "Ducat") == "60 mm left and 0 mm forward"
    and tab.value("Spin") == "600"
    and tab.texts(css(".reading")) == ["600 rpm, about 4.50 s"]
}

// These two are the house's coins for Cutting In.
pub const cutting_florin = tossed(:florin, 320, x: -58, turning: :counter)
pub const cutting_thaler = tossed(:thaler, 755, x: 23, y: 47)

// It falls 2.50 s after it lands.
pub const middle_ducat = tossed(:ducat, 400)

// It falls at 10.32 s on First Spin, whose score ends at 9.00 s.
pub const lasting_florin = tossed(:florin, 1000, x: 105)

pub fn whole_page() -> Text { css(".hall") }

pub fn drumhead() -> Text { role(:group, "The drumhead") }

// The drum's picture is 720 units wide. This is where it has a place on the head, which is given in
// millimeters from the middle. It shares nothing with the page's camera, which it's there to check.
fn in_picture(x_mm: F64, y_mm: F64) -> (F64, F64) {
  (360.0 + x_mm * 2.4, 258.0 + y_mm * 2.4 * 0.64)
}

// The same place in pixels from the corner of the page, where it stays even if the drum moves.
pub fn on_page(tab: BrowserTab, x_mm: F64, y_mm: F64) -> (F64, F64) {
  (drum, page) = (tab.bounding_box(drumhead()), tab.bounding_box(whole_page()))
  (x, y) = in_picture(x_mm, y_mm)
  (drum.x - page.x + x * drum.width / 720.0, drum.y - page.y + y * drum.width / 720.0)
}

pub fn point_at_mm(tab: BrowserTab, x_mm: F64, y_mm: F64) {
  (x, y) = in_picture(x_mm, y_mm)
  tab.point_at(drumhead(), x, y)
}

pub fn finger_down_at_mm(tab: BrowserTab, x_mm: F64, y_mm: F64, finger: Int = 1) {
  (x, y) = in_picture(x_mm, y_mm)
  tab.finger_down(drumhead(), x, y, finger: finger)
}

pub fn finger_move_to_mm(tab: BrowserTab, x_mm: F64, y_mm: F64, finger: Int = 1) {
  (x, y) = in_picture(x_mm, y_mm)
  tab.finger_move(drumhead(), x, y, finger: finger)
}

// Puts a finger on a place on the head, and slides it by so many pixels.
pub fn slide(tab: BrowserTab, x_mm: F64, y_mm: F64, right: F64, down: F64) {
  (x, y) = on_page(tab, x_mm, y_mm)
  tab.finger_down(whole_page(), x, y)
  tab.finger_move(whole_page(), x + right, y + down)
}

pub fn lift_both(tab: BrowserTab) {
  for finger in [1, 2] { tab.finger_up(finger: finger) }
}

pub fn top_of_page(tab: BrowserTab) -> F64 { tab.bounding_box(whole_page()).y }

pub fn spot_of(tab: BrowserTab, coin: Str) -> Text {
  description = tab.attribute("{coin}'s landing spot", "aria-description") else ""
  description.cut('.').0
}

// Pieces are numbered from 1.
pub fn open_piece(tab: BrowserTab, number: Int) {
  tab.click(css("[role=tab]:nth-of-type({number})"))
}

// In the very middle a ducat lasts 6.25 ms for each unit of spin, so 720 ends on bar 3, beat 1.
pub fn center_the_ducat(tab: BrowserTab, spin: Int) {
  tab.focus("Ducat's landing spot")
  for _ in 0..15 { tab.press("right") }
  for _ in 0..2 { tab.press("up") }
  tab.type("Spin", "{spin}")
}

// The moment that a study is at, as the page gives it.
pub fn moment_of(tab: BrowserTab) -> Text { tab.texts(css(".moment")).join(" and ") }

// Plays the house's coins for Cutting In as the player's own, and opens the study.
pub fn study_cutting_in() -> BrowserTab {
  tab = open_with(:cutting_in, [cutting_florin, cutting_thaler])
  play_through(tab)
  tab.click("Study")
  tab
}

// Releases two coins on Partners, and opens the study 4.5 s after the first beat. Only the Kreuzer
// has fallen.
pub fn study_stopped_partners() -> BrowserTab {
  tab = open_with(:partners, [
    tossed(:kreuzer, 800, x: -40),
    tossed(:ducat, 800, x: 40, turning: :counter, landing: 150),
  ])
  tab.set_frame_rate(50)
  tab.click("Release")
  wait(5100ms)
  tab.press("s")
  tab
}

// Releases the coins, and waits until the band has finished.
pub fn play_through(tab: BrowserTab) {
  tab.set_frame_rate(4)
  tab.click("Release")
  expect becomes_true(30s, () => tab.is_visible("Release"))
}
