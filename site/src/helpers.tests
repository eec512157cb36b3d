import test_tabs { BrowserTab, becomes_true, css, open_blank_tab, open_tab, role, wait }

// A page that makes sound has to run in Chromium, which is far slower than the simulated browser.
pub fn open_muted() -> BrowserTab {
  tab = open_tab("/")
  tab.click("Mute")
  tab
}

// Opens a piece, muted, with these coins on the drum. Each is written as it's saved, and so are
// `records`, which are more fields of the save.
pub fn open_with(
  piece: Str,
  tosses: [Str],
  is_phone: Bool = false,
  records: Str = `"bests":{}`,
) -> BrowserTab {
  tab = open_blank_tab()
  if is_phone {
    tab.add_touch_screen()
    tab.resize(390, 664)
  }

  plans = "\{\"{piece}\":[{tosses.join(",")}]}"
  tab.store(
    :local,
    "coins-on-a-snare",
    "\{\"piece\":\"{piece}\",\"is_muted\":true,\"plans\":{plans},{records}}",
  )
  tab.visit("/")
  tab
}

// The Grand Waltz on a phone, with the whole purse added from the smallest up, and left as it
// comes.
pub fn open_whole_purse() -> BrowserTab {
  tab = open_with("grand_waltz", [], is_phone: true)
  for coin in ["Heller", "Kreuzer", "Ducat", "Groschen", "Florin", "Thaler"] {
    tab.click("Add the {coin}")
  }

  tab
}

// These two are the house's coins for Cutting In.
pub const cutting_florin = `{"kind":"florin","spin":320,"spot":{"x":-58,"y":0},"turning":"counter"}`
pub const cutting_thaler = `{"kind":"thaler","spin":755,"spot":{"x":23,"y":47}}`

// It falls 2.50 s after it lands.
pub const middle_ducat = `{"kind":"ducat","spin":400,"spot":{"x":0,"y":0}}`

// It falls at 10.32 s on First Spin, whose score ends at 9.00 s.
pub const lasting_florin = `{"kind":"florin","spin":1000,"spot":{"x":105,"y":0}}`

pub fn drumhead() -> Text { role(:group, "The drumhead") }

// Points at a place on the head, in millimeters from its center.
pub fn point_at_mm(tab: BrowserTab, x: F64, y: F64) {
  tab.point_at(drumhead(), 360.0 + x * 2.4, 258.0 + y * 2.4 * 0.64)
}

pub fn spot_of(tab: BrowserTab, coin: Str) -> Text {
  description = tab.attribute("{coin}'s landing spot", "aria-description") else ""
  description.cut('.').0
}

// Pieces are numbered from 1.
pub fn open_piece(tab: BrowserTab, number: Int) {
  tab.click(css("[role=tab]:nth-of-type({number})"))
}

// In the very middle a ducat lasts 6.25 ms for each unit of spin, so 720 ends on bar 3, beat 1.
pub fn center_the_ducat(tab: BrowserTab, spin: Int) {
  tab.focus("Ducat's landing spot")
  for _ in 0..15 { tab.press("right") }
  for _ in 0..2 { tab.press("up") }
  tab.type("Spin", "{spin}")
}

pub fn saved_text(tab: BrowserTab) -> Text? { tab.stored(:local, "coins-on-a-snare") }

// The moment that a study is at, as the page gives it.
pub fn moment_of(tab: BrowserTab) -> Text { tab.texts(css(".moment")).join(" and ") }

// Plays the house's coins for Cutting In as the player's own, and opens the study.
pub fn study_cutting_in() -> BrowserTab {
  tab = open_with("cutting_in", [cutting_florin, cutting_thaler])
  play_through(tab)
  tab.click("Study")
  tab
}

// Releases two coins on Partners, and opens the study 4.5 s after the first beat. Only the Kreuzer
// has fallen.
pub fn study_stopped_partners() -> BrowserTab {
  tab = open_with("partners", [
    `{"kind":"kreuzer","spin":800,"spot":{"x":-40,"y":0}}`,
    `{"kind":"ducat","spin":800,"spot":{"x":40,"y":0},"turning":"counter","landing":150}`,
  ])
  tab.set_frame_rate(50)
  tab.click("Release")
  wait(5100ms)
  tab.press("s")
  tab
}

// Releases the coins, and waits until the band has finished.
pub fn play_through(tab: BrowserTab) {
  tab.set_frame_rate(4)
  tab.click("Release")
  expect becomes_true(30s, () => tab.is_visible("Release"))
}
