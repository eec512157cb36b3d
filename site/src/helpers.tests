import test_tabs { BrowserTab, css, role }

pub fn drumhead() -> Text { role(:group, "The drumhead") }

// Points at a place on the head, in millimeters from its center.
pub fn point_at_mm(tab: BrowserTab, x: F64, y: F64) {
  tab.point_at(drumhead(), 360.0 + x * 2.4, 258.0 + y * 2.4 * 0.64)
}

pub fn spot_of(tab: BrowserTab, coin: Str) -> Text {
  description = tab.attribute("{coin}'s landing spot", "aria-description") else ""
  description.cut('.').0
}

// Pieces are numbered from 1.
pub fn open_piece(tab: BrowserTab, number: Int) {
  tab.click(css("[role=tab]:nth-of-type({number})"))
}
