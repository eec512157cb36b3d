import test_tabs { BrowserTab, becomes_true, css, open_tab, role }
import ../helpers { Save, open_piece, open_saved, tossed }

with test_tabs

test "the spin shows about how long the coin will last, and stops at its limits" {
  tab = open_tab("/")
  expect tab.texts(css(".reading")) == ["500 rpm, about 3.75 s"]
  tab.click("More spin")
  expect tab.texts(css(".reading")) == ["505 rpm, about 3.79 s"]
  tab.type("Spin", "300")
  tab.click("Less spin")
  expect tab.texts(css(".reading")) == ["300 rpm, about 2.25 s"]
}

test "each coin keeps its own settings" {
  tab = open_tab("/")
  open_piece(tab, 2)
  tab.click("Add the Heller")
  tab.type("Spin", "800")
  tab.type("Lands on", "2")
  tab.click("Counterclockwise")
  tab.click("Add the Groschen")
  expect tab.texts(css(".reading")) == ["600 rpm, about 5.40 s", "bar 1, beat 1"]
  expect tab.attribute("Clockwise", "aria-pressed") == "true"

  tab.click("Select the Heller")
  expect tab.texts(css(".reading")) == ["800 rpm, about 4.00 s", "bar 1, beat 3"]
  expect tab.attribute("Counterclockwise", "aria-pressed") == "true"
  expect tab.count(css(".coin")) == 2
}

test "coins can be put back until the drum is empty" {
  tab = open_tab("/")
  tab.click("Add the Florin")
  tab.click("Put back")
  expect tab.texts(css("h3")) == ["Ducat"] and tab.is_focused("Add the Florin")
  tab.click("Put back")
  expect tab.count(css(".coin")) == 0
  expect tab.is_visible("Pick a coin from the purse. The bigger it is, the longer it spins.")
}

test "a double click puts back one coin, and not the one that takes its place" {
  tab = open_tab("/")
  tab.click("Add the Florin")
  tab.double_click("Put back")
  expect tab.texts(css(".name span")) == ["Ducat"]
}

test "no double click on one coin's controls changes another coin" {
  tab = open_tab("/")
  tab.click("Add the Florin")
  tab.double_click(
    each(
      "Put back",
      "Less spin",
      "More spin",
      "Counterclockwise",
      "Select the Florin",
      "Florin's lane",
    )
  )
  tab.click("Select the Ducat")
  expect tab.value("Spin") == "500" and tab.attribute("Clockwise", "aria-pressed") == "true"
}

test "each piece has its own purse" {
  tab = open_tab("/")
  open_piece(tab, 4)
  expect tab.texts(css(".desk h2")) == ["Cutting In"]
  expect tab.texts(css(".purse button")) == ["F Florin", "T Thaler"]
}

fn open_with_records() -> BrowserTab {
  best = progress.Best { points: 9, tosses: [] }
  open_saved(Save.of(:first_spin, [tossed(:ducat, 500)], best: best, by_hand: 80).text())
}

test "the keyboard can find out what the number by the hand is" {
  tab = open_with_records()
  tab.press_in("Go back to my best", "shift+tab")
  expect becomes_true(1s, () => tab.is_visible(role(:tooltip, "Your best by hand")))
}

test "everything with a tip takes the focus, but for a piece's tab, whose title shows as it's chosen" {
  tab = open_with_records()
  expect tab.count(css("[data-tip]:not([role=tab] *)"))
    == tab.count(css(`button[data-tip], [data-tip][tabindex="0"]`))
}
