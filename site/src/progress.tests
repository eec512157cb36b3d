import test_tabs { BrowserTab, css, open_tab, role, wait }
import ./helpers {
  Save, center_the_ducat, drumhead, open_muted, open_piece, open_saved, play_through, save_key,
  spot_of, tossed,
}
import ./rules/mint { Kind }

with test_tabs

test "each piece keeps its coins, through a change of piece and a reload" {
  tab = open_muted()
  center_the_ducat(tab, 720)
  open_piece(tab, 4)
  tab.click("Add the Thaler")
  tab.reload()
  expect tab.texts(css(".desk h2, h3")) == ["Cutting In", "Thaler"]
  expect tab.attribute("Mute", "aria-pressed") == "true"
  open_piece(tab, 1)
  expect tab.value("Spin") == "720" and spot_of(tab, "Ducat") == "0 mm right and 0 mm forward"
}

test "a worse take doesn't replace the best, whose coins can be brought back" {
  tab = open_muted()
  center_the_ducat(tab, 700)
  play_through(tab)
  expect tab.texts(css(".record")) == ["Best 89"] and not tab.is_visible("Go back to my best")
  tab.type("Spin", "680")
  play_through(tab)
  tab.reload()
  expect tab.texts(css(".record")) == ["Best 89"]
  expect tab.count(css("[role=tab] .earned")) == 2
  expect tab.count(css("[role=tab][aria-selected=true] .earned")) == 2
  tab.click("Go back to my best")
  expect tab.value("Spin") == "700"
}

test "a score counts once the last coin is down, and not before" {
  tab = open_muted()
  center_the_ducat(tab, 720)
  tab.click("Release")
  wait(5s)
  tab.click("Stop")
  expect not tab.is_visible(css(".record"))
  tab.click("Release")
  wait(5200ms)
  tab.click("Stop")
  expect tab.texts(css(".record")) == ["Best 100"]
}

test "a take that ends in a hidden tab counts, even if the tab is never shown again" {
  tab = open_muted()
  center_the_ducat(tab, 720)
  tab.click("Release")
  wait(1s)
  tab.hide()
  wait(1m)
  tab.close()
  expect open_tab("/").texts(css(".record")) == ["Best 100"]
}

test "whenever the tab is hidden, each way of playing keeps the score that it would in view" {
  (button, records) = each(("Release", "Best 71"), ("By hand", "By hand 35"), ("Show me", ""))
  tab = open_muted()
  tab.set_frame_rate(10)
  center_the_ducat(tab, 680)
  tab.click(button)
  wait(each(200ms, 2500ms))
  tab.hide()
  other = open_tab("/")
  wait(2s)
  expect other.count(css(".record")) == 0
  wait(10s)
  expect other.texts(css(".record")).join(", ") == records
}

test "two tabs that play at once keep the better score" {
  set_time_limit(2m)
  first = open_muted()
  center_the_ducat(first, 720)
  second = open_tab("/")
  first.click("Release")
  second.type("Spin", "760")
  second.click("Release")

  // The first tab's take goes on, with the hairpin for the spin that it began with.
  expect first.attribute(css(".hairpin"), "d") == "M 1080 -7 L 0 0 L 1080 7"
  wait(6s)
  expect second.texts(css(".notice strong")) == ["71 points"]
  expect first.texts(css(".record")) == ["Best 100"]
    and second.texts(css(".record")) == ["Best 100"]
}

test "a change in one tab keeps the coins that were set up in another" {
  first = open_muted()
  open_piece(first, 8)
  second = open_tab("/")
  for coin in ["Heller", "Kreuzer", "Ducat"] { first.click("Add the {coin}") }
  second.click("Add the Thaler")
  first.reload()
  expect first.texts(css(".name span")) == ["Heller", "Kreuzer", "Ducat", "Thaler"]
}

test "a tab that slept through a save doesn't undo it, by opening that piece or by changing it" {
  tab = open_muted()
  open_piece(tab, each(1, 2))
  written = Save { ..Save.of(:partners, [tossed(:ducat, 500)]), piece: :first_spin }.text()
  tab.store(:local, save_key, written, is_heard: false)
  open_piece(tab, 2)
  tab.click("Add the Heller")
  expect tab.texts(css(".name span")) == ["Ducat", "Heller"]
}

type Move = spin(Kind, is_hard: Bool) | put_back(Kind) | toggle_bell | look_away | reload
data Turn { is_second_tab: Bool, move: Move }
type Turns = List<Turn> where it.size <= 8

test "whichever tab makes each change, both have them all" (turns: Turns) {
  set_time_limit(5m)
  first = open_muted()
  open_piece(first, 9)
  second = open_tab("/")
  var spins = Map<Kind, Text>(), has_bell = true
  for turn in turns {
    tab = if turn.is_second_tab { second } else { first }
    match turn.move {
      :spin(kind, is_hard) => {
        spin = if is_hard { "900" } else { "400" }
        tab.click(css("#purse-{kind.name}"))
        tab.type("Spin", spin)
        spins[kind] = spin
      }
      :put_back(kind) => {
        tab.click(css("#purse-{kind.name}"))
        tab.click("Put back")
        _ = spins.swap_remove(kind)
      }
      :toggle_bell => {
        tab.click("Hang a bell on bar 3, beat 1")
        has_bell = not has_bell
      }
      :look_away => for number in [1, 9] { open_piece(tab, number) }
      :reload => tab.reload()
    }
  }

  for tab in [first, second] {
    expect tab.count(css(".target")) == if has_bell { 6 } else { 5 }
    expect tab.count(css(".coin")) == spins.size
    for kind, spin in spins {
      tab.click("Select the {kind.label}")
      expect tab.value("Spin") == spin
    }
  }
}

// This is written out, so that it stays the same if the types that are saved should change.
const todays_save = `{"piece":"encore","encore_targets":[5,9],"is_muted":true,"plans":{"encore":[`
  + `{"kind":"heller","spin":500,"spot":{"x":-75,"y":10}},`
  + `{"kind":"thaler","spin":755,"spot":{"x":23,"y":-47},"turning":"counter","landing":300}]},`
  + `"bests":{"first_spin":{"points":89,"tosses":[`
  + `{"kind":"ducat","spin":700,"spot":{"x":0,"y":0}}]}},"bests_by_hand":{"first_spin":35}}`

test "every part of a save from today's page is read" {
  tab = open_saved(todays_save)
  expect tab.attribute("Mute", "aria-pressed") == "true" and tab.count(css(".target")) == 2
  expect tab.is_visible(role(:img, "Bell on bar 2, beat 3"))
  for (coin, spin, cue, spot, turning) in [
    ("Heller", "500", "0", "75 mm left and 10 mm forward", "Clockwise"),
    ("Thaler", "755", "2", "23 mm right and 47 mm back", "Counterclockwise"),
  ] {
    tab.click("Select the {coin}")
    expect tab.value("Spin") == spin and tab.value("Lands on") == cue
    expect spot_of(tab, coin) == spot and tab.attribute(turning, "aria-pressed") == "true"
  }

  open_piece(tab, 1)
  expect tab.texts(css(".record")) == ["By hand 35", "Best 89"]
  tab.click("Go back to my best")
  expect tab.value("Spin") == "700"
}

test "saved text that can't be read gives a fresh start" {
  tab = open_saved(`{"plans":{"first_spin":[{"kind":"ducat","spin":-4}]}}`)
  expect tab.value("Spin") == "500"
}

const unread_notice = "Your saved coins and scores couldn't be read, so this is a fresh start."

// Partners is open, and the best on First Spin is 100.
fn good_save() -> Text {
  var save = Save.of(:partners, [tossed(:heller, 500)])
  save.bests["first_spin"] = Best { points: 100, tosses: [] }
  save.text()
}

// No coin can spin this fast.
fn bad_save() -> Text { good_save().replace("500", "1005") }

test "the player is told of a save that can't be read, until fresh progress is saved" {
  tab = open_saved(bad_save())
  expect tab.texts(css(".desk h2")) == ["First Spin"] and tab.count(css(".earned")) == 0
  expect tab.texts(role(:alert)) == [unread_notice]
  tab.reload()
  expect tab.is_visible(unread_notice)
  tab.type("Spin", "640")
  expect not tab.is_visible(unread_notice)
  tab.reload()
  expect tab.value("Spin") == "640" and not tab.is_visible(unread_notice)
  expect tab.stored(:local, "coins-on-a-snare.unread") == bad_save()
}

test "whatever is wrong with a save, the page shows either its stars or the message" {
  good = good_save()
  values = [`"partners",`, `100`, `[]`, `"heller"`, `500`, `{"x":0,"y":0}`]
  text = if each(false, true) {
    good[..each(0, 1, 40, good.size - 1, good.size)].text()
  } else {
    value = each(values)
    expect good.contains(value)
    other = each("null", "-1", "1e9", `"polka"`, `{"x":105,"y":105}`, "[7]")
    good.replace(value, if value.ends_with(",") { "{other}," } else { other.text() })
  }

  tab = open_saved(text)
  expect tab.count(css("[role=tab] .earned")) == if tab.is_visible(unread_notice) { 0 } else { 3 }
}

test "the message is on the first screen, covers no coin or control, and moves nothing as it goes" {
  tab = open_saved(bad_save())
  (width, height) = each((360, 640), (1280, 720))
  tab.resize(width, height)
  (message, drum) = (tab.bounding_box(role(:alert)), tab.bounding_box(drumhead()))

  // A coin's ring reaches no lower than 458 of the picture's 590 units.
  expect message.y > drum.y + drum.height * 458.0 / 590.0
    and message.y + message.height < F64(height)
  expect not tab.bounding_boxes(css("button, input")).any(control => control.overlaps(message))
  tab.click(drumhead())
  expect not tab.is_visible(unread_notice) and tab.bounding_box(drumhead()) == drum
}

test "a first visit has no such message" { expect not open_tab("/").is_visible(unread_notice) }

test "the game can be played when nothing can be saved" {
  tab = open_muted()
  tab.set_storage_full(true)
  center_the_ducat(tab, 720)
  play_through(tab)
  expect tab.texts(css(".notice strong")) == ["100 points"]
  for number in [2, 1] { open_piece(tab, number) }
  expect tab.value("Spin") == "720"
}
