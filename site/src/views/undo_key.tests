// Ctrl+Z takes back a field's typing, or else does what Undo does.
import test_tabs { BrowserTab, css, role }
import ./steps { each_field, enter, open_step, pick, record_first, stored_text }

with test_tabs

const black_39 = "Finished: Black, size 39"
const navy_41 = "Finished: Navy, size 41"
const navy_42 = "Finished: Navy, size 42"

// Only Chromium has an undo of its own, and asking about the layout moves a test there.
fn open_in_chromium(step: Str) -> BrowserTab {
  tab = open_step(step)
  _ = tab.bounding_box(css("body"))
  tab
}

fn cells(tab: BrowserTab) -> List<Text> {
  [black_39, navy_41, navy_42].map(field => tab.value(field))
}

test "it takes back a paste, and then typing that isn't entered, and nothing else" {
  tab = open_in_chromium("Production")
  enter(tab, black_39, "240")
  if each(true, false) {
    tab.paste(navy_41, "180\t150")
  } else {
    tab.click("Paste finished pairs")
    tab.paste(css("textarea"), "\t41\t42\nNavy\t180\t150")
    tab.click("Use these numbers")
  }

  tab.press("ctrl+z")
  expect cells(tab) == ["240", "138", "131"]
  tab.click("Redo")
  expect cells(tab) == ["240", "180", "150"]
  tab.type(navy_41, "99")
  tab.press("ctrl+z")
  expect cells(tab) == ["240", "180", "150"]
  tab.reload()
  tab.click(role(:tab, "Production"))
  expect cells(tab) == ["240", "180", "150"]
}

// All that's shown below the top bar, with what's in each field, and all that's saved.
fn shown_and_stored(tab: BrowserTab) -> (List<Text>, Text) {
  (tab.screen().lines()[2..].map(line => Text(line)), stored_text(tab))
}

test "in every field, it takes back the typing alone, and then the latest change" {
  set_time_limit(120s)
  (step, field) = each_field[each(0..each_field.size)]
  tab = open_in_chromium("Production")
  enter(tab, navy_41, "170")
  tab.click(role(:tab, step))
  first = shown_and_stored(tab)
  tab.click(role(:tab, "Production"))
  enter(tab, navy_41, "180")
  tab.click(role(:tab, step))
  second = shown_and_stored(tab)
  tab.type(field, "77")
  tab.press("ctrl+z")
  expect shown_and_stored(tab) == second
  tab.press("ctrl+z")
  expect shown_and_stored(tab) == first
  tab.press("tab")
  expect shown_and_stored(tab) == first
}

test "after any kind of change, it does just what Undo does, wherever that left the focus" {
  set_time_limit(120s)
  tab = open_in_chromium("Order")
  enter(tab, "Buyer", "Southwind")
  before = stored_text(tab)
  match each(0..8) {
    0 => enter(tab, "Style", "S1")
    1 => enter(tab, "Ordered: Coral, size 44", "10")
    2 => tab.paste("Assortment: A, size 36", "2\t2")
    3 => tab.click("Remove the color Coral")
    4 => tab.click("Add a color")
    5 => tab.click("Round up to full cartons")
    6 => pick(tab, "Delete this order")
    else => record_first(tab, 1)
  }

  after = stored_text(tab)
  tab.press("ctrl+z")
  expect stored_text(tab) == before and after != before
  tab.click("Redo")
  expect stored_text(tab) == after
}

test "in every dialog, it leaves the order behind it alone" {
  set_time_limit(120s)
  (step, button, field) = each(
    ("Order", "Paste order", "textarea"),
    ("Order", "Sizes", "dialog input"),
    ("Production", "Paste finished pairs", "textarea"),
    ("Packing list", "Record a shipment", "#load-0"),
    ("Packing list", "Take back shipment 1", ""),
  )
  tab = open_in_chromium("Order")
  record_first(tab, 1)
  tab.click(role(:tab, step))
  if step == "Order" { enter(tab, "Buyer", "Southwind") }
  if step == "Production" { enter(tab, black_39, "240") }
  before = shown_and_stored(tab)
  tab.click(button)
  if not field.is_empty() {
    text = tab.value(css(field))
    tab.type(css(field), "7")
    for _ in 0..2 { tab.press("ctrl+z") }

    expect tab.value(css(field)) == text
  }

  for _ in 0..4 { tab.press("ctrl+z") }

  tab.click("Cancel")
  expect shown_and_stored(tab) == before
}

test "a cell is typed over afresh after it, and no other key undoes anything" {
  tab = open_in_chromium("Production")
  enter(tab, black_39, "240")
  tab.type(navy_41, "99")
  tab.press("ctrl+z")
  for key in ["5", "ctrl+shift+z", "ctrl+y", "enter", "ctrl+shift+z"] { tab.press(key) }

  expect cells(tab) == ["240", "5", "131"]
}
