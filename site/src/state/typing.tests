// Typing that isn't entered yet is saved when the page is left, and carries on after a look away.
import test_tabs { BrowserTab, css, open_tab, role }
import ../rules/book { Book }
import ../rules/samples { black_order, record_all }
import ../views/steps { each_field, enter, open_order, open_step, stored_book }

with test_tabs

const black_39 = "Finished: Black, size 39"
const white_39 = "Ordered: White, size 39"

type Look = other_tab | other_window

// A browser sends these events to a field as its window loses the focus, and gets it back.
fn look_away(tab: BrowserTab, field: Str, look: Look) {
  for event in ["change", "blur"] { tab.fire_event(field, event) }

  if look is :other_tab {
    tab.hide()
    tab.show()
  }

  tab.fire_event(field, "focus")
}

fn type_on(tab: BrowserTab, text: Str) {
  for key in text.chars { tab.press("{key}") }
}

test "a number that's still being typed isn't lost by a reload" {
  tab = open_step("Production")
  tab.type("Finished: Navy, size 41", "180")
  tab.reload()
  tab.click(role(:tab, "Production"))
  expect tab.value("Finished: Navy, size 41") == "180"
}

test "a number that's still being typed goes to its own color, whatever another tab does" {
  first = open_tab("/")
  first.type("Ordered: White, size 36", "777")
  first.hide()
  open_tab("/").click("Remove the color Black")
  first.show()
  first.press("enter")
  expect first.value("Ordered: White, size 36") == "777"
  expect first.value("Ordered: Navy, size 36") == "20"
}

test "whichever field is being typed in, it's saved when the page is left or hidden" {
  set_time_limit(120s)
  tab = open_tab("/")
  way = each("reload", "hide", "close")
  field = each(
    "Ordered: Black, size 36",
    "Assortment: A, size 36",
    "Name of the color Black",
    "Buyer",
    "First carton number",
  )
  tab.type(field, "77")
  match way {
    "reload" => tab.reload()
    "hide" => tab.hide()
    else => tab.close()
  }

  expect open_tab("/").value(field.replace("color Black", "color 77")) == "77"
}

test "12 and then 5 are 125" {
  tab = open_step("Production")
  tab.type(black_39, "12")
  look_away(tab, black_39, each(Look.all))
  type_on(tab, "5")
  tab.press("enter")
  expect tab.value(black_39) == "125"
}

test "a color's name keeps the space that it was left at" {
  tab = open_step("Order")
  tab.type("Name of the color Black", "Dark ")
  look_away(tab, css("#color-0"), each(Look.all))
  type_on(tab, "Blue")
  tab.press("enter")
  expect tab.texts(css(".shelf b"))[0] == "Dark Blue"
}

test "half a number isn't refused for being less than has shipped" {
  var order = black_order([60, 120, 60])
  order.colors[0].ordered = [60, 120, 60]
  tab = open_order(record_all(order), step: "Production")
  field = "Finished: Black, size 37"
  tab.type(field, "12")
  look_away(tab, field, each(Look.all))
  type_on(tab, "5")
  tab.press("enter")
  expect tab.value(field) == "125" and tab.count(css(".toast")) == 0
}

fn saved_black_39(tab: BrowserTab) -> Int { stored_book(tab).orders[0].order.colors[0].finished[3] }

fn screen_and_book(tab: BrowserTab) -> (Text, Book) { (tab.screen(), stored_book(tab)) }

// Two planners press the same keys, and only one of them keeps looking away.
test "in every field, a look changes nothing that follows, however the typing ends" {
  set_time_limit(120s)
  (step, field) = each_field[each(0..each_field.size)]
  (steady, restless) = (open_tab("/", browser: "steady"), open_tab("/", browser: "restless"))
  both = [steady, restless]
  for tab in both { tab.click(role(:tab, step)) }

  endings: List<List<Text>> = [["enter"], ["tab"], ["ctrl+z"], ["x", "enter"]]
  for ending in endings {
    for tab in both { tab.type(field, "1") }

    look_away(restless, css("input:focus"), :other_tab)
    for key in ["left", "2"] {
      for tab in both { tab.press(key) }

      look_away(restless, css("input:focus"), :other_window)
    }

    for key in ending + ["ctrl+z"] {
      for tab in both { tab.press(key) }

      if key != "x" { expect screen_and_book(restless) == screen_and_book(steady) }
    }
  }
}

test "typing carries on in a dialog's fields too" {
  (step, button, field) = each(
    ("Order", "Paste order", "textarea"),
    ("Order", "Sizes", "dialog input"),
    ("Packing list", "Record a shipment", "#load-0"),
    ("Packing list", "Record a shipment", "dialog .fields label + label input"),
  )
  tab = open_step(step)
  tab.click(button)
  tab.type(css(field), "1")
  for look in Look.all {
    look_away(tab, css(field), look)
    type_on(tab, "2")
  }

  expect tab.value(css(field)) == "122"
}

test "what's typed is saved during each look, and a page that's closed keeps the latest" {
  tab = open_step("Production")
  tab.type(black_39, "12")
  look_away(tab, black_39, each(Look.all))
  expect saved_black_39(tab) == 12
  type_on(tab, "5")
  tab.close()
  expect saved_black_39(open_tab("/")) == 125
}

test "a block that's pasted after a look replaces the typing, and is one step to undo" {
  tab = open_step("Production")
  tab.type(black_39, "12")
  look_away(tab, black_39, :other_tab)
  tab.paste(black_39, "1\t2")
  tab.click("Undo")
  expect saved_black_39(tab) == 172 and tab.is_disabled("Undo")
}

// Types 12 for White 39, and stays away while another tab makes a change.
fn back_after(change: fn(BrowserTab)) -> BrowserTab {
  tab = open_step("Order")
  tab.type(white_39, "12")
  tab.hide()
  change(open_tab("/"))
  tab.show()
  tab
}

test "typing carries on beside another tab's change, and keeps that" {
  tab = back_after(other => enter(other, "Buyer", "Southwind"))
  type_on(tab, "5")
  tab.press("enter")
  expect tab.value(white_39) == "125" and tab.value("Buyer") == "Southwind"
}

test "typing that isn't taken up again doesn't erase another tab's entry in its cell" {
  tab = back_after(other => enter(other, white_39, "300"))
  tab.press("tab")
  expect tab.value(white_39) == "300"
}

test "if another tab has moved its row, what's typed stays there, and no more goes to another" {
  tab = back_after(other => other.click("Remove the color Black"))
  type_on(tab, "5")
  tab.press("enter")
  expect tab.value(white_39) == "12" and tab.value("Ordered: Navy, size 39") == "140"
}

test "typing that has stopped being valid isn't refused during a look, and takes back its draft" {
  tab = open_step("Production")
  tab.type(black_39, "12")
  look_away(tab, black_39, :other_tab)
  type_on(tab, "x")
  look_away(tab, black_39, :other_tab)
  expect tab.value(black_39) == "12x" and tab.count(css(".toast")) == 0
  tab.reload()
  tab.click(role(:tab, "Production"))
  expect tab.value(black_39) == "172"
}
