// Typing carries on after a look at another tab or window, and is saved meanwhile.
import test_tabs { BrowserTab, css }
import ../rules/samples { black_order, record_all }
import ./steps { open_order, open_step }

with test_tabs

const black_39 = "Finished: Black, size 39"

type Look = other_tab | other_window

// A browser sends these events to a field as its window loses the focus, and gets it back.
fn look_away(tab: BrowserTab, field: Str, look: Look) {
  for event in ["change", "blur"] { tab.fire_event(field, event) }

  if look is :other_tab {
    tab.hide()
    tab.show()
  }

  tab.fire_event(field, "focus")
}

fn type_on(tab: BrowserTab, text: Str) {
  for key in text.chars { tab.press("{key}") }
}

test "12 and then 5 are 125" {
  tab = open_step("Production")
  tab.type(black_39, "12")
  look_away(tab, black_39, each(Look.all))
  type_on(tab, "5")
  tab.press("enter")
  expect tab.value(black_39) == "125"
}

test "a color's name keeps the space that it was left at" {
  tab = open_step("Order")
  tab.type("Name of the color Black", "Dark ")
  look_away(tab, css("#color-0"), each(Look.all))
  type_on(tab, "Blue")
  tab.press("enter")
  expect tab.texts(css(".shelf b"))[0] == "Dark Blue"
}

test "half a number isn't refused for being less than has shipped" {
  var order = black_order([60, 120, 60])
  order.colors[0].ordered = [60, 120, 60]
  tab = open_order(record_all(order), step: "Production")
  field = "Finished: Black, size 37"
  tab.type(field, "12")
  look_away(tab, field, each(Look.all))
  type_on(tab, "5")
  tab.press("enter")
  expect tab.value(field) == "125" and tab.count(css(".toast")) == 0
}
