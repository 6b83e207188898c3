import test_tabs { BrowserTab, css, open_tab, role }
import ./steps { names }

with test_tabs

fn shelf(tab: BrowserTab, number: Int) -> Text? {
  tab.attribute(css(".shelf:nth-child({number}) .boxes"), "aria-label")
}

test "a color that's barred from an assortment is packed without it" {
  tab = open_tab("/")
  expect shelf(tab, 4) == "Coral: A 40, Single size 1"
  tab.click("Colors for A")
  tab.click(role(:menuitemcheckbox, "Coral"))
  expect shelf(tab, 4) == "Coral: Single size 41"
  expect tab.texts("Colors for A") == ["3 of 4"]
  expect shelf(tab, 3) == "Navy: A 20, B 38, C 18, Single size 1"
  tab.click(role(:menuitemcheckbox, "Coral"))
  expect shelf(tab, 4) == "Coral: A 40, Single size 1"
}

test "an assortment is typed in, and used as soon as it has pairs" {
  tab = open_tab("/")
  for name in ["A", "B", "C"] { tab.click("Remove the assortment {name}") }

  expect tab.is_visible("There are no assortments yet, so every carton is of a single size.")
  tab.click("Add an assortment")
  expect tab.is_focused("Assortment: A, size 36") and shelf(tab, 4) == "Coral: Single size 41"
  tab.paste("Assortment: A, size 36", "4\t8")
  expect shelf(tab, 4) == "Coral: A 12, Single size 29"
}

test "an assortment can be renamed, but not to another's name" {
  tab = open_tab("/")
  tab.type("Name of the assortment A", "b")
  tab.press("enter")
  expect tab.is_visible("There's already one called B.")
  expect tab.value("Name of the assortment A") == "A"
  tab.type("Name of the assortment A", "W12")
  tab.press("enter")
  expect shelf(tab, 4) == "Coral: W12 40, Single size 1"
}

test "an assortment stays limited once the colors that were barred from it are gone" {
  tab = open_tab("/")
  tab.click("Colors for A")
  tab.click(role(:menuitemcheckbox, "Coral"))
  tab.press("escape")
  tab.click("Remove the color Coral")
  tab.reload()
  expect tab.texts("Colors for A") == ["3 of 3"] and tab.texts("Colors for B") == ["All"]
  tab.click("Add a color")
  expect tab.texts("Colors for A") == ["3 of 4"] and tab.texts("Colors for B") == ["All"]
  tab.click("Colors for A")
  tab.click(role(:menuitemcheckbox, "Color 4"))
  expect tab.texts("Colors for A") == ["4 of 4"]
  tab.click("Allow every color, even new ones")
  tab.click("Add a color")
  expect tab.texts("Colors for A") == ["All"]
}

test "a tick and a new name go to their own assortment" {
  tab = open_tab("/")
  tab.type("Name of the assortment C", "W12")
  tab.press("enter")
  expect shelf(tab, 3) == "Navy: A 20, B 38, W12 18, Single size 1"
  tab.click("Colors for B")
  tab.click(role(:menuitemcheckbox, "Navy"))
  expect ["A", "B", "W12"].flat_map(name => tab.texts("Colors for {name}"))
    == ["All", "3 of 4", "All"]
  expect not (shelf(tab, 3) else "B ").contains("B ")
}

// The menu opens upward here, so an item that appeared would land under the pointer.
test "the menu's items stay in place as a color is unticked" {
  tab = open_tab("/")
  tab.click("Colors for A")
  coral = role(:menuitemcheckbox, "Coral")
  before = tab.bounding_box(coral)
  tab.click(coral)
  expect (tab.bounding_box(coral).y - before.y).abs() < 8.0
}

test "a new assortment comes last, with the first name that's free" {
  tab = open_tab("/")
  for _ in 0..24 { tab.click("Add an assortment") }

  expect names(tab, "assortment")[25..] == ["Z", "A2"]
  tab.click("Remove the assortment B")
  tab.click("Add an assortment")
  expect names(tab, "assortment")[25..] == ["A2", "B"]
}
