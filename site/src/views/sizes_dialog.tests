import test_tabs { css, open_tab }
import ./steps { new_order, rows_of }

with test_tabs

test "a size is added without moving any number" {
  tab = open_tab("/")
  tab.click("Sizes")
  tab.type(css("dialog input"), "35 {tab.value(css("dialog input"))}")
  tab.press("enter")
  expect tab.value("Ordered: Black, size 35") == "" and tab.value("Ordered: Black, size 36") == "60"
  expect tab.texts(css(".count")) == ["3,824", "303", "8", "92"]
}

test "a size is added beside pasted ones whose names have spaces" {
  tab = open_tab("/")
  tab.click("Paste order")
  tab.type(css("textarea"), "\t7 W\t8 M\nRed\t12\t24")
  tab.click("Use these numbers")
  tab.click("Sizes")
  tab.type(css("dialog input"), "{tab.value(css("dialog input"))} 9")
  expect tab.texts(css("dialog tr")) == ["Color 7 W 8 M 9 Total", "Red 12 24 – 36"]
}

test "a size is added beside pasted ones whose headings have two lines" {
  tab = open_tab("/")
  tab.click("Paste order")
  tab.paste(css("textarea"), "\t\"36\n(3)\"\t\"37\n(4)\"\nRed\t12\t24")
  tab.click("Use these numbers")
  tab.click("Sizes")
  tab.type(css("dialog input"), "{tab.value(css("dialog input"))} 38")
  expect rows_of(tab, "How it will read") == ["Red 12 24 – 36"]
}

test "whatever is between the words of a pasted size, adding another keeps its pairs" {
  gaps = [" ", "  ", "\n", "\r\n", " \n", "\t", "\u{a0}", ";", ", ", "/"]
  sizes = List.filled_by(gaps.size, at => "\t\"US{gaps[at]}{at}\"").join("")
  tab = open_tab("/")
  tab.click("Paste order")
  tab.paste(css("textarea"), "{sizes}\nRed{"\t1".repeat(gaps.size)}")
  tab.click("Use these numbers")
  tab.click("Sizes")
  tab.type(css("dialog input"), "{tab.value(css("dialog input"))} 38")
  expect rows_of(tab, "How it will read") == ["Red{" 1".repeat(gaps.size)} – {gaps.size}"]
}

test "a change of sizes warns of the ordered pairs that it would remove" {
  tab = new_order("Color, 36, 37 / Red, 1200, 24 / Sand, 5, 6")
  tab.click("Sizes")
  tab.type(css("dialog input"), "37 36 38")
  expect tab.count(css("dialog .alert")) == 0
  tab.type(css("dialog input"), "3 37")
  expect tab.texts(css("dialog .alert"))
    == ["1,205 ordered pairs are in a size that's missing, and will be removed."]
}
