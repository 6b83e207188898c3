import test_tabs { css, open_tab, role }

with test_tabs

const revised = "Màu\t36\t37\t38\t39\t40\t41\nCoral\t10\t20\t30\t30\t20\t23\n"

test "an order is previewed with what it would remove, and then used" {
  tab = open_tab("/")
  tab.click("Paste order")
  expect tab.is_disabled("Use these numbers")
  tab.type(css("textarea"), revised)
  tab.click("Revise the order that's open")
  expect tab.texts(css("dialog tr"))
    == ["Color 36 37 38 39 40 41 Total", "Coral 10 20 30 30 20 23 133"]
  expect tab.texts(css("dialog .alert")) == [
    "These assortments need a size that's missing, and will be removed: B and C.",
    "3,212 finished pairs are in a color or a size that's missing, and will be removed.",
  ]
  tab.click("Use these numbers")
  expect tab.count(css("dialog")) == 0
  expect tab.texts(css(".count")) == ["133", "10", "1", "1"]
  tab.click("Undo")
  expect tab.texts(css(".count"))[0] == "3,824"
}

test "a first paste takes nothing from the example, and the next one revises it" {
  tab = open_tab("/")
  tab.click("Paste order")
  tab.type(css("textarea"), revised)
  expect tab.count(css("dialog .alert")) == 0
  tab.click("Use these numbers")
  expect tab.texts(css(".count")) == ["133", "0", "7", "49"]
  tab.click("Paste order")
  expect tab.is_checked("Revise the order that's open")
  tab.click("Cancel")
  tab.click(role(:tab, "Production"))
  expect tab.value("Finished: Coral, size 36") == ""
}

test "a mistake is explained, and can't be used" {
  tab = open_tab("/")
  tab.click("Paste order")
  tab.type(css("textarea"), "\t36\t37\nRed\t12\t1O")
  expect tab.texts(role(:alert))
    == ["“1O”, in Red, isn't a whole number of pairs from 0 to 999,999."]
  expect tab.is_disabled("Use these numbers")
}

test "Cancel changes nothing, and the dialog starts afresh" {
  tab = open_tab("/")
  tab.click("Paste order")
  tab.type(css("textarea"), revised)
  tab.click("Cancel")
  expect tab.is_disabled("Undo")
  tab.click("Paste order")
  expect tab.value(css("textarea")) == ""
}

test "a size is added without moving any number" {
  tab = open_tab("/")
  tab.click("Sizes")
  tab.type(css("dialog input"), "35 {tab.value(css("dialog input"))}")
  tab.press("enter")
  expect tab.value("Ordered: Black, size 35") == "" and tab.value("Ordered: Black, size 36") == "60"
  expect tab.texts(css(".count")) == ["3,824", "303", "8", "92"]
}
