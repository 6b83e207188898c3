import test_tabs { css, open_tab }

with test_tabs

const black_36 = "Ordered: Black, size 36"

test "a number that's typed changes its row's and its column's totals" {
  tab = open_tab("/")
  expect tab.texts(css("[aria-label=Ordered] tr")).last()
    == "Total 178 376 560 670 670 570 420 260 120 3,824"
  tab.type(black_36, "1.060")
  tab.press("enter")
  expect tab.value(black_36) == "1060" and tab.is_focused("Ordered: White, size 36")
  rows = tab.texts(css("[aria-label=Ordered] tr"))
  expect rows[1] == "2,420" and rows[5] == "Total 1,178 376 560 670 670 570 420 260 120 4,824"
}

test "what isn't a number of pairs is turned down" {
  tab = open_tab("/")
  tab.type(black_36, "6.5")
  tab.press("enter")
  expect tab.value(black_36) == "60"
  expect tab.has_text(css(".toast"), "“6.5” isn't a whole number of pairs")
}

test "Enter keeps a number in the last row too" {
  tab = open_tab("/")
  tab.type("Ordered: Coral, size 44", "10")
  tab.press("enter")
  expect tab.texts(css("[aria-label=Ordered] tr"))[4] == "524"
}

test "the arrows move among the cells, and stop at the edge" {
  tab = open_tab("/")
  tab.focus(black_36)
  tab.press("up")
  tab.press("right")
  tab.press("down")
  expect tab.is_focused("Ordered: White, size 37")
  tab.press("left")
  expect tab.is_focused("Ordered: White, size 36")
}

test "a block from a spreadsheet goes in from the cell that it's pasted on" {
  tab = open_tab("/")
  tab.paste("Ordered: Navy, size 43", "1\t2\r\n3\t-\r\n")
  expect tab.value("Ordered: Navy, size 43") == "1" and tab.value("Ordered: Navy, size 44") == "2"
  expect tab.value("Ordered: Coral, size 43") == "3" and tab.value("Ordered: Coral, size 44") == ""
}

test "a block that's pasted on a cell replaces what was being typed there" {
  tab = open_tab("/")
  tab.type(black_36, "5")
  tab.paste(black_36, "61\t7")
  tab.press("tab")
  expect tab.value(black_36) == "61" and tab.value("Ordered: Black, size 37") == "7"
}

test "whatever was being typed, a cell ends up with what's pasted, or else with what it had" {
  set_time_limit(120s)
  tab = open_tab("/")
  for typed in ["", "5", "x"] {
    for (block, pairs) in [("60\t7", "60"), ("-\t7", ""), ("1.200\n", "1200"), ("1\tx", "1200")] {
      tab.type(black_36, typed)
      tab.paste(black_36, block)
      expect tab.value(black_36) == pairs
      tab.press("tab")
      expect tab.value(black_36) == pairs
    }
  }
}

test "a paste over what was being typed is one step to undo" {
  tab = open_tab("/")
  tab.type(black_36, "5")
  tab.paste(black_36, "61\t7")
  tab.click("Undo")
  expect tab.value(black_36) == "60" and tab.is_disabled("Undo")
}

test "a block that's too large, or has a mistake, changes nothing" {
  tab = open_tab("/")
  tab.paste("Ordered: Navy, size 43", each("1\t2\t3", "1\n2\n3", "1\tx"))
  expect tab.value("Ordered: Navy, size 43") == "90" and tab.count(css(".toast")) == 1
}

test "colors are added, renamed and removed" {
  tab = open_tab("/")
  tab.click("Add a color")
  expect tab.is_focused("Name of the color Color 5")
  tab.type("Name of the color Color 5", "Sand")
  tab.press("enter")
  tab.click("Remove the color White")
  expect tab.texts(css(".shelf b")) == ["Black", "Navy", "Coral", "Sand"]
  expect tab.value("Ordered: Navy, size 36") == "20" and tab.value("Ordered: Sand, size 36") == ""
}
