import test_tabs { css, open_tab }
import ./steps { enter }

with test_tabs

test "the terms take what's valid, and turn down the rest" {
  tab = open_tab("/")
  enter(tab, "Allowed overage, %", "2,5%")
  for typed in ["101", "-1", "2.55", ""] { enter(tab, "Allowed overage, %", typed) }
  expect tab.value("Allowed overage, %") == "2.5"
    and tab.is_visible("The overage is from 0 to 100, with at most one decimal.")
  enter(tab, "Pairs in a single-size carton", "0")
  enter(tab, "First carton number", "0")
  expect tab.value("Pairs in a single-size carton") == "12"
    and tab.value("First carton number") == "1"
  enter(tab, "Pairs in a single-size carton", "1")
  expect tab.texts(css(".count")) == ["3,824", "303", "188", "0"]
}
