// A double click does what one click does.
import test_tabs { BrowserTab, css, open_tab, wait }

with test_tabs

fn names(tab: BrowserTab, grid: Str) -> List<Text> {
  List.filled_by(tab.count(css("input[id^={grid}-]")), at => tab.value(css("#{grid}-{at}")))
}

test "a double click on a color's × removes only that color" {
  tab = open_tab("/")
  tab.double_click("Remove the color White")
  expect names(tab, "color") == ["Black", "Navy", "Coral"]
  tab.click("Undo")
  expect names(tab, "color") == ["Black", "White", "Navy", "Coral"] and tab.is_disabled("Undo")
}

test "nor does one remove a second assortment, though a later click does" {
  tab = open_tab("/")
  tab.double_click("Remove the assortment A")
  expect names(tab, "assortment") == ["B", "C"]
  wait(1s)
  tab.click("Remove the assortment B")
  expect names(tab, "assortment") == ["C"]
}
