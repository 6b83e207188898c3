import test_tabs { css, role }
import ./steps { enter, open_step }

with test_tabs

const capacity_field = "Pairs that the next run can make"

// Black's 68 missing pairs of size 39 hold its single-size carton, and then 19 of A at three each.
test "the scarce sizes are ranked, with a bar for each" {
  tab = open_step("Production")
  expect tab.texts(css(".scarce li")) == [
    "Black, size 39 20 cartons 68 pairs short",
    "Coral, size 37 11 cartons 31 pairs short",
    "Navy, size 41 11 cartons 32 pairs short",
    "Navy, size 42 7 cartons 19 pairs short",
    "Coral, size 41 4 cartons 4 pairs short",
  ]
  expect tab.attribute(css(".scarce li:nth-child(4) .bar div"), "style") == "width: 35%;"
}

test "a long list of scarce sizes starts short" {
  tab = open_step("Production")
  tab.paste("Finished: White, size 36", "0\t0\t0")
  expect tab.texts(css(".scarce li")).size == 6
  tab.click("Show all 8 sizes")
  expect tab.texts(css(".scarce li")).size == 8
}

// Coral's next six of A lack only size 37: one pair for the first, and two each for the rest.
// Black's next A and Navy's next B lack two pairs each too.
test "making the listed pairs frees the cartons that were promised" {
  tab = open_step("Production")
  enter(tab, capacity_field, "15")
  expect tab.texts(css(".jobs li"))
    == ["Coral, size 37 11 pairs", "Black, size 39 2 pairs", "Navy, size 41 2 pairs"]
  expect tab.texts(css(".payoff")) == ["Making 15 pairs frees 8 of 42 held cartons."]
  expect tab.count(css(".boxes .next")) == 8 and tab.count(css(".boxes .held")) == 34
  tab.click("Copy")
  expect (tab.copied() else "").lines()[1] == "Coral, size 37: 11 pairs"

  enter(tab, "Finished: Coral, size 37", "72")
  enter(tab, "Finished: Black, size 39", "174")
  enter(tab, "Finished: Navy, size 41", "140")
  expect tab.texts(css(".count"))[..2] == ["279", "34"]
}

test "a long run starts as a short list too, but is copied whole" {
  tab = open_step("Production")
  tab.paste("Finished: White, size 36", "0\t0\t0")
  enter(tab, capacity_field, "9999")
  expect tab.texts(css(".jobs li")).size == 6
  tab.click("Copy")
  expect (tab.copied() else "").lines().size == 10
  tab.click(css(".jobs + button"))
  expect tab.texts(css(".jobs li")).size == 8
}

test "both lists are printed whole" {
  tab = open_step("Production")
  tab.paste("Finished: White, size 36", "0\t0\t0")
  enter(tab, capacity_field, "9999")
  tab.set_printing(true)
  expect tab.texts(css(".payoff")) == ["Making 439 pairs frees 93 of 93 held cartons."]
  for lines in [".jobs b", ".scarce small"] {
    expect tab.texts(css(lines)).sum(text => text.cut(' ').0.to_int() else 0) == 439
  }
}

test "a capacity that isn't a number of pairs is turned down, with the reason" {
  tab = open_step("Production")
  enter(tab, capacity_field, each("1.5", "500 prs", "1000000"))
  expect tab.value(capacity_field) == "60"
  expect tab.is_visible("A run makes from 0 to 999,999 pairs.")
}

test "the slider runs from nothing to the whole shortage" {
  tab = open_step("Production")
  tab.type("Size of the next run", "154")
  expect tab.texts(css(".payoff")) == ["Making 154 pairs frees 42 of 42 held cartons."]
  expect tab.value(capacity_field) == "154"
  tab.type("Size of the next run", "0")
  expect tab.texts(css(".payoff")) == ["That's too few pairs to complete any carton."]
}

test "once nothing is short, there's nothing to make" {
  tab = open_step("Production")
  tab.click("Paste finished pairs")
  tab.type(
    css("textarea"),
    "37 39 41 42\nBlack 120 240 220 180\nNavy 60 140 180 150\nCoral 96 120 40 0",
  )
  tab.click("Use these numbers")
  expect tab.is_visible("Every planned carton can be filled, so none is waiting for more pairs.")
  expect tab.count(css(".scarce")) == 0 and tab.texts(css(".count"))[1] == "0"
}

test "the capacity is no step to undo, and only lasts until a reload" {
  tab = open_step("Production")
  enter(tab, capacity_field, "24")
  expect tab.is_disabled("Undo")
  for step in ["Packing list", "Production"] { tab.click(role(:tab, step)) }

  expect tab.value(capacity_field) == "24"
  tab.reload()
  tab.click(role(:tab, "Production"))
  expect tab.value(capacity_field) == "60"
}
