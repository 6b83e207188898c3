import test_tabs { BrowserTab, css, open_tab, role }
import ./steps { counts, enter, new_order, paste_grid, pick, rows_of }

with test_tabs

const revised = "Màu\t36\t37\t38\t39\t40\t41\nCoral\t10\t20\t30\t30\t20\t23\n"

test "an order is previewed with what it would remove, and then used" {
  tab = open_tab("/")
  tab.click("Paste order")
  expect tab.is_disabled("Use these numbers")
  tab.type(css("textarea"), revised)
  tab.click("Revise the order that's open")
  expect tab.texts(css("dialog tr"))
    == ["Color 36 37 38 39 40 41 Total", "Coral 10 20 30 30 20 23 133"]
  expect tab.texts(css("dialog .alert")) == [
    "These assortments need a size that's missing, and will be removed: B and C.",
    "3,212 finished pairs are in a color or a size that's missing, and will be removed.",
  ]
  tab.click("Use these numbers")
  expect tab.count(css("dialog")) == 0
  expect tab.texts(css(".count")) == ["133", "10", "1", "1"]
  tab.click("Undo")
  expect tab.texts(css(".count"))[0] == "3,824"
}

test "a first paste takes nothing from the example, and the next one asks" {
  tab = open_tab("/")
  tab.click("Paste order")
  tab.type(css("textarea"), revised)
  expect tab.count(css("dialog .alert")) == 0
  tab.click("Use these numbers")
  expect tab.texts(css(".count")) == ["133", "0", "7", "49"]
  tab.click("Paste order")
  expect is_unpicked(tab)
  tab.click("Cancel")
  tab.click(role(:tab, "Production"))
  expect tab.value("Finished: Coral, size 36") == ""
}

test "an order whose number was typed first takes nothing from the example" {
  tab = open_tab("/")
  enter(tab, "Order number", "PO 9")
  tab.click("Paste order")
  tab.type(css("textarea"), "36 37 38 39 40 41\nBlack 120 240 360 360 240 120")
  tab.click("Use these numbers")
  tab.click(role(:tab, "Packing list"))
  expect rows_of(tab, "Cartons").is_empty()
  tab.click("Whole order, as planned")
  expect rows_of(tab, "Cartons")[0] == "1 10 Black Single size 12 – – – – – 12 10 120"
}

type Tryout = overage | ordered | finished | mix | new_color | lost_color | new_size

fn try_out(tab: BrowserTab, tryout: Tryout) {
  match tryout {
    :overage => enter(tab, "Allowed overage, %", "5")
    :ordered => enter(tab, "Ordered: Black, size 36", "72")
    :mix => enter(tab, "Assortment: A, size 36", "2")
    :new_color => tab.click("Add a color")
    :lost_color => tab.click("Remove the color White")
    :finished => {
      tab.click(role(:tab, "Production"))
      enter(tab, "Finished: Black, size 36", "72")
      tab.click(role(:tab, "Order"))
    }
    :new_size => {
      tab.click("Sizes")
      enter(tab, css("dialog input"), "35 {tab.value(css("dialog input"))}")
    }
  }
}

test "however the example was tried out, a pasted order has only what was pasted" {
  set_time_limit(120s)
  tab = open_tab("/")
  if each(false, true) {
    for field in ["Order number", "Buyer", "Style"] { enter(tab, field, "X") }
  }

  try_out(tab, Tryout.all[each(0..Tryout.all.size)])
  tab.click("Paste order")
  tab.paste(css("textarea"), revised)
  tab.click("Use these numbers")
  expect tab.texts(css(".count")) == ["133", "0", "7", "49"]
  expect tab.value("Allowed overage, %") == "0"
  tab.click(role(:tab, "Production"))
  expect tab.texts(css(".figures > div"))[3] == "Leftover pairs 0 of 0 finished"
}

test "an example with no colors left isn't revised unless the planner asks" {
  tab = open_tab("/")
  for color in ["Black", "White", "Navy", "Coral"] { tab.click("Remove the color {color}") }

  tab.click("Paste order")
  expect tab.is_checked("Start a new order") and tab.is_visible("Revise the order that's open")
}

test "a mistake is explained, and can't be used" {
  tab = open_tab("/")
  tab.click("Paste order")
  tab.type(css("textarea"), "\t36\t37\nRed\t12\t1O")
  expect tab.texts(role(:alert))
    == ["“1O”, in Red, isn't a whole number of pairs from 0 to 999,999."]
  expect tab.is_disabled("Use these numbers")
}

test "each refusal has its own reason" {
  (text, reason) = each(
    ("36\nTeal 1", "The order has no color called Teal."),
    ("35\nBlack 1", "The order has no size 35."),
    ("36\nBlack 999999", "Black would have more than 999,999 pairs of one size."),
    ("36\nBlack 1\nblack 2", "black is there twice."),
    ("\t36\t\nBlack\t1\t2", "Each column needs a size."),
    ("\t36\n\t1", "Each line needs a color's name at its start."),
    ("\t36\t37\nBlack\t1", "The line “Black” doesn't have one number for each size."),
    (
      "36\t37\nBlack\t1",
      "36 is above the colors' names, but looks like a size. Each line needs a color, and then one number for each size.",
    ),
    ("36 37", "That needs a line of sizes, and then a line for each color."),
  )
  tab = steps.open_step("Production")
  tab.click("Paste finished pairs")
  tab.click("Add these to the pairs already entered")
  tab.type(css("textarea"), text)
  expect tab.texts(role(:alert)) == [reason] and tab.is_disabled("Use these numbers")
}

test "Cancel changes nothing, and the dialog starts afresh" {
  tab = open_tab("/")
  tab.click("Paste order")
  tab.type(css("textarea"), revised)
  tab.click("Cancel")
  expect tab.is_disabled("Undo")
  tab.click("Paste order")
  expect tab.value(css("textarea")) == ""
}

test "a size is added without moving any number" {
  tab = open_tab("/")
  tab.click("Sizes")
  tab.type(css("dialog input"), "35 {tab.value(css("dialog input"))}")
  tab.press("enter")
  expect tab.value("Ordered: Black, size 35") == "" and tab.value("Ordered: Black, size 36") == "60"
  expect tab.texts(css(".count")) == ["3,824", "303", "8", "92"]
}

test "a size is added beside pasted ones whose names have spaces" {
  tab = open_tab("/")
  tab.click("Paste order")
  tab.type(css("textarea"), "\t7 W\t8 M\nRed\t12\t24")
  tab.click("Use these numbers")
  tab.click("Sizes")
  tab.type(css("dialog input"), "{tab.value(css("dialog input"))} 9")
  expect tab.texts(css("dialog tr")) == ["Color 7 W 8 M 9 Total", "Red 12 24 – 36"]
}

test "a size is added beside pasted ones whose headings have two lines" {
  tab = open_tab("/")
  tab.click("Paste order")
  tab.paste(css("textarea"), "\t\"36\n(3)\"\t\"37\n(4)\"\nRed\t12\t24")
  tab.click("Use these numbers")
  tab.click("Sizes")
  tab.type(css("dialog input"), "{tab.value(css("dialog input"))} 38")
  expect rows_of(tab, "How it will read") == ["Red 12 24 – 36"]
}

test "whatever is between the words of a pasted size, adding another keeps its pairs" {
  gaps = [" ", "  ", "\n", "\r\n", " \n", "\t", "\u{a0}", ";", ", ", "/"]
  sizes = List.filled_by(gaps.size, at => "\t\"US{gaps[at]}{at}\"").join("")
  tab = open_tab("/")
  tab.click("Paste order")
  tab.paste(css("textarea"), "{sizes}\nRed{"\t1".repeat(gaps.size)}")
  tab.click("Use these numbers")
  tab.click("Sizes")
  tab.type(css("dialog input"), "{tab.value(css("dialog input"))} 38")
  expect rows_of(tab, "How it will read") == ["Red{" 1".repeat(gaps.size)} – {gaps.size}"]
}

test "a change of sizes warns of the ordered pairs that it would remove" {
  tab = new_order("Color, 36, 37 / Red, 1200, 24 / Sand, 5, 6")
  tab.click("Sizes")
  tab.type(css("dialog input"), "37 36 38")
  expect tab.count(css("dialog .alert")) == 0
  tab.type(css("dialog input"), "3 37")
  expect tab.texts(css("dialog .alert"))
    == ["1,205 ordered pairs are in a size that's missing, and will be removed."]
}

fn ordered_figure(tab: BrowserTab) -> Text { tab.texts(css(".figures > div"))[0] }

fn with_totals(heading: Str) -> Text {
  "Color, 36, 37, 38, {heading} / Black, 24, 48, 24, 96 / White, 12, 24, 12, 48"
}

test "a column of totals isn't a size" {
  tab = new_order(with_totals(each("Total pairs", "Qty", "Q'ty", "Số lượng")))
  expect ordered_figure(tab) == "Pairs ordered 144 2 colors, 3 sizes"
  expect tab.texts(css(".count")) == ["144", "0", "12", "0"]
}

test "a row of totals isn't a color" {
  label = each("Subtotal", "Sub-total", "Total Qty:")
  tab = new_order("Color, 36, 37, 38 / Black, 24, 48, 24 / White, 12, 24, 12 / {label}, 36, 72, 36")
  expect ordered_figure(tab) == "Pairs ordered 144 2 colors, 3 sizes"
}

test "a row and a column of totals are both left out in Vietnamese" {
  tab = new_order(
    "Màu, 36, 37, 38, Tổng số đôi / Đen, 24, 48, 24, 96 / Trắng, 12, 24, 12, 48"
      + " / Tổng số đôi, 36, 72, 36, 144"
  )
  expect ordered_figure(tab) == "Pairs ordered 144 2 colors, 3 sizes"
}

test "a total that disagrees is explained, and can't be used" {
  tab = open_tab("/")
  grid = "Color, 36, 37, 38, TOTAL (PRS) / Black, 24, 48, 24, 98"
  if each(true, false) {
    paste_grid(tab, "Paste order", grid)
  } else {
    tab.click(role(:tab, "Production"))
    paste_grid(tab, "Paste finished pairs", grid)
  }

  expect tab.texts(role(:alert)) == ["The total for Black says 98, but its numbers add up to 96."]
  expect tab.is_disabled("Use these numbers")
  tab.click("Cancel")
  expect tab.is_disabled("Undo")
}

test "totals are left out of finished pairs too" {
  tab = new_order(with_totals("Total pairs"))
  tab.click(role(:tab, "Production"))
  paste_grid(tab, "Paste finished pairs", with_totals("Total pairs"))
  tab.click("Use these numbers")
  expect tab.texts(css(".count")) == ["12", "0", "0", "0"]
  tab.click(role(:tab, "Packing list"))
  expect tab.texts(css(".facts div")) == ["Carton numbers 1 to 12"]
  expect rows_of(tab, "Cartons").last() == "Total 36 72 36 12 144"
}

test "a color's name may have a total's word among others" {
  tab = new_order("Color, 36, 37, 38 / Total Orange, 24, 48, 24 / Tông nâu, 12, 24, 12")
  expect ordered_figure(tab) == "Pairs ordered 144 2 colors, 3 sizes"
  expect tab.value("Ordered: Total Orange, size 37") == "48"
  expect tab.value("Ordered: Tông nâu, size 37") == "24"
}

test "a row called Qty is a color, and not a total" {
  tab = new_order("Size, 36, 37, 38 / Qty, 24, 48, 24")
  expect ordered_figure(tab) == "Pairs ordered 96 1 color, 3 sizes"
  expect tab.value("Ordered: Qty, size 37") == "48"
}

// Its 96 pairs are all finished, and fill 8 cartons of the mix 3-6-3.
fn finished_order() -> BrowserTab {
  tab = new_order("Color, 36, 37, 38 / Black, 24, 48, 24")
  enter(tab, "Order number", "PO-1")
  tab.click("Add an assortment")
  tab.paste("Assortment: A, size 36", "3\t6\t3")
  tab.click(role(:tab, "Production"))
  tab.paste("Finished: Black, size 36", "24\t48\t24")
  tab.click(role(:tab, "Order"))
  tab
}

const next_order = "Color, 36, 37, 38 / Black, 36, 72, 36"
const revise = "Revise the order that's open"
const start_new = "Start a new order"

fn is_unpicked(tab: BrowserTab) -> Bool {
  not tab.is_checked(revise) and not tab.is_checked(start_new)
}

test "the next buyer's order waits for a choice, and takes nothing from the last" {
  tab = finished_order()
  paste_grid(tab, "Paste order", next_order)
  expect is_unpicked(tab) and tab.is_disabled("Use these numbers")
  expect tab.texts(css("dialog .choice p")) == [
    "The order that's open is PO-1. Revising keeps its assortments, terms and finished pairs.",
    "Pick one of these before the numbers can be used.",
  ]
  expect tab.texts(css(".tally")) == ["Read as 144 pairs, 1 color and 3 sizes: 36, 37, 38"]
  expect rows_of(tab, "How it will read") == ["Black 36 72 36 144"]
  for field in [css("textarea"), role(:radio, revise), role(:radio, start_new)] {
    tab.press_in(field, "enter")
    expect is_unpicked(tab)
  }

  tab.click(start_new)
  expect not tab.is_visible("Pick one of these before the numbers can be used.")
  tab.click("Use these numbers")
  expect tab.texts(css(".count")) == ["144", "0", "12", "0"]
  expect tab.count("Assortment: A, size 36") == 0
  expect counts(tab, "Production") == ["0", "12", "144", "0"]
  pick(tab, "PO-1")
  expect counts(tab, "Order") == ["96", "8", "0", "0"]
  expect counts(tab, "Production") == ["8", "0", "0", "0"]
}

test "a revision keeps the mix and the finished pairs, and the next paste asks again" {
  tab = finished_order()
  paste_grid(tab, "Paste order", next_order)
  tab.click(revise)
  tab.click("Use these numbers")
  expect tab.value("Order number") == "PO-1"
  expect tab.texts(css(".count")) == ["144", "12", "0", "0"]
  expect counts(tab, "Production") == ["8", "4", "48", "0"]
  tab.click(role(:tab, "Order"))
  tab.click("Paste order")
  expect is_unpicked(tab)
}

test "what a revision would remove is only warned of once it's picked" {
  tab = finished_order()
  paste_grid(tab, "Paste order", "Color, 36, 37 / Black, 24, 48")
  expect tab.count(css("dialog .alert")) == 0
  tab.click(revise)
  expect tab.texts(css("dialog .alert")) == [
    "These assortments need a size that's missing, and will be removed: A.",
    "24 finished pairs are in a color or a size that's missing, and will be removed.",
  ]
  tab.click("Cancel")
  expect tab.texts(css(".count")) == ["96", "8", "0", "0"]
  expect counts(tab, "Production") == ["8", "0", "0", "0"]
}

test "a refusal shows before a choice is made" {
  tab = finished_order()
  paste_grid(tab, "Paste order", "Color, 36, 37 / Black, 24")
  expect is_unpicked(tab)
  expect tab.texts(role(:alert)) == ["The line “Black” doesn't have one number for each size."]
}

test "the example starts a new order unasked, and a blank order offers no choice" {
  grid = "Color, 36, 37, 38 / Black, 36, 37, 38"
  tab = open_tab("/")
  paste_grid(tab, "Paste order", grid)
  expect tab.is_checked(start_new)
  tab.click("Use these numbers")
  expect ordered_figure(tab) == "Pairs ordered 111 1 color, 3 sizes"
  pick(tab, "New order")
  enter(tab, "Order number", "PO-2")
  paste_grid(tab, "Paste order", grid)
  expect tab.count(role(:radio)) == 0
  tab.click("Use these numbers")
  expect ordered_figure(tab) == "Pairs ordered 111 1 color, 3 sizes"
  expect tab.value("Order number") == "PO-2"
}

test "a repeated line of headings is refused, in ordered and in finished pairs" {
  (step, button) = each(("Order", "Paste order"), ("Production", "Paste finished pairs"))
  tab = steps.open_step(step)
  for grid in [
    "Color, 36, 37, 38 / Black, 24, 48, 24 / Color, 36, 37, 38 / White, 12, 24, 12",
    "Màu, 36, 37, 38 / Đen, 24, 48, 24 / MÀU, 36, 37, 38 / Trắng, 12, 24, 12",
    "Color, 36, 37, 38, Total / Black, 24, 48, 24, 96"
      + " / Color, 36, 37, 38, Total / White, 12, 24, 12, 48",
  ] {
    paste_grid(tab, button, grid)
    expect tab.texts(role(:alert))
      == ["The headings are there twice. Take the repeated line out, or paste one order at a time."]
    expect tab.is_disabled("Use these numbers")
    tab.fire_event(css("dialog form"), "submit")
    tab.click("Cancel")
    expect tab.is_disabled("Undo")
  }
}

const half_sizes = "5, 5.5, 6, 6.5, 7, 7.5, 8, 8.5, 9, 9.5, 10, 10.5, 11, 11.5, 12, 12.5"

fn wide_grid(heading: Str, black: Int, white: Int) -> Text {
  "Color, {half_sizes}, {heading} / Black{", 120".repeat(16)}, {black}"
    + " / White{", 60".repeat(16)}, {white}"
}

test "what was read is stated above the preview, where a misread column can be seen" {
  tab = open_tab("/")
  (width, height) = each((1366, 768), (390, 800))
  tab.resize(width, height)
  paste_grid(tab, "Paste order", wide_grid("Total cartons", 160, 80))
  expect tab.texts(css(".tally"))
    == ["Read as 3,120 pairs, 2 colors and 17 sizes: {half_sizes}, Total cartons"]
  (tally, preview) = (tab.bounding_box(css(".tally")), tab.bounding_box(css("dialog .sheet")))
  expect tally.x >= 0.0 and tally.x + tally.width <= F64(width)
  expect tally.y + tally.height <= min(preview.y, F64(height))
  expect not tab.overflows_horizontally(css(".tally"))
  tab.click("Cancel")
  paste_grid(tab, "Paste order", wide_grid("Total pairs", 1920, 960))
  expect tab.texts(css(".tally")) == ["Read as 2,880 pairs, 2 colors and 16 sizes: {half_sizes}"]
}
