// Rows and columns of totals in a paste, as the planner sees them.
import test_tabs { css, open_tab, role }
import ./steps { new_order, ordered_figure, paste_grid, rows_of }

with test_tabs

fn with_totals(heading: Str) -> Text {
  "Color, 36, 37, 38, {heading} / Black, 24, 48, 24, 96 / White, 12, 24, 12, 48"
}

test "a column of totals isn't a size" {
  tab = new_order(with_totals(each("Total pairs", "Qty", "Q'ty", "Số lượng")))
  expect ordered_figure(tab) == "Pairs ordered 144 2 colors, 3 sizes"
  expect tab.texts(css(".count")) == ["144", "0", "12", "0"]
}

test "a row of totals isn't a color" {
  label = each("Subtotal", "Sub-total", "Total Qty:")
  tab = new_order("Color, 36, 37, 38 / Black, 24, 48, 24 / White, 12, 24, 12 / {label}, 36, 72, 36")
  expect ordered_figure(tab) == "Pairs ordered 144 2 colors, 3 sizes"
}

test "a row and a column of totals are both left out in Vietnamese" {
  tab = new_order(
    "Màu, 36, 37, 38, Tổng số đôi / Đen, 24, 48, 24, 96 / Trắng, 12, 24, 12, 48"
      + " / Tổng số đôi, 36, 72, 36, 144"
  )
  expect ordered_figure(tab) == "Pairs ordered 144 2 colors, 3 sizes"
}

test "a total that disagrees is explained, and can't be used" {
  tab = open_tab("/")
  grid = "Color, 36, 37, 38, TOTAL (PRS) / Black, 24, 48, 24, 98"
  if each(true, false) {
    paste_grid(tab, "Paste order", grid)
  } else {
    tab.click(role(:tab, "Production"))
    paste_grid(tab, "Paste finished pairs", grid)
  }

  expect tab.texts(role(:alert)) == ["The total for Black says 98, but its numbers add up to 96."]
  expect tab.is_disabled("Use these numbers")
  tab.click("Cancel")
  expect tab.is_disabled("Undo")
}

test "totals are left out of finished pairs too" {
  tab = new_order(with_totals("Total pairs"))
  tab.click(role(:tab, "Production"))
  paste_grid(tab, "Paste finished pairs", with_totals("Total pairs"))
  tab.click("Use these numbers")
  expect tab.texts(css(".count")) == ["12", "0", "0", "0"]
  tab.click(role(:tab, "Packing list"))
  expect tab.texts(css(".facts div")) == ["Carton numbers 1 to 12"]
  expect rows_of(tab, "Cartons").last() == "Total 36 72 36 12 144"
}

test "a color's name may have a total's word among others" {
  tab = new_order("Color, 36, 37, 38 / Total Orange, 24, 48, 24 / Tông nâu, 12, 24, 12")
  expect ordered_figure(tab) == "Pairs ordered 144 2 colors, 3 sizes"
  expect tab.value("Ordered: Total Orange, size 37") == "48"
  expect tab.value("Ordered: Tông nâu, size 37") == "24"
}

test "a row called Qty is a color, and not a total" {
  tab = new_order("Size, 36, 37, 38 / Qty, 24, 48, 24")
  expect ordered_figure(tab) == "Pairs ordered 96 1 color, 3 sizes"
  expect tab.value("Ordered: Qty, size 37") == "48"
}
