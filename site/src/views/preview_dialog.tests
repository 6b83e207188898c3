import test_tabs { css, open_tab, role }
import ./steps { open_step, paste_grid }

with test_tabs

test "a mistake is explained, and can't be used" {
  tab = open_tab("/")
  tab.click("Paste order")
  tab.type(css("textarea"), "\t36\t37\nRed\t12\t1O")
  expect tab.texts(role(:alert))
    == ["“1O”, in Red, isn't a whole number of pairs from 0 to 999,999."]
  expect tab.is_disabled("Use these numbers")
}

test "each refusal has its own reason" {
  (text, reason) = each(
    ("36\nTeal 1", "The order has no color called Teal."),
    ("35\nBlack 1", "The order has no size 35."),
    ("36\nBlack 999999", "Black would have more than 999,999 pairs of one size."),
    ("36\nBlack 1\nblack 2", "black is there twice."),
    ("\t36\t\nBlack\t1\t2", "Each column needs a size."),
    ("\t36\n\t1", "Each line needs a color's name at its start."),
    ("\t36\t37\nBlack\t1", "The line “Black” doesn't have one number for each size."),
    (
      "36\t37\nBlack\t1",
      "36 is above the colors' names, but looks like a size. Each line needs a color, and then one number for each size.",
    ),
    ("36 37", "That needs a line of sizes, and then a line for each color."),
  )
  tab = open_step("Production")
  tab.click("Paste finished pairs")
  tab.click("Add these to the pairs already entered")
  tab.type(css("textarea"), text)
  expect tab.texts(role(:alert)) == [reason] and tab.is_disabled("Use these numbers")
}

test "a repeated line of headings is refused, in ordered and in finished pairs" {
  (step, button) = each(("Order", "Paste order"), ("Production", "Paste finished pairs"))
  tab = open_step(step)
  for grid in [
    "Color, 36, 37, 38 / Black, 24, 48, 24 / Color, 36, 37, 38 / White, 12, 24, 12",
    "Màu, 36, 37, 38 / Đen, 24, 48, 24 / MÀU, 36, 37, 38 / Trắng, 12, 24, 12",
    "Color, 36, 37, 38, Total / Black, 24, 48, 24, 96"
      + " / Color, 36, 37, 38, Total / White, 12, 24, 12, 48",
  ] {
    paste_grid(tab, button, grid)
    expect tab.texts(role(:alert))
      == ["The headings are there twice. Take the repeated line out, or paste one order at a time."]
    expect tab.is_disabled("Use these numbers")
    tab.fire_event(css("dialog form"), "submit")
    tab.click("Cancel")
    expect tab.is_disabled("Undo")
  }
}

test "Cancel changes nothing, and the dialog starts afresh" {
  tab = open_tab("/")
  tab.click("Paste order")
  tab.type(css("textarea"), "Màu\t36\t37\nCoral\t10\t20\n")
  tab.click("Cancel")
  expect tab.is_disabled("Undo")
  tab.click("Paste order")
  expect tab.value(css("textarea")) == ""
}
