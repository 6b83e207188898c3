// What's stated above the preview is what the order will be, and can all be read.
import test_tabs { css, open_tab }
import ./steps { enter, paste_grid, pick }

with test_tabs

// The pasted sizes and colors partly overlap those of the order that's open.
const grids: List<Text> = [
  "36\nBlack\t1",
  "\t38\t37\t7,5\nSand\t1.200\t0\t5\nBLACK\t0\t0\t0",
  "Color\tQty\t36\t\t37\nBlack\t30\t10\t\t20\nRed\t3\t1\t\t2\nTotal\t33\t11\t\t22",
  "Màu\tUS 7\t36\tTotal/Tổng\nĐen\t999,999\t1\t12\nTotal Orange\t4\t5\t9\nNavy\t-\t\t0",
]

type Way = revising | starting_new | into_blank

test "what's stated is the order that the paste gives, whichever way it's used" {
  set_time_limit(120s)
  way = Way.all[each(0..Way.all.size)]
  tab = open_tab("/")
  pick(tab, "New order")
  if way is not :into_blank {
    tab.click("Add a color")
    enter(tab, "Ordered: Color 1, size 36", "500")
    enter(tab, "Name of the color Color 1", "Black")
    tab.click("Add a color")
  }

  tab.click("Paste order")
  tab.paste(css("textarea"), grids[each(0..grids.size)])
  stated = tab.texts(css(".tally"))
  if way is :revising { tab.click("Revise the order that's open") }
  if way is :starting_new { tab.click("Start a new order") }
  expect tab.texts(css(".tally")) == stated
  tab.click("Use these numbers")

  pairs = tab.texts(css(".count"))[0]
  colors = tab.count(css("[aria-label=Ordered] input.name"))
  headings = tab.texts(css("[aria-label=Ordered] th"))
  sizes = headings[1..headings.size - 2]
  expect stated == [
    "Read as {pairs} {if pairs == "1" { "pair" } else { "pairs" }}, {colors.with_noun("color", "colors")}"
      + " and {sizes.size.with_noun("size", "sizes")}: {sizes.join(", ")}",
  ]
}

test "however many or long the names are, only the preview's table scrolls sideways" {
  set_time_limit(120s)
  long = "W".repeat(120)
  sizes = List.filled_by(60, at => "{at + 1}.5") + [long, "Total cartons"]
  tab = open_tab("/")
  enter(tab, "Order number", long)
  width = each(1366, 390)
  tab.resize(width, 768)
  tab.click("Paste order")
  tab.paste(css("textarea"), "Color\t{sizes.join("\t")}\nBlack{"\t1".repeat(sizes.size)}")
  expect tab.texts(css(".tally")) == ["Read as 62 pairs, 1 color and 62 sizes: {sizes.join(", ")}"]
  for part in [css("dialog"), css(".tally"), css(".choice")] {
    box = tab.bounding_box(part)
    expect box.x >= 0.0 and box.x + box.width <= F64(width)
    expect not tab.overflows_horizontally(part)
  }
}

const half_sizes = "5, 5.5, 6, 6.5, 7, 7.5, 8, 8.5, 9, 9.5, 10, 10.5, 11, 11.5, 12, 12.5"

fn wide_grid(heading: Str, black: Int, white: Int) -> Text {
  "Color, {half_sizes}, {heading} / Black{", 120".repeat(16)}, {black}"
    + " / White{", 60".repeat(16)}, {white}"
}

test "what was read is stated above the preview, where a misread column can be seen" {
  tab = open_tab("/")
  (width, height) = each((1366, 768), (390, 800))
  tab.resize(width, height)
  paste_grid(tab, "Paste order", wide_grid("Total cartons", 160, 80))
  expect tab.texts(css(".tally"))
    == ["Read as 3,120 pairs, 2 colors and 17 sizes: {half_sizes}, Total cartons"]
  (tally, preview) = (tab.bounding_box(css(".tally")), tab.bounding_box(css("dialog .sheet")))
  expect tally.x >= 0.0 and tally.x + tally.width <= F64(width)
  expect tally.y + tally.height <= min(preview.y, F64(height))
  expect not tab.overflows_horizontally(css(".tally"))
  tab.click("Cancel")
  paste_grid(tab, "Paste order", wide_grid("Total pairs", 1920, 960))
  expect tab.texts(css(".tally")) == ["Read as 2,880 pairs, 2 colors and 16 sizes: {half_sizes}"]
}
