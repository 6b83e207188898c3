import sim
import ./typed_sizes { read_sizes }

fn expected() -> PastedGrid {
  PastedGrid {
    sizes: ["7", "7.5"],
    colors: [
      PastedColor { name: "Xanh lá", pairs: [1200, 0] },
      PastedColor { name: "Đen", pairs: [0, 30] },
    ],
  }
}

test "the same grid is read however it was written" {
  text = each(
    "Color\t7\t7.5\r\nXanh lá\t1,200\t\r\nĐen\t-\t30\r\n",
    "\t7\t\t7,5\n\nXanh lá \t1.200\t\t0\n\t\t\t\nĐen\t\t\t30",
    "7\t7.5\nXanh lá\t1200\t0\nĐen\t0\t30",
    "4471\t7\t7.5\nXanh lá\t1200\t0\nĐen\t0\t30",
    "Màu;7;7,5\nXanh lá;1.200;\nĐen;;30",
    "Color,7,7.5\nXanh lá,\"1,200\",\nĐen, 0, 30",
    "Màu sắc  7  7,5\nXanh lá  1200  -\nĐen  -  30",
    "7 7.5\nXanh lá 1200 0\nĐen 0 30",
    "Màu\t7\t7.5\tTổng\nXanh lá\t1200\t\t1.200\nĐen\t\t30\t30\nTỔNG CỘNG:\t1200\t30\t1230",
  )
  expect read_grid(text) == expected()
}

test "totals may come before the first size, with no corner or between spaces" {
  text = each(
    "Total pairs\t7\t7.5\nXanh lá\t1200\t1200\t0\nĐen\t30\t0\t30",
    "Qty 7 7.5\nXanh lá 1200 1200 0\nĐen 30 0 30",
    "Màu sắc Tổng 7 7.5\nXanh lá 1200 1200 0\nĐen 30 0 30",
  )
  expect read_grid(text) == expected()
}

test "a row of totals may add up a blank column" {
  grid = "\t7\t\t7.5\nXanh lá\t1200\t\t0\nĐen\t0\t\t30\nTotal\t1200\t"
  expect read_grid("{grid}{each("0", "-")}\t30") == expected()
  expect read_grid("{grid}5\t30") fails Mistake.no_size
}

test "a total that doesn't add up is a mistake" {
  expect read_grid("\t7\t8\tTotal\nRed\t1\t2\t4") fails Mistake.wrong_total("Red", 4, 3)
  expect read_grid("\t7\t8\nRed\t1\t2\nTotal\t1\t5") fails Mistake.wrong_total("8", 5, 2)
}

test "a second column of totals is checked too" {
  expect read_grid("\t7\t8\tQty\tTotal\nRed\t1\t2\t3\t4") fails Mistake.wrong_total("Red", 4, 3)
}

test "the total of the totals is checked" {
  grid = "\t7\tTotal\nRed\t1\t1\nBlue\t2\t2\nSum\t3\t4"
  expect read_grid(grid) fails Mistake.wrong_total("Sum", 4, 3)
}

test "a total of a million or more is checked" {
  grid = "\t7\t8\tTotal\nRed\t600,000\t600,000\t"
  expect read_grid(grid + "1,200,000").sizes == ["7", "8"]
  expect read_grid(grid + "1,300,000") fails Mistake.wrong_total("Red", 1_300_000, 1_200_000)
}

test "a total is checked whatever follows its number" {
  grid = "\t7\tTotal\nRed\t96\t"
  rest = each(" prs", ".00", ",0 đôi", " (8 cartons)")
  expect read_grid("{grid}96{rest}").sizes == ["7"]
  expect read_grid("{grid}98{rest}") fails Mistake.wrong_total("Red", 98, 96)
}

test "a total that no pairs could add up to is refused" {
  typed = each("96.5", "-96", "99999999999999999999999")
  expect read_grid("\t7\tTotal\nRed\t96\t{typed}") fails Mistake.not_pairs("Red", typed)
}

test "a total that states no number is left out, but a dash is no pairs" {
  grid = "\t7\tTotal\nRed\t96\t"
  expect read_grid(grid + each("", "n/a", "#REF!", "--", "=SUM(B2:B2)")).sizes == ["7"]
  expect read_grid(grid + each("-", "–")) fails Mistake.wrong_total("Red", 0, 96)
}

test "what would need a guess is refused" {
  expect read_grid(each("", "\n\n", "36 37", "\t7\nTotal\t0", "a,\"b\nc,d")) fails Mistake.no_grid
  expect read_grid("\t7\t\nRed\t1\t2") fails Mistake.no_size
  expect read_grid("\t7\t8\n\t1\t2") fails Mistake.no_color
  expect read_grid("\t7,5\t7.5\nRed\t1\t2") fails Mistake.repeated("7.5")
  expect read_grid("7 8\nRed 1 2\nRED 3 4") fails Mistake.repeated("RED")
  expect read_grid(
    each("7 8\nRed 1", "7 8\nRed 1 2 3", "Color 7 8\nRed 1 2 3")
  ) fails Mistake.uneven("Red")
  expect read_grid("7 8\nRed 1 2.5") fails Mistake.not_pairs("Red", "2.5")
}

test "commas inside numbers don't divide a grid that's between spaces" {
  expect read_grid("Color 7 7,5\nRed 30 1,200")
    == PastedGrid { sizes: ["7", "7.5"], colors: [PastedColor { name: "Red", pairs: [30, 1200] }] }
}

test "commas still divide a grid whose names end in numbers" {
  expect read_grid(each("PO 12,5\nColor 1,20", "Color,5\nColor 1,20"))
    == PastedGrid { sizes: ["5"], colors: [PastedColor { name: "Color 1", pairs: [20] }] }
  expect read_grid("Color,5\nColor 1,200").colors == [PastedColor { name: "Color 1", pairs: [200] }]
  expect read_grid("4,5\n101,120,240").colors == [PastedColor { name: "101", pairs: [120, 240] }]

  expect read_grid("Color,36\nRed;Sand,12").colors
    == [PastedColor { name: "Red;Sand", pairs: [12] }]

  // This could as well be one number, under size 4,5.
  expect read_grid("4,5\nColor 1,120,240") fails Mistake.not_pairs("Color", "1,120,240")
}

test "a lone size needs no corner" {
  expect read_grid("36\nDark red{each(";", ",", " ")}12")
    == PastedGrid { sizes: ["36"], colors: [PastedColor { name: "Dark red", pairs: [12] }] }
}

test "the first size isn't taken for the corner when a column is missing" {
  expect read_grid(
    each("36\t37\t38\nRed\t1\t2", "36\t37\t38\n10\t20\t30")
  ) fails Mistake.size_in_corner("36")
}

test "any grid reads back" (first: [Pairs; 3], second: [Pairs; 3]) {
  separator = each("\t", ";", ",", " ")
  lines = [
    ["Color", "36", "37", "38"],
    ["Dark red"] + first.map(it => "{it}"),
    ["Sand"] + second.map(it => "{it}"),
  ]
  grid = read_grid(lines.map(line => line.join(separator)).join("\n"))
  expect grid.colors.map(color => color.pairs) == [first, second]
}

test "any grid reads back with half sizes and thousands marks" (pairs: [[Pairs; 3]; 2]) {
  (separator, mark) = (each("\t", ";", ",", " "), each(",", "."))
  sizes = ["4", "4{mark}5", "5"].filter(_ => Sim.below(4) > 0)
  if sizes.is_empty() { return }
  names = ["Dark red", "Sand"]
  var lines: List<List<Text>> = [each(List<Text>(), ["Color"]) + sizes]
  for at, name in names {
    lines.push([name] + pairs[at][..sizes.size].map(it => it.with_commas().replace(",", mark)))
  }

  quoted = lines.map(line => line.map(cell => if separator == "," and cell.has(',') {
    "\"{cell}\""
  } else {
    cell
  }))

  grid = read_grid(quoted.map(line => line.join(separator)).join("\n"))
  expect grid.sizes == sizes.map(size => size.replace(",", "."))
  expect grid.colors
    == List.filled_by(2, at => PastedColor { name: names[at], pairs: pairs[at][..sizes.size] })
}

test "a grid that lacks any one column is refused" (pairs: [Pairs; 3]) {
  sizes = each(["36", "37", "38"], ["7.5", "8", "8.5"], ["230", "240", "250"], ["44", "43", "42"])
  var cells = [Text("Red")] + pairs.map(it => "{it}")
  cells.remove(each(0..4))
  (separator, has_corner) = (each("\t", ";", ",", " "), each(false, true))
  corner = if has_corner { "Color{separator}" } else { "" }
  expect read_grid("{corner}{sizes.join(separator)}\n{cells.join(separator)}") fails _
}

test "no text causes a panic" (pieces: List<u8>) {
  alphabet = ["\t", "\n", ",", ";", " ", "\"", "1", "-", "Red", "Total", "é"]
  start = each("", "\t7\tQty\nRed\t1\t", "Color Qty 7\nRed 1 1")
  text = start + pieces.map(piece => alphabet[Int(piece) % alphabet.size]).join("")
  _ = read_sizes(text) catch _ {}
  grid = read_grid(text) catch _ { return }
  expect grid.colors.all(color => color.pairs.size == grid.sizes.size)
}
