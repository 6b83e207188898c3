// Draws grids with rows and columns of totals, labeled by the rule in README.md.
import sim
import unicode
import ./order { Pairs }
import ./pasted_grid { PastedColor, PastedGrid, read_grid }

// Spelled as the rule spells them, and kept apart from the reader's own lists.
const totals: List<Text> = ["total", "totals", "subtotal", "ttl", "sum", "tổng", "cộng"]

const companions: List<Text> = [
  "grand", "sub", "qty", "q'ty", "quantity", "pair", "pairs", "prs", "số", "lượng", "đôi", "SL",
]

const gaps: List<Text> = [
  " ",
  "  ",
  "\u{a0}",
  "-",
  " - ",
  ".",
  ": ",
  " (",
  ")",
  "[",
  "]",
  "\{",
  "}",
]

fn draw_word(words: [Text]) -> Text {
  word = sim.one_of(words)
  parted = unicode.nfd(word)
  var plain = ""
  for byte in parted.replace("đ", "d").bytes {
    if byte < 128 { plain.push(byte) }
  }

  sim.one_of([word, unicode.upper(word), parted, plain, word.replace("'", "’")])
}

// Has one of `needed`, among up to two more of the rule's words.
fn draw_label(needed: [Text], others: [Text] = totals + companions) -> Text {
  var words = List.filled_by(Sim.below(3), _ => draw_word(others))
  words.insert(Sim.below(words.size + 1), draw_word(needed))
  label = words.join(sim.one_of(gaps))
  sim.one_of([label, "({label})", "<{label}>", "【{label}】", "{label}:", "{label}."])
}

// A row or a column of a sheet, which adds up the grid's colors or sizes at these positions.
data Line { label: Text, positions: List<Int>, is_total: Bool }

// The lines that have these names, with up to two totals anywhere among them.
fn draw_lines(names: [Text], needed: [Text]) -> List<Line> {
  var lines =
    List.filled_by(names.size, at => Line { label: names[at], positions: [at], is_total: false })
  for _ in 0..Sim.below(3) {
    positions = List.filled_by(names.size, at => Int(at))
    total = Line { label: draw_label(needed), positions, is_total: true }
    lines.insert(Sim.below(lines.size + 1), total)
  }

  lines
}

type Quantities = [[Pairs; 3]; 2]

data Sheet { grid: PastedGrid, rows: List<Line>, columns: List<Line> }

fn draw_sheet(pairs: Quantities) -> Sheet {
  grid = PastedGrid {
    sizes: ["36", "37", "38"],
    colors: [
      PastedColor { name: "Total Orange", pairs: pairs[0] },
      PastedColor { name: "Đen", pairs: pairs[1] },
    ],
  }

  Sheet {
    grid,
    rows: draw_lines(grid.colors.map(color => color.name), totals),
    columns: draw_lines(grid.sizes, totals + companions),
  }
}

fn Sheet.sum(self, row: Line, column: Line) -> Int {
  row.positions.sum(color => column.positions.sum(size => @grid.colors[color].pairs[size]))
}

fn draw_total(number: Int) -> Text {
  grouped = number.with_commas()
  figure = sim.one_of(["{number}", grouped, grouped.replace(",", "."), "{grouped}.00"])
  figure + sim.one_of(["", " prs", " đôi"])
}

fn Sheet.draw_cell(self, row: Line, column: Line) -> Text {
  sum = @sum(row, column)
  if row.is_total or column.is_total { return draw_total(sum) }
  if column.positions.is_empty() { "" } else { "{sum}" }
}

fn Sheet.cells(self) -> List<List<Text>> {
  [[Text("Color")] + @columns.map(column => column.label)]
    + @rows.map(row => [row.label] + @columns.map(column => @draw_cell(row, column)))
}

fn as_text(cells: [List<Text>], separator: Str) -> Text {
  quoted =
    cells.map(row => row.map(cell => if cell.contains(separator) { "\"{cell}\"" } else { cell }))
  quoted.map(row => row.join(separator)).join("\n")
}

test "correct totals never change what's read" (pairs: Quantities) {
  sheet = draw_sheet(pairs)
  expect read_grid(as_text(sheet.cells(), each("\t", ";", ","))) == sheet.grid
}

test "correct totals change nothing in a grid with no corner" (pairs: Quantities) {
  sheet = draw_sheet(pairs)
  var cells = sheet.cells()
  cells[0].remove(0)
  expect read_grid(as_text(cells, "\t")) == sheet.grid
}

test "correct totals change nothing in a grid with a blank column" (pairs: Quantities) {
  var sheet = draw_sheet(pairs)
  blank = Line { label: "", positions: [], is_total: false }
  at = Sim.below(sheet.columns.size + 1)
  sheet.columns.insert(at, blank)
  expect read_grid(as_text(sheet.cells(), "\t")) == sheet.grid
}

test "correct totals with one-word headings change nothing between spaces" (pairs: Quantities) {
  var sheet = draw_sheet(pairs)
  for edit row in sheet.rows {
    if row.is_total { row.label = "{draw_word(companions)} {draw_word(totals)}:" }
  }

  for edit column in sheet.columns {
    if column.is_total { column.label = draw_word(totals + companions) }
  }

  corner = each("", "Color", "Màu sắc", "Size Qty")
  var text = "{corner} {sheet.columns.map(column => column.label).join(" ")}"
  for row in sheet.rows {
    text.add("\n{row.label}")
    for column in sheet.columns { text.add(" {sheet.sum(row, column)}") }
  }

  expect read_grid(text) == sheet.grid
}

test "any total that disagrees is refused, with both numbers" (pairs: Quantities, stated: u32) {
  sheet = draw_sheet(pairs)
  for down, row in sheet.rows {
    for across, column in sheet.columns {
      sum = sheet.sum(row, column)
      if not (row.is_total or column.is_total) or stated == sum { continue }
      var cells = sheet.cells()
      cells[down + 1][across + 1] = draw_total(stated)
      name = if column.is_total { row.label } else { column.label }
      expect read_grid(as_text(cells, "\t")) fails Mistake.wrong_total(name, stated, sum)
    }
  }
}

test "a label with any other word, or with none, is a size or a color" (pairs: Pairs) {
  other = draw_label(["orange", "nâu", "36", "summer", "totally", "subtotals", "total/qty"])
  label = sim.one_of([other, "-", "( )"])
  expect read_grid("Color\t{label}\n{label}\t{pairs}")
    == PastedGrid { sizes: [label], colors: [PastedColor { name: label, pairs: [pairs] }] }
}

test "a row with only companion words is a color" (pairs: Pairs) {
  name = draw_label(companions, others: companions)
  expect read_grid("Size\t36\n{name}\t{pairs}").colors == [PastedColor { name, pairs: [pairs] }]
}
