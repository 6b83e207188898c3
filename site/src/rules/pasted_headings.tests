// Draws grids that have their first line again, or a line that's nearly the same.
import sim
import unicode
import ./order { Pairs }
import ./paste_mistake { Mistake }
import ./pasted_grid { read_grid }

type Quantities = [[Pairs; 3]; 2]

// It may have a corner, and a column of totals before or after its sizes.
fn draw_grid(pairs: Quantities) -> List<List<Text>> {
  corners: List<List<Text>> = [[], [""], ["Color"], ["Màu sắc"], ["Color - size"], ["4471"]]
  runs: List<List<Text>> = [["36", "37", "38"], ["7", "7,5", "8"], ["S", "M", "L"]]
  (corner, total_at) = (sim.one_of(corners), sim.one_of([none, some(0), some(3)]))
  var headings = sim.one_of(runs)
  if total_at is some(at) { headings.insert(at, "Tổng") }
  var lines: List<List<Text>> = [corner + headings]
  for row, name in ["Dark red", "Sand"] {
    var cells = pairs[row].map(it => it.with_commas())
    if total_at is some(at) { cells.insert(at, pairs[row].sum().with_commas()) }
    lines.push([Text(name)] + cells)
  }

  lines
}

fn respelled(cell: Str) -> Text {
  cased = sim.one_of([Text(cell), unicode.upper(cell), unicode.lower(cell), unicode.nfd(cell)])
  if cell.is_empty() { return sim.one_of(["", " "]) }
  gaps: List<Text> = ["", " ", "  ", "\u{a0}"]
  "{sim.one_of(gaps)}{cased}{sim.one_of(gaps)}"
}

fn pasted(lines: [List<Text>], separator: Str) -> Text {
  quoted = lines.map(line => line.map(cell => if separator == "," and cell.has(',') {
    "\"{cell}\""
  } else {
    cell
  }))

  quoted.map(line => line.join(separator)).join("\n")
}

test "a repeat of the first line is refused, wherever and however it's typed" (pairs: Quantities) {
  var lines = draw_grid(pairs)
  repeat = lines[0].map(cell => respelled(cell))
  at = 1 + Sim.below(lines.size)
  lines.insert(at, repeat)
  text = sim.one_of(["", "\n"]) + pasted(lines, each("\t", ";", ",", " "))
  expect read_grid(text) fails Mistake.repeated_headings
}

test "a repeat is found between spaces, though its first line is divided in its own way" {
  text = each(
    "Màu sắc Tổng 7 8\nRed 3 1 2\nMÀU SẮC TỔNG 7 8",
    "Color - size 7 8\nRed 1 2\ncolor - size 7 8",
    "Color 7 7,5\nRed 30 1,200\nColor  7  7,5",
  )
  expect read_grid(text) fails Mistake.repeated_headings
}

test "a line that differs from the first in any one cell is a color" (other: Pairs) {
  headings: List<Text> = ["Màu sắc", "36", "37", "38"]
  var line = copy headings
  at = each(0..headings.size)
  line[at] = if at == 0 { sim.one_of(["Black", "Mau sac", "Màu"]) } else { "{other}" }
  if line == headings { return }
  colors = read_grid(pasted([headings, line], each("\t", ";", ",", " "))).colors
  expect colors.map(color => [color.name] + color.pairs.map(pairs => "{pairs}")) == [line]
}
