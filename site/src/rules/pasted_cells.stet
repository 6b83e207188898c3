// Divides pasted text into rows of cells, at its tabs, semicolons, commas or spaces.
import csv
import unicode
import extra/data_table/clipboard_text
import ./cartons { positions }
import ./editing { same_name }
import ./paste_mistake { Mistake }
import ./pasted_totals { is_total_column }
import ./quantity { read_pairs, read_total, starts_with_digit }
import ./typed_sizes { is_half_size, size_words }

// The words of a line. Headings and a color's pairs are written in different ways, which decide
// both what a comma means and where a cell ends between spaces.
type Words = headings(List<Text>) | pairs(List<Text>)

type Layout = tabs | separated_by(u8) | spaced(List<Words>)

// The cells are trimmed, and blank rows are left out.
pub fn split_cells(text: Str) -> List<List<Text>> {
  rows = match layout_of(text) {
    :tabs => clipboard_text.read(text)
    :separated_by(mark) => csv.rows(text, mark) catch _ { fail Mistake.no_grid }
    :spaced(lines) => split_at_spaces(lines)
  }

  rows
    .map(row => row.map(cell => Text(unicode.trim(cell))))
    .filter(row => row.any(cell => not cell.is_empty()))
}

pub fn have_same_cells(a: [Text], b: [Text]) -> Bool {
  claim result == (a.size == b.size and every at, cell in a { same_name(cell, b[at]) })

  a.size == b.size
    and positions(a.size).all(at => unicode.name_key(a[at]) == unicode.name_key(b[at]))
}

fn layout_of(text: Str) -> Layout {
  if text.has('\t') { return :tabs }
  lines = text.lines().filter(line => not line.is_blank())
  if is_in_every_line(lines, ';') { return :separated_by(';') }

  // A repeat of the first line is headings too, so that it comes out as the same cells.
  first = words_of(lines[0])
  spaced = lines.map(words_of).map(words => {
    if have_same_cells(words, first) { Words.headings(first) } else { Words.pairs(words) }
  })

  if is_in_every_line(lines, ',') and spaced.any(has_dividing_comma) { return :separated_by(',') }
  :spaced(spaced)
}

// A lone size with no corner has nothing to be separated from.
fn is_in_every_line(lines: [Str], separator: u8) -> Bool {
  has_lone_size = lines.size > 1 and size_words(lines[0]).size == 1
  lines[if has_lone_size { 1 } else { 0 }..].all(line => line.has(separator))
}

// A comma divides nothing inside a size such as 7,5, or pairs such as 1,200.
fn has_dividing_comma(line: Words) -> Bool {
  match line {
    :headings(words) =>
      words.any(word => word.has(',') and not (starts_with_digit(word) and is_half_size(word)))
    :pairs(words) => words[0].has(',')
      or words[1..].any(
        word => word.has(',') and not (starts_with_digit(word) and read_total(word) is not none)
      )
  }
}

fn split_at_spaces(lines: [Words]) -> List<List<Text>> {
  width = if lines.get(1) is some(:pairs(words)) { split_pairs(words).size } else { 0 }
  lines.map(line => match line {
    :headings(words) => split_headings(words, width)
    :pairs(words) => split_pairs(words)
  })
}

// A color's name may be several words, and runs up to the first number or dash.
fn split_pairs(words: [Text]) -> List<Text> {
  at = words.find_where(word => starts_with_digit(word) or read_pairs(word) == 0) else return words
  joined_before(words, at)
}

// The corner may be several words too, and runs up to the first size. But if the row below has more
// cells than that makes, the corner's last words may be the headings of totals.
fn split_headings(words: [Text], width: Int) -> List<Text> {
  first_size = words.find_where(starts_with_digit)
  cells = if first_size is some(at) { joined_before(words, at) } else { List<Text>() + words }
  corner = words[..first_size else 1]
  start = corner.size - (width - cells.size)
  has_totals = 0 <= start < corner.size and corner[start..].all(is_total_column)
  if has_totals { joined_before(words, start) } else { cells }
}

fn joined_before(words: [Text], at: Int) -> List<Text> { [words[..at].join(" ")] + words[at..] }

fn words_of(line: Str) -> List<Text> { line.words().list().map(word => Text(word)) }
