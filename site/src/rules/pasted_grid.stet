// Reads a grid that was copied from a spreadsheet or typed out: a line of sizes, and then a line
// for each color. It refuses whatever it would have to guess at.
import csv
import text_search
import unicode
import extra/data_table/clipboard_text
import ./cartons { positions }
import ./editing { are_distinct, find_name, same_name }
import ./order { Pairs }
import ./quantity { is_dash, read_pairs, read_total }

// In English, and in Vietnamese without its accents.
const total_words: List<Text> = ["total", "totals", "subtotal", "ttl", "sum", "tong", "cong"]

const companion_words: List<Text> = [
  "grand", "sub", "qty", "q'ty", "quantity", "pair", "pairs", "prs", "so", "luong", "doi", "sl",
]

// Sizes in millimeters go up in tens.
const widest_step = 10.0

pub data PastedColor { name: Text, pairs: List<Pairs> }

pub data PastedGrid { sizes: List<Text>, colors: List<PastedColor> }

pub spec fn PastedGrid.is_unambiguous(self) -> Bool {
  are_distinct(@sizes)
    and are_distinct(@colors.map(color => color.name))
    and every color in @colors { color.pairs.size == @sizes.size }
}

pub type Mistake =
  | no_grid
  | no_size
  | no_color
  | size_in_corner(Text)
  | repeated(Text)
  | repeated_headings
  | uneven(Text)
  | not_pairs(color: Text, typed: Text)
  | wrong_total(name: Text, stated: Int, sum: Int)

pub fn read_grid(text: Str) -> PastedGrid {
  claim if succeeds { result.is_unambiguous() }

  rows = split_cells(text).filter(row => row.any(cell => not cell.is_empty()))
  if rows.size < 2 { fail Mistake.no_grid }
  body = rows[1..]

  // A repeat may be a page break or the start of another order.
  if body.any(row => have_same_cells(row, rows[0])) { fail Mistake.repeated_headings }

  // The corner above the colors' names may have been left out.
  starts_with_heading = starts_with_digit(rows[0][0]) or is_total_column(rows[0][0])
  lacks_corner = starts_with_heading and body.all(row => row.size == rows[0].size + 1)
  header = if lacks_corner { rows[0][..] } else { rows[0][1..] }
  if body.first_where(row => row.size != header.size + 1) is some(row) {
    fail Mistake.uneven(row[0])
  }

  columns = size_columns(header, body)
  totals = positions(header.size).filter(column => is_total_column(header[column]))
  sizes = checked_sizes(columns.map(column => header[column]))
  if not lacks_corner and are_neighbors(rows[0][0], sizes[0]) {
    fail Mistake.size_in_corner(rows[0][0])
  }

  colors = body.filter(row => not is_total_row(row[0])).map(row => read_color(row, columns, totals))
  if colors.is_empty() { fail Mistake.no_grid }
  refuse_repeats(colors.map(color => color.name))

  for row in body.filter(row => is_total_row(row[0])) {
    for size, column in columns {
      check_total(sizes[size], row[column + 1], colors.sum(color => color.pairs[size]))
    }

    all_pairs = colors.sum(color => color.pairs.sum())
    for column in totals { check_total(row[0], row[column + 1], all_pairs) }
  }

  PastedGrid { sizes, colors }
}

// A heading may have been wrapped, and a field of one line would run its words together.
pub fn sizes_line(sizes: [Text]) -> Text { sizes.join(" ").words().list().join(" ") }

// Reads a line such as "36 37 38" or "6, 6.5, 7". A pasted size may be several words, as "US 7" is,
// so those that are `known` already are kept whole.
pub fn read_sizes(typed: Str, known: [Text] = []) -> List<Text> {
  claim if succeeds { are_distinct(result) }

  words = size_words(typed)
  var sizes = List<Text>(), at = 0
  while at < words.size {
    matches = known.filter(size => is_spelled_first(words[at..], size))
    size = matches.max_by(it => size_words(it).size) else words[at]
    sizes.push(size)
    at += max(1, size_words(size).size)
  }

  checked_sizes(sizes)
}

fn is_spelled_first(words: [Text], size: Str) -> Bool {
  count = size_words(size).size
  1 < count <= words.size and words[..count] == size_words(size)
}

fn size_words(typed: Str) -> List<Text> {
  words = typed.replace(";", " ").replace(", ", " ").words().list()
  var sizes = List<Text>()
  for word in words {
    if is_half_size(word) {
      sizes.push(word)
    } else {
      for part in word.split(',') { sizes.push(part) }
    }
  }

  sizes.filter(size => not size.is_empty())
}

fn have_same_cells(a: [Text], b: [Text]) -> Bool {
  claim result == (a.size == b.size and every at, cell in a { same_name(cell, b[at]) })

  a.size == b.size
    and positions(a.size).all(at => unicode.name_key(a[at]) == unicode.name_key(b[at]))
}

fn words_of(line: Str) -> List<Text> { line.words().list().map(word => Text(word)) }

fn starts_with_digit(text: Str) -> Bool { not text.is_empty() and text[0].is_digit() }

// A corner may be a number, such as the order's, but not one that carries on the run of sizes.
fn are_neighbors(corner: Str, size: Str) -> Bool {
  corner.replace(",", ".").to_float() is some(before)
    and size.to_float() is some(first)
    and (first - before).abs() <= widest_step
}

fn is_half_size(word: Str) -> Bool { word.ends_with(",5") and word.find(',') == word.size - 2 }

// A half size is the same size whether it's written 7,5 or 7.5.
fn checked_sizes(labels: [Text]) -> List<Text> {
  claim if succeeds { are_distinct(result) and result.size == labels.size }

  sizes = labels.map(label => label.replace(",", "."))
  if sizes.is_empty() or sizes.has("") { fail Mistake.no_size }
  refuse_repeats(sizes)
  sizes
}

fn refuse_repeats(names: [Text]) {
  claim succeeds == are_distinct(names)

  for at, name in names {
    if find_name(names[..at], name) is not none { fail Mistake.repeated(name) }
  }
}

// Leaves out the columns of totals, and any that's blank but for a total of 0.
fn size_columns(header: [Text], body: [List<Text>]) -> List<Size> {
  positions(header.size).filter(column => {
    is_blank = header[column].is_empty() and body.all(row => {
      cell = row[column + 1]
      cell.is_empty() or (is_total_row(row[0]) and read_total(cell) == 0)
    })

    not is_blank and not is_total_column(header[column])
  })
}

fn read_color(row: [Text], columns: [Size], totals: [Size]) -> PastedColor {
  claim if succeeds { result.pairs.size == columns.size }

  name = row[0]
  if name.is_empty() { fail Mistake.no_color }
  pairs = columns.map(
    column => read_pairs(row[column + 1]) else fail Mistake.not_pairs(name, row[column + 1])
  )
  for column in totals { check_total(name, row[column + 1], pairs.sum()) }

  PastedColor { name, pairs }
}

fn is_total_column(heading: Str) -> Bool {
  words = label_words(heading)
  not words.is_empty() and words.all(word => total_words.has(word) or companion_words.has(word))
}

// A sheet with one color may call its only row "Qty", so a row needs a total word too.
fn is_total_row(label: Str) -> Bool {
  is_total_column(label) and label_words(label).any(word => total_words.has(word))
}

fn label_words(label: Str) -> List<Text> {
  folded = text_search.fold(label)
  parts = unicode.split_where(folded, counts_as_space)
  parts.filter(part => not part.is_empty()).map(part => Text(part))
}

fn counts_as_space(c: Char) -> Bool {
  is_bracket = unicode.category(c) is :open_punctuation | :close_punctuation or c is '<' | '>'
  c.is_space() or is_bracket or c is '.' | ':' | '-'
}

// A total that disagrees usually means that a row or a column was missed. A blank, or text such as
// "n/a", states nothing to check.
fn check_total(name: Str, typed: Str, sum: Int) {
  is_number = starts_with_digit(typed.strip_prefix("-") else typed)
  if not is_number and not is_dash(typed) { return }
  stated = read_total(typed) else fail Mistake.not_pairs(name, typed)
  if stated != sum { fail Mistake.wrong_total(name, stated, sum) }
}

fn split_cells(text: Str) -> List<List<Text>> {
  lines = text.lines().filter(line => not line.is_blank())

  // Between spaces the first line is divided in its own way, and a repeat of it has to be too.
  spaced = lines.map(line => {
    if have_same_cells(words_of(line), words_of(lines[0])) { lines[0] } else { line }
  })

  rows = if text.has('\t') {
    clipboard_text.read(text)
  } else if is_in_every_line(lines, ';') {
    csv.rows(text, ';') catch _ { fail Mistake.no_grid }
  } else if is_in_every_line(lines, ',') and not has_commas_only_in_numbers(spaced) {
    csv.rows(text, ',') catch _ { fail Mistake.no_grid }
  } else {
    with_totals_out_of_corner(spaced.map(line => split_words(line, line == lines[0])))
  }

  rows.map(row => row.map(cell => Text(unicode.trim(cell))))
}

// A lone size with no corner has nothing to be separated from.
fn is_in_every_line(lines: [Str], separator: u8) -> Bool {
  has_lone_size = lines.size > 1 and size_words(lines[0]).size == 1
  lines[if has_lone_size { 1 } else { 0 }..].all(line => line.has(separator))
}

// A grid between spaces has a comma on every line if it has sizes such as 7,5 and pairs such as
// 1,200.
fn has_commas_only_in_numbers(lines: [Str]) -> Bool {
  for line in lines {
    for place, word in line.words().list() {
      if not word.has(',') { continue }
      is_number = if line == lines[0] {
        is_half_size(word)
      } else {
        place > 0 and read_total(word) is not none
      }

      if not (is_number and starts_with_digit(word)) { return false }
    }
  }

  true
}

// Between spaces, a name may be several words, and runs up to the first number.
fn split_words(line: Str, is_header: Bool) -> List<Text> {
  words = words_of(line)
  start =
    words.find_where(word => starts_with_digit(word) or (not is_header and read_pairs(word) == 0))
  at = start else return words
  [words[..at].join(" ")] + words[at..]
}

// A total's heading that comes before the first size has been joined to the corner's words. The
// numbers below show how many headings are missing.
fn with_totals_out_of_corner(rows: List<List<Text>>) -> List<List<Text>> {
  if rows.size < 2 { return rows }
  words = words_of(rows[0][0])
  at = words.size - (rows[1].size - rows[0].size)
  if 0 <= at < words.size and words[at..].all(is_total_column) {
    header = [words[..at].join(" ")] + words[at..] + rows[0][1..]
    return rows.map(row => if row == rows[0] { header } else { row })
  }

  rows
}
