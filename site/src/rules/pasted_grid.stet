// Reads a grid that was copied from a spreadsheet or typed out: a line of sizes, and then a line
// for each color. It refuses whatever it would have to guess at.
import ./cartons { positions }
import ./editing { are_distinct }
import ./order { Pairs }
import ./paste_mistake { Mistake, refuse_repeats }
import ./pasted_cells { have_same_cells, split_cells }
import ./pasted_totals { check_total, is_total_column, is_total_row }
import ./quantity { read_pairs, read_total, starts_with_digit }
import ./typed_sizes { checked_sizes }

// Sizes in millimeters go up in tens.
const widest_step = 10.0

pub data PastedColor { name: Text, pairs: List<Pairs> }

pub data PastedGrid { sizes: List<Text>, colors: List<PastedColor> }

pub spec fn PastedGrid.is_unambiguous(self) -> Bool {
  are_distinct(@sizes)
    and are_distinct(@colors.map(color => color.name))
    and every color in @colors { color.pairs.size == @sizes.size }
}

pub fn read_grid(text: Str) -> PastedGrid {
  claim if succeeds { result.is_unambiguous() }

  rows = split_cells(text)
  if rows.size < 2 { fail Mistake.no_grid }
  body = rows[1..]

  // A repeat may be a page break or the start of another order.
  if body.any(row => have_same_cells(row, rows[0])) { fail Mistake.repeated_headings }

  // The corner above the colors' names may have been left out.
  starts_with_heading = starts_with_digit(rows[0][0]) or is_total_column(rows[0][0])
  lacks_corner = starts_with_heading and body.all(row => row.size == rows[0].size + 1)
  header = if lacks_corner { rows[0][..] } else { rows[0][1..] }
  if body.first_where(row => row.size != header.size + 1) is some(row) {
    fail Mistake.uneven(row[0])
  }

  columns = size_columns(header, body)
  totals = positions(header.size).filter(column => is_total_column(header[column]))
  sizes = checked_sizes(columns.map(column => header[column]))
  if not lacks_corner and are_neighbors(rows[0][0], sizes[0]) {
    fail Mistake.size_in_corner(rows[0][0])
  }

  colors = body.filter(row => not is_total_row(row[0])).map(row => read_color(row, columns, totals))
  if colors.is_empty() { fail Mistake.no_grid }
  refuse_repeats(colors.map(color => color.name))

  for row in body.filter(row => is_total_row(row[0])) {
    for size, column in columns {
      check_total(sizes[size], row[column + 1], colors.sum(color => color.pairs[size]))
    }

    all_pairs = colors.sum(color => color.pairs.sum())
    for column in totals { check_total(row[0], row[column + 1], all_pairs) }
  }

  PastedGrid { sizes, colors }
}

// A corner may be a number, such as the order's, but not one that carries on the run of sizes.
fn are_neighbors(corner: Str, size: Str) -> Bool {
  corner.replace(",", ".").to_float() is some(before)
    and size.to_float() is some(first)
    and (first - before).abs() <= widest_step
}

// Leaves out the columns of totals, and any that's blank but for a total of 0.
fn size_columns(header: [Text], body: [List<Text>]) -> List<Size> {
  positions(header.size).filter(column => {
    is_blank = header[column].is_empty() and body.all(row => {
      cell = row[column + 1]
      cell.is_empty() or (is_total_row(row[0]) and read_total(cell) == 0)
    })

    not is_blank and not is_total_column(header[column])
  })
}

fn read_color(row: [Text], columns: [Size], totals: [Size]) -> PastedColor {
  claim if succeeds { result.pairs.size == columns.size }

  name = row[0]
  if name.is_empty() { fail Mistake.no_color }
  pairs = columns.map(
    column => read_pairs(row[column + 1]) else fail Mistake.not_pairs(name, row[column + 1])
  )
  for column in totals { check_total(name, row[column + 1], pairs.sum()) }

  PastedColor { name, pairs }
}
