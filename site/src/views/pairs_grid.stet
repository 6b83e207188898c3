// A grid of pairs to type or paste into, with a column for each size.
import messages
import extra/data_table/cells
import extra/data_table/clipboard_text
import ../rules/order { Order, Pairs }
import ../rules/quantity { read_pairs }
import ../state/desk
import ../state/refusals { Refused }
import ../state/typing
import ./field { Field, select_all }
import ./sheet { Cell, Content, Row, Sheet }

table Say                                 | text: Literal? {
  total                                   | `Total`
  cell(grid: Text, row: Text, size: Text) | `{grid}: {row}, size {size}`
  not_pairs(typed: Text)                  | `“{typed}” isn't a whole number of pairs from 0 to 999,999, so nothing was changed.`
  too_large                               | `That block doesn't fit the grid from this cell, so nothing was pasted.`
}

Say is translated

// `marks` may have a tone and a note for each size, to show with its field.
pub data PairsRow { name: Text, pairs: List<Pairs>, marks: List<Cell> = [] }

pub data Entry { row: Size, size: Size, pairs: Pairs }

// `lead` draws a row's first cell, and `tail` the one after its total, if that has a heading. `put`
// puts one cell's pairs in the order.
pub view PairsGrid(
  id: HtmlName,
  label: Str,
  corner: Str,
  sizes: List<Text>,
  rows: List<PairsRow>,
  has_totals: Bool = true,
  tail_heading: Str? = none,
  lead: view(Size, Text) = view(_, name) { {name} },
  tail: view(Size, Text),
  put: fn(edit Order, Entry),
) {
  live headings = [sheet.words(corner)]
    + sheet.figures(sizes + [say(:total)])
    + if tail_heading is some(text) { [sheet.words(text)] } else { [] }
  live sheet_rows = rows.map(sheet_row) + if has_totals { [totals(rows, sizes.size)] } else { [] }

  fn fill(edit order: Order, from: cells.Cell, block: [List<Text>]) {
    below = List.filled_by(rows.size - from.line, at => Size(from.line + at))
    pasted = cells.paste(block, below, sizes.size - from.column, 1, 1)
      else fail Refused.bad_entry(say(:too_large))
    for line in pasted {
      for at, typed in line.texts {
        pairs = read_pairs(typed) else fail Refused.bad_entry(say(:not_pairs(typed)))
        put(edit order, Entry { row: line.row, size: from.column + at, pairs })
      }
    }
  }

  fn press(from: cells.Cell, event: KeyEvent, typed: Str) {
    move = move_for(event, typed) else return
    to = from.after(move, cells.Cell { line: rows.size - 1, column: sizes.size - 1 }, rows.size)
    event.prevent_default()
    Window.focus("{id}-{to.line}-{to.column}")
  }

  <Sheet label={label} headings={@headings} rows={@sheet_rows}>
    view cell(line, column, content) {
      name = rows.get(line)?.name else ""
      if line >= rows.size or column == sizes.size + 1 {
        <Content cell={content}/>
      } else if column == 0 {
        lead(line, name)
      } else if sizes.get(column - 1) is some(size) {
        at = cells.Cell { line, column: column - 1 }
        <Field
          id="{id}-{at.line}-{at.column}"
          aria-label={say(:cell(label, name, size))}
          inputmode="numeric"
          autocomplete="off"
          placeholder="–"
          text={content.text}
          on.focus={select_all(event.handle)}
          change={(order, typed) => fill(edit order, at, [[typed]])}
          on.keydown={press(at, event, value)}
          on.paste={
            if event.text.has('\t') or event.text.has('\n') {
              event.prevent_default()
              _ = typing.cancel()
              desk.change(order => fill(edit order, at, clipboard_text.read(event.text)))
            }
          }
        />
        if not content.note.is_empty() { <small>{content.note}</small> }
      } else {
        tail(line, name)
      }
    }
  </Sheet>
}

fn field_text(pairs: Pairs) -> Text {
  if pairs == 0 { "" } else { "{pairs}" }
}

// Left and Right move the caret through the digits before they leave the cell.
fn move_for(event: KeyEvent, typed: Str) -> cells.Move? {
  (start, end) = event.selection else (0, typed.size)
  match event.key {
    "Enter" => if event.shift { :up } else { :down }
    _ if event.shift or event.alt => none
    "ArrowLeft" if start > 0 => none
    "ArrowRight" if end < typed.size => none
    else => cells.move_for(event.key, event.ctrl or event.meta, false)
  }
}

fn sheet_row(row: PairsRow) -> Row {
  fields = List.filled_by(row.pairs.size, size => {
    mark = row.marks.get(size) else Cell { text: "" }
    Cell { ..mark, text: field_text(row.pairs[size]) }
  })

  Row {
    cells: [Cell { text: row.name }]
      + fields
      + [sheet.number(row.pairs.sum(), :strong), Cell { text: "" }],
  }
}

fn totals(rows: [PairsRow], sizes: Size) -> Row {
  sums = List.filled_by(sizes, size => rows.sum(row => row.pairs[size]))
  Row { cells: [Cell { text: say(:total) }] + sheet.numbers(sums), role: :total }
}
