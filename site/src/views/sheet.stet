// The one kind of table on this page. Its columns are made as the page runs, since each order has
// its own sizes, so every cell is worked out beforehand and drawn by its position.
import fields
import locale
import extra/data_table
import ./carton_wall { CartonIcon, Look }

pub data Heading { text: Text, is_number: Bool = true }

pub type Tone = plain | faint | strong | warning | danger | success

// `look` is that of a carton to draw before the text, and `note` is small print after it.
pub data Cell { text: Text, tone: Tone = :plain, look: Look? = none, note: Text = "" }

// A row that `opens` a group, and the row of totals, stand out from the others.
pub type Role = plain | opens | total

pub data Row { cells: List<Cell>, role: Role = :plain }

data Placed { at: Size, row: Row }
Placed is fields.Fields

pub view Sheet(
  label: Str,
  headings: List<Heading>,
  rows: List<Row>,
  cell: view(Size, Size, Cell) = view(_, _, content) { <Content cell={content}/> },
) {
  live columns = List.filled_by(headings.size, at => {
    data_table.column("{at}", headings[at].text, numeric: headings[at].is_number, has_data: false)
  })

  live placed = List.filled_by(rows.size, at => Placed { at, row: rows[at] })
  live table = data_table.table(@placed, it => "{it.at}", @columns, data_table.Query {
    page_size: max(rows.size, 1),
  })

  <data_table.Table table={@table} label={label} cards={false} class="sheet pin-first">
    view cell(it, field) {
      column = Size(field.to_int() else panic("a column's field is its position"))
      content = it.row.cells.get(column) else return
      <div class="cell role-{it.row.role.name} tone-{content.tone.name}">
        cell(it.at, column, content)
      </div>
    }
  </data_table.Table>
}

pub view Content(cell: Cell) {
  if cell.look is some(look) { <CartonIcon look={look}/> }
  {cell.text}
  if not cell.note.is_empty() { " " <small>{cell.note}</small> }
}

// A zero is drawn as a faint dash, so that the size run stands out.
pub fn number(count: Int, tone: Tone = :plain) -> Cell {
  if count == 0 {
    Cell { text: "–", tone: :faint }
  } else {
    Cell { text: locale.number(count), tone }
  }
}

// A cell for each size, and then their total.
pub fn numbers(counts: [Int], tone: Tone = :plain) -> List<Cell> {
  counts.map(count => number(count, tone))
    + [number(counts.sum(), if tone is :plain { :strong } else { tone })]
}

pub fn words(text: Str) -> Heading { Heading { text, is_number: false } }

pub fn figures(texts: [Text]) -> List<Heading> { texts.map(text => Heading { text }) }
