// Lists the cartons that can't be filled, and accounts for every finished pair.
import messages
import ../rules/cartons { Kind, Lot, cartons_in, positions }
import ../rules/color_outcome { ColorOutcome }
import ../rules/order { Color, Order }
import ../state/desk
import ./carton_wall { look_of }
import ./plan_panels { lots_row }
import ./sheet { Cell, Row, Sheet }

table Say                | text: Literal? {
  held_title             | `Cartons that can't be filled yet`
  color                  | `Color`
  carton                 | `Carton`
  assortment(name: Text) | `Assortment {name}`
  single(size: Text)     | `Size {size} only`
  waiting_for            | `Waiting for size`
  planned                | `Planned`
  shipped                | `Shipped`
  shipped_hint           | `In every size, the shipped, packed and leftover pairs add up to what's finished.`
  ready                  | `Ready`
  held                   | `Held up`
  balance                | `Where each finished pair goes`
  balance_hint           | `In every size, the packed and leftover pairs add up to what's finished.`
  packed                 | `Packed`
  leftover               | `Leftover`
  pairs                  | `Pairs`
  cartons                | `Cartons`
}

Say is translated

pub view HeldCartons() {
  live rows = desk.outcome.colors.flat_map(color => held_rows(desk.order, color))
  live headings = [say(:color), say(:carton), say(:waiting_for)].map(text => sheet.words(text))
    + sheet.figures([say(:planned)])
    + sheet.figures(if desk.order.shipments.is_empty() { [] } else { [say(:shipped)] })
    + sheet.figures([say(:ready), say(:held)])

  if not @rows.is_empty() {
    <section class="panel">
      <header><h2>{say(:held_title)}</h2></header>
      <Sheet label={say(:held_title)} headings={@headings} rows={@rows}/>
    </section>
  }
}

fn held_rows(order: Order, outcome: ColorOutcome) -> List<Row> {
  var rows = List<Row>()
  for at, held in outcome.held {
    if held.count == 0 { continue }
    shipped = cartons_in(outcome.shipped.planned.filter(lot => lot.carton == held.carton))
    rows.push(Row {
      cells: [
        Cell { text: outcome.name },
        Cell { text: name_of(order, held.carton.kind), look: look_of(held.carton.kind) },
        Cell { text: outcome.awaited(held).map(size => order.sizes[size]).join(", ") },
        sheet.number(shipped + outcome.plan.packing.lots[at].count),
      ]
        + (if order.shipments.is_empty() { [] } else { [sheet.number(shipped)] })
        + [sheet.number(outcome.ready[at].count), sheet.number(held.count, :danger)],
    })
  }

  rows
}

pub fn name_of(order: Order, kind: Kind) -> Text {
  match kind {
    :assorted(at) => say(:assortment(order.assortments[at].name))
    :former(name) => say(:assortment(name))
    :single(size) => say(:single(order.sizes[size]))
  }
}

pub view Balance() {
  live has_shipped = not desk.order.shipments.is_empty()
  live headings =
    [sheet.words(say(:color))] + sheet.figures(desk.order.sizes + [say(:pairs), say(:cartons)])
  live rows = positions(desk.order.colors.size).flat_map(at => {
    balance_rows(desk.order.colors[at], desk.outcome.colors[at], @has_shipped)
  })

  <section class="panel">
    <header>
      <hgroup>
        <h2>{say(:balance)}</h2>
        <p>
          {say(if @has_shipped { :shipped_hint } else { :balance_hint })}
        </p>
      </hgroup>
    </header>
    <Sheet label={say(:balance)} headings={@headings} rows={@rows}/>
  </section>
}

fn balance_rows(color: Color, outcome: ColorOutcome, has_shipped: Bool) -> List<Row> {
  finished = sheet.numbers(color.finished.map(pairs => Int(pairs)))
  leftover = sheet.numbers(outcome.leftover.map(pairs => Int(pairs)), :warning)
  sizes = outcome.leftover.size
  var rows: List<Row> = [Row { cells: [Cell { text: color.name }] + finished, role: :opens }]
  if has_shipped {
    rows.push(lots_row(Cell { text: say(:shipped), look: :shipped }, outcome.shipped.lots(), sizes))
  }

  rows.push(lots_row(Cell { text: say(:packed), look: :ready }, outcome.lots(), sizes))
  rows + [Row { cells: [Cell { text: say(:leftover), look: :loose }] + leftover }]
}
