// Lists the cartons that can't be filled, and accounts for every finished pair.
import messages
import ../desk
import ../rules/cartons { Kind, Lot }
import ../rules/order { Order }
import ../rules/shipment { Shipment }
import ./carton_wall { look_of }
import ./plan_panels { lots_row }
import ./sheet { Cell, Row, Sheet }

table Say                | text: Literal? {
  held_title             | `Cartons that can't be filled yet`
  color                  | `Color`
  carton                 | `Carton`
  assortment(name: Text) | `Assortment {name}`
  single(size: Text)     | `Size {size} only`
  waiting_for            | `Waiting for size`
  planned                | `Planned`
  ready                  | `Ready`
  held                   | `Held up`
  balance                | `Where each finished pair goes`
  balance_hint           | `In every size, the packed and leftover pairs add up to what's finished.`
  packed                 | `Packed`
  leftover               | `Leftover`
  pairs                  | `Pairs`
  cartons                | `Cartons`
}

Say is translated

pub view HeldCartons() {
  live rows = desk.outcome.shipments.flat_map(shipment => held_rows(desk.order, shipment))
  live headings = [say(:color), say(:carton), say(:waiting_for)].map(text => sheet.words(text))
    + sheet.figures([say(:planned), say(:ready), say(:held)])

  if not @rows.is_empty() {
    <section class="panel">
      <header><h2>{say(:held_title)}</h2></header>
      <Sheet label={say(:held_title)} headings={@headings} rows={@rows}/>
    </section>
  }
}

fn held_rows(order: Order, shipment: Shipment) -> List<Row> {
  var rows = List<Row>()
  for at, held in shipment.held {
    if held.count == 0 { continue }
    rows.push(Row {
      cells: [
        Cell { text: shipment.color.name },
        Cell { text: name_of(order, held.carton.kind), look: look_of(held.carton.kind) },
        Cell { text: shipment.awaited(held).map(size => order.sizes[size]).join(", ") },
        sheet.number(shipment.plan.packing.lots[at].count),
        sheet.number(shipment.ready[at].count),
        sheet.number(held.count, :danger),
      ],
    })
  }

  rows
}

fn name_of(order: Order, kind: Kind) -> Text {
  match kind {
    :assorted(at) => say(:assortment(order.assortments[at].name))
    :former(name) => say(:assortment(name))
    :single(size) => say(:single(order.sizes[size]))
  }
}

pub view Balance() {
  live headings =
    [sheet.words(say(:color))] + sheet.figures(desk.order.sizes + [say(:pairs), say(:cartons)])
  live rows = desk.outcome.shipments.flat_map(balance_rows)

  <section class="panel">
    <header><hgroup><h2>{say(:balance)}</h2><p>{say(:balance_hint)}</p></hgroup></header>
    <Sheet label={say(:balance)} headings={@headings} rows={@rows}/>
  </section>
}

fn balance_rows(shipment: Shipment) -> List<Row> {
  finished = sheet.numbers(shipment.color.finished.map(pairs => Int(pairs)))
  leftover = sheet.numbers(shipment.leftover.map(pairs => Int(pairs)), :warning)
  [
    Row { cells: [Cell { text: shipment.color.name }] + finished, role: :opens },
    lots_row(Cell { text: say(:packed), look: :ready }, shipment.lots(), shipment.leftover.size),
    Row { cells: [Cell { text: say(:leftover), look: :loose }] + leftover },
  ]
}
