// Records a shipment, and takes the latest one back.
import time
import ./order { Color, Order }
import ./outcome { work_out }
import ./outcome_spec { is_approved }
import ./packing_list { Line, PackingList }
import ./rest { rest_after }
import ./revising { numbers_follow }
import ./shipment { Shipment }

// `too_many` has the position of a line that has fewer cartons ready than were asked for.
pub type BadLoad = too_many(Size) | no_cartons

// `counts` has the number of cartons to take from each of the ready lines.
pub fn load(ready: PackingList, counts: [Size]) -> PackingList {
  require counts.size == ready.lines.size
  claim succeeds
    == (counts.sum() > 0 and every at, line in ready.lines { counts[at] <= line.lot.count })
  claim if succeeds {
    result.first == ready.first and result.next == ready.first + counts.sum()
  }

  claim if succeeds {
    every line in result.lines {
      any at, offered in ready.lines {
        line == Line { ..offered, first: line.first, lot: offered.lot.with_count(counts[at]) }
      }
    }
  }

  for at, line in ready.lines {
    if counts[at] > line.lot.count { fail BadLoad.too_many(at) }
  }

  if counts.sum() == 0 { fail BadLoad.no_cartons }
  var list = PackingList(ready.first)
  for at, line in ready.lines {
    if counts[at] > 0 {
      list.push(Line { ..line, lot: line.lot.with_count(counts[at]) })
    }
  }

  list
}

pub fn with_shipment(order: Order, counts: [Size], date: time.Date, reference: Str) -> Order {
  spec count = order.shipments.size
  claim if succeeds {
    result.shipments.size == count + 1 and result.shipments[..count] == order.shipments
  }

  claim if succeeds and numbers_follow(order) { numbers_follow(result) }

  // It has some cartons, each of which is approved by the order as it stands, and by its own copy.
  claim if succeeds {
    spec added = result.shipments[count]
    added.date == date
      and added.reference == reference
      and added.cartons() == counts.sum()
      and counts.sum() > 0
      and every line in added.lines {
        is_approved(order, line) and is_approved(added.order(), line)
      }
  }

  outcome = work_out(order)
  loaded = load(outcome.ready_now, counts)
  colors = with_ids(order.colors)
  shipment = Shipment {
    date,
    reference,
    heading: order.heading,
    sizes: order.sizes,
    colors,
    assortments: order.assortments,
    terms: order.terms,
    first: loaded.first,
    lines: loaded.lines,
    rests: List.filled_by(colors.size, at => {
      rest_after(outcome.colors[at], loaded.lines.filter(line => line.color == at))
    }),
  }

  Order { ..order, colors, shipments: order.shipments + [shipment] }
}

fn with_ids(colors: [Color]) -> List<Color> {
  claim result.size == colors.size and every at, was in colors {
    result[at] == Color { ..was, id: result[at].id } and (was.id is none or result[at].id == was.id)
  }

  unused = (colors.filter_map(color => color.id).max() else 0) + 1
  List.filled_by(colors.size, at => Color { ..colors[at], id: colors[at].id else unused + at })
}

pub fn without_latest(order: Order) -> Order {
  require not order.shipments.is_empty()
  claim result == Order { ..order, shipments: result.shipments }
  claim result.shipments == order.shipments[..order.shipments.size - 1]
  claim if numbers_follow(order) { numbers_follow(result) }

  Order { ..order, shipments: order.shipments[..order.shipments.size - 1] }
}
