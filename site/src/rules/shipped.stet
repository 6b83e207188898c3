// Finds what has shipped among the order's present colors, sizes and assortments.
import ./cartons { Carton, Kind, Lot, packed, pairs_in }
import ./editing { find_name }
import ./order { Order, as_stock }
import ./packing_list { Line, PackingList, listed }
import ./shipment { Shipment, cartons_shipped }

// What the claims mean by the pairs of one color and size that have shipped. A shipment knows a
// color by its id, and a size by its name.
pub spec fn shipped_pairs(order: Order, color: Int, size: Int) -> Int {
  order.shipments.sum(shipment => recorded_pairs(order, shipment, color, size))
}

spec fn recorded_pairs(order: Order, shipment: Shipment, color: Int, size: Int) -> Int {
  shipment.lines.sum(line => pairs_on(order, shipment, line, color, size))
}

spec fn pairs_on(order: Order, shipment: Shipment, line: Line, color: Int, size: Int) -> Int {
  recorded = shipment.colors.get(line.color) else return 0
  name = order.sizes.get(size) else return 0
  column = find_name(shipment.sizes, name) else return 0
  is_its_color = find_id(order, recorded.id) is some(at) and at == color
  if is_its_color { line.lot.count * line.lot.carton.pairs_of(column) } else { 0 }
}

pub fn find_id(order: Order, id: Int?) -> Size? { order.colors.find_where(color => color.id == id) }

// The cartons of all the order's shipments.
pub fn shipped_list(order: Order) -> PackingList {
  claim result.first == order.terms.first_carton
  claim result.next == result.first + cartons_shipped(order.shipments)
  claim every color: Int, size: Int {
    listed(result.lines, color, size) == shipped_pairs(order, color, size)
  }

  claim every line in result.lines { line.lot.carton.pairs.size == order.sizes.size }

  var list = PackingList(order.terms.first_carton)
  for at, shipment in order.shipments {
    invariant every color: Int, size: Int {
      listed(list.lines, color, size)
        == order.shipments[..at].sum(it => recorded_pairs(order, it, color, size))
    }

    add_shipment(edit list, order, shipment, at + 1)
  }

  list
}

fn add_shipment(edit list: PackingList, order: Order, shipment: Shipment, number: Int) {
  claim list.first == old list.first
    and list.next == old list.next + shipment.lines.sum(line => line.lot.count)
  claim every color: Int, size: Int {
    listed(list.lines, color, size)
      == listed(old list.lines, color, size) + recorded_pairs(order, shipment, color, size)
  }

  claim every line in list.lines {
    (old list.lines).has(line) or line.lot.carton.pairs.size == order.sizes.size
  }

  columns = columns_in(shipment, order)
  for done, line in shipment.lines {
    invariant list.next == old list.next + shipment.lines[..done].sum(it => it.lot.count)
    invariant every color: Int, size: Int {
      listed(list.lines, color, size)
        == listed(old list.lines, color, size)
          + shipment.lines[..done].sum(it => pairs_on(order, shipment, it, color, size))
    }

    list.push(Line { ..as_now(order, shipment, columns, line), shipment: number })
  }
}

// Where each of the order's sizes is in the shipment.
pub fn columns_in(shipment: Shipment, order: Order) -> List<Size?> {
  order.sizes.map(size => find_name(shipment.sizes, size))
}

// A row of the shipment's, under the order's sizes. A size that's been added since has none.
pub fn moved(row: [Size], columns: [Size?]) -> List<Size> {
  columns.map(column => if column is some(at) { row[at] } else { Size(0) })
}

fn as_now(order: Order, shipment: Shipment, columns: [Size?], line: Line) -> Line {
  proved require columns.size == order.sizes.size
    and every size, name in order.sizes { columns[size] == find_name(shipment.sizes, name) }
  claim result.lot.count == line.lot.count and result.lot.carton.pairs.size == order.sizes.size
  claim every color: Int, size: Int {
    pairs_on(order, shipment, line, color, size)
      == if result.color == color { result.lot.count * result.lot.carton.pairs_of(size) } else { 0 }
  }

  color = find_id(order, shipment.colors[line.color].id) else panic("a shipped color has gone")
  pairs = moved(line.lot.carton.pairs, columns)
  kind = match line.lot.carton.kind {
    :assorted(at) => assorted_kind(order, shipment.assortments[at].name, pairs)
    :former(name) => assorted_kind(order, name, pairs)
    :single(size) => Kind.single(columns.find(size) else panic("a shipped size has gone"))
  }

  Line { ..line, color, lot: Lot { carton: Carton { kind, pairs }, count: line.lot.count } }
}

fn assorted_kind(order: Order, name: Str, pairs: [Size]) -> Kind {
  found = order.assortments.find_where(it => it.name == name and as_stock(it.mix) == pairs)
  if found is some(at) { :assorted(at) } else { :former(name) }
}

// One color's shipped cartons: those that were planned, and the extra ones.
pub data Shipped { planned: List<Lot> = [], extra: List<Lot> = [] }

pub fn Shipped.lots(self) -> List<Lot> { @planned + @extra }

pub fn Shipped.pairs_of(self, size: Int) -> Int {
  claim result == packed(@planned, size) + packed(@extra, size)

  pairs_in(@planned, size) + pairs_in(@extra, size)
}

pub fn Shipped.extra_pairs(self, sizes: Size) -> List<Size> {
  claim result.size == sizes and every size, pairs in result { pairs == packed(@extra, size) }

  List.filled_by(sizes, size => Size(pairs_in(@extra, size)))
}

pub fn shipped_in(lines: [Line], color: Int) -> Shipped {
  claim every size: Int {
    packed(result.planned, size) + packed(result.extra, size) == listed(lines, color, size)
  }

  var shipped = Shipped {}
  for line in lines {
    if line.color != color { continue }
    if line.is_extra { shipped.extra.push(line.lot) } else { shipped.planned.push(line.lot) }
  }

  shipped
}
