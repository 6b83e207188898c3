// Finds what has shipped among the order's present colors, sizes and assortments.
import ./cartons { Carton, Kind, Lot }
import ./editing { find_name }
import ./order { Order, as_stock }
import ./packing_list { Line, PackingList, listed }
import ./record { Record, cartons_shipped }

// What the claims mean by the pairs of one color and size that have shipped. A record knows a color
// by its id, and a size by its name.
pub spec fn shipped_pairs(order: Order, color: Int, size: Int) -> Int {
  order.records.sum(record => recorded_pairs(order, record, color, size))
}

spec fn recorded_pairs(order: Order, record: Record, color: Int, size: Int) -> Int {
  record.lines.sum(line => pairs_on(order, record, line, color, size))
}

spec fn pairs_on(order: Order, record: Record, line: Line, color: Int, size: Int) -> Int {
  recorded = record.colors.get(line.color) else return 0
  name = order.sizes.get(size) else return 0
  column = find_name(record.sizes, name) else return 0
  is_its_color = find_id(order, recorded.id) is some(at) and at == color
  if is_its_color { line.lot.count * line.lot.carton.pairs_of(column) } else { 0 }
}

pub fn find_id(order: Order, id: Int?) -> Size? { order.colors.find_where(color => color.id == id) }

// The cartons of all the order's shipments.
pub fn shipped_list(order: Order) -> PackingList {
  claim result.first == order.terms.first_carton
  claim result.next == result.first + cartons_shipped(order.records)
  claim every color: Int, size: Int {
    listed(result.lines, color, size) == shipped_pairs(order, color, size)
  }

  claim every line in result.lines { line.lot.carton.pairs.size == order.sizes.size }

  var list = PackingList(order.terms.first_carton)
  for at, record in order.records {
    invariant every color: Int, size: Int {
      listed(list.lines, color, size)
        == order.records[..at].sum(it => recorded_pairs(order, it, color, size))
    }

    add_record(edit list, order, record, at + 1)
  }

  list
}

fn add_record(edit list: PackingList, order: Order, record: Record, number: Int) {
  claim list.first == old list.first
    and list.next == old list.next + record.lines.sum(line => line.lot.count)
  claim every color: Int, size: Int {
    listed(list.lines, color, size)
      == listed(old list.lines, color, size) + recorded_pairs(order, record, color, size)
  }

  claim every line in list.lines {
    (old list.lines).has(line) or line.lot.carton.pairs.size == order.sizes.size
  }

  columns = columns_in(record, order)
  for done, line in record.lines {
    invariant list.next == old list.next + record.lines[..done].sum(it => it.lot.count)
    invariant every color: Int, size: Int {
      listed(list.lines, color, size)
        == listed(old list.lines, color, size)
          + record.lines[..done].sum(it => pairs_on(order, record, it, color, size))
    }

    list.push(Line { ..as_now(order, record, columns, line), shipment: number })
  }
}

// Where each of the order's sizes is in the record.
pub fn columns_in(record: Record, order: Order) -> List<Size?> {
  order.sizes.map(size => find_name(record.sizes, size))
}

// A row of the record's, under the order's sizes. A size that's been added since has none.
pub fn moved(row: [Size], columns: [Size?]) -> List<Size> {
  columns.map(column => if column is some(at) { row[at] } else { Size(0) })
}

fn as_now(order: Order, record: Record, columns: [Size?], line: Line) -> Line {
  proved require columns.size == order.sizes.size
    and every size, name in order.sizes { columns[size] == find_name(record.sizes, name) }
  claim result.lot.count == line.lot.count and result.lot.carton.pairs.size == order.sizes.size
  claim every color: Int, size: Int {
    pairs_on(order, record, line, color, size)
      == if result.color == color { result.lot.count * result.lot.carton.pairs_of(size) } else { 0 }
  }

  color = find_id(order, record.colors[line.color].id) else panic("a shipped color has gone")
  pairs = moved(line.lot.carton.pairs, columns)
  kind = match line.lot.carton.kind {
    :assorted(at) => assorted_kind(order, record.assortments[at].name, pairs)
    :former(name) => assorted_kind(order, name, pairs)
    :single(size) => Kind.single(columns.find(size) else panic("a shipped size has gone"))
  }

  Line { ..line, color, lot: Lot { carton: Carton { kind, pairs }, count: line.lot.count } }
}

fn assorted_kind(order: Order, name: Str, pairs: [Size]) -> Kind {
  found = order.assortments.find_where(it => it.name == name and as_stock(it.mix) == pairs)
  if found is some(at) { :assorted(at) } else { :former(name) }
}
