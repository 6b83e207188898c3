import json
import ./samples { in_short, mid_january, po_1, record_all, record_some }

test "a record has the ready lines, its date and its reference" {
  record = record_all(po_1()).records[0]
  expect in_short(record.colors, record.lines)
    == ["1-5 Black 3/6/3", "6-9 White 3/6/3", "10-10 White 0/0/12"]
  expect (record.first, record.last(), record.pairs()) == (1, 10, 120)
  expect record.date == mid_january and record.reference == "TCLU 123"
}

test "lowered lines are numbered without a gap" {
  record = record_some(po_1(), [2, 0, 1]).records[0]
  expect in_short(record.colors, record.lines) == ["1-2 Black 3/6/3", "3-3 White 0/0/12"]
  expect record.pairs() == 36
}

test "a shipment has at least one carton, and no more of a line than are ready" {
  expect record_some(po_1(), [6, 4, 1]) fails BadLoad.too_many(0)
  expect record_some(po_1(), [0, 0, 2]) fails BadLoad.too_many(2)
  expect record_some(po_1(), [0, 0, 0]) fails BadLoad.no_cartons
}

test "a color that's added between shipments gets an id of its own" {
  var order = record_some(po_1(), [1, 0, 0])
  order.colors.insert(0, Color { name: "Red", ordered: [0, 0, 0], finished: [0, 0, 0] })
  expect record_all(order).colors.map(color => color.id) == [3, 1, 2]
}

test "records are saved with their order, unless their numbers have been tampered with" {
  order = record_all(po_1())
  text = json.encode(order)
  expect json.try_decode<Order>(text) == order
  expect json.try_decode<Order>(text.replace(`"first":6`, `"first":7`)) is none
}
