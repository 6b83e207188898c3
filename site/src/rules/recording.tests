import json
import ./samples { black_and_white, black_order, in_short, mid_january, record_all, record_some }

test "a shipment has the ready lines, its date and its reference" {
  shipment = record_all(black_and_white()).shipments[0]
  expect in_short(shipment.colors, shipment.lines)
    == ["1-5 Black 3/6/3", "6-9 White 3/6/3", "10-10 White 0/0/12"]
  expect (shipment.first, shipment.last(), shipment.pairs()) == (1, 10, 120)
  expect shipment.date == mid_january and shipment.reference == "TCLU 123"
}

test "lowered lines are numbered without a gap" {
  shipment = record_some(black_and_white(), [2, 0, 1]).shipments[0]
  expect in_short(shipment.colors, shipment.lines) == ["1-2 Black 3/6/3", "3-3 White 0/0/12"]
  expect shipment.pairs() == 36
}

test "a shipment has at least one carton, and no more of a line than are ready" {
  expect record_some(black_and_white(), [6, 4, 1]) fails BadLoad.too_many(0)
  expect record_some(black_and_white(), [0, 0, 2]) fails BadLoad.too_many(2)
  expect record_some(black_and_white(), [0, 0, 0]) fails BadLoad.no_cartons
}

test "a color that's added between shipments gets an id of its own" {
  var order = record_some(black_and_white(), [1, 0, 0])
  order.colors.insert(0, Color { name: "Red", ordered: [0, 0, 0], finished: [0, 0, 0] })
  expect record_all(order).colors.map(color => color.id) == [3, 1, 2]
}

test "shipments are saved with their order, unless their numbers have been tampered with" {
  order = record_all(black_and_white())
  text = json.encode(order)
  expect json.try_decode<Order>(text) == order
  expect json.try_decode<Order>(text.replace(`"first":6`, `"first":7`)) is none
}

test "an order that was saved before there was rounding is read with none" {
  text = `{"heading":{"number":"PO-1","buyer":"","style":""},"sizes":["36","37","38"],"colors":[{"name":"Black","ordered":[24,48,24],"finished":[24,30,24],"barred":[],"id":1}],"assortments":[{"id":1,"name":"A","mix":[3,6,3],"stays_limited":false}],"terms":{"single_size_pairs":12,"overage":25.0,"first_carton":1},"records":[{"date":"2027-01-15","reference":"TCLU 123","heading":{"number":"PO-1","buyer":"","style":""},"sizes":["36","37","38"],"colors":[{"name":"Black","ordered":[24,48,24],"finished":[24,30,24],"barred":[],"id":1}],"assortments":[{"id":1,"name":"A","mix":[3,6,3],"stays_limited":false}],"terms":{"single_size_pairs":12,"overage":25.0,"first_carton":1},"first":1,"lines":[{"first":1,"color":0,"lot":{"carton":{"kind":{"assorted":0},"pairs":[3,6,3]},"count":2},"is_extra":false}],"rests":[{"remaining":[18,36,18],"plan":{"counts":[6],"is_best":true},"ready":{"counts":[3,0,0,0],"is_best":true},"extra":{"counts":[0,0,0,0],"is_best":true}}]}]}`
  order = json.decode<Order>(text)
  expect order == record_some(black_order([24, 30, 24], overage: 25), [2])
  expect not order.terms.rounds_up
}
