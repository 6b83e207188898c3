// Small orders that the tests of several modules share.
import time
import ./color_outcome { ColorOutcome }
import ./order { Assortment, CartonNumber, Color, Heading, Order, Pairs, Percent, Terms }
import ./outcome { work_out }
import ./packing_list { Line }
import ./recording { with_shipment }

// Three sizes, with assortments of 1-2-1 and 0-2-2, and six pairs to a single-size carton.
pub fn small_order(
  take ordered: List<Pairs>,
  take finished: List<Pairs>,
  overage: Percent = 0,
) -> Order {
  Order {
    sizes: ["38", "39", "40"],
    colors: [Color { name: "Black", ordered, finished }],
    assortments: [
      Assortment { id: 1, name: "A", mix: [1, 2, 1] },
      Assortment { id: 2, name: "B", mix: [0, 2, 2] },
    ],
    terms: Terms { single_size_pairs: 6, overage },
  }
}

type Some = Int where 0 <= it <= 60
type InMix = Int where 0 <= it <= 3
type PerCarton = Int where 1 <= it <= 12

data DrawnColor { ordered: [Some; 4], finished: [Some; 4], is_barred: [Bool; 3] }

// What a test draws to get an order of three colors, four sizes and three assortments.
pub data Drawn {
  colors: [DrawnColor; 3],
  mixes: [[InMix; 4]; 3],
  per_carton: PerCarton,
  overage: Percent,
  first_carton: CartonNumber,
  rounds_up: Bool,
}

pub fn Drawn.order(self) -> Order {
  Order {
    sizes: ["38", "39", "40", "41"],
    colors: List.filled_by(3, at => Color {
      name: ["Black", "Đỏ", "Sand"][at],
      ordered: @colors[at].ordered.map(pairs => Pairs(pairs)),
      finished: @colors[at].finished.map(pairs => Pairs(pairs)),
      barred: [1, 2, 3].filter(id => @colors[at].is_barred[id - 1]),
    }),
    assortments: List.filled_by(3, at => Assortment {
      id: at + 1,
      name: ["A", "B", "C"][at],
      mix: @mixes[at].map(pairs => Pairs(pairs)),
    }),
    terms: Terms {
      single_size_pairs: @per_carton,
      overage: @overage,
      first_carton: @first_carton,
      rounds_up: @rounds_up,
    },
  }
}

// Few drawn orders have both the overage to round up and the pairs to ship it, so this one is given
// them.
pub fn Drawn.rounded_and_finished(self) -> Order {
  var order = ticked(@order())
  order.terms.overage = 50
  for edit color in order.colors {
    color.finished = color.ordered.map(pairs => Pairs(pairs + 8))
  }

  order
}

// Black is 24, 48, 24 in the sizes 36, 37 and 38, with an assortment of 3-6-3.
pub fn black_order(take finished: List<Pairs>, overage: Percent = 0) -> Order {
  Order {
    heading: Heading { number: "PO-1" },
    sizes: ["36", "37", "38"],
    colors: [Color { name: "Black", ordered: [24, 48, 24], finished }],
    assortments: [Assortment { id: 1, name: "A", mix: [3, 6, 3] }],
    terms: Terms { overage },
  }
}

// Five of Black's eight cartons are ready, and all five of White's.
pub fn black_and_white() -> Order {
  var order = black_order([24, 30, 24])
  order.colors.push(Color { name: "White", ordered: [12, 24, 24], finished: [12, 24, 24] })
  order
}

// Black is 34, 53, 30, which is planned as eight cartons of A, with a remainder of 10, 5 and 6.
pub fn uneven_order(take finished: List<Pairs> = [0, 0, 0]) -> Order {
  var order = black_order(finished, overage: 25)
  order.colors[0].ordered = [34, 53, 30]
  order
}

pub fn ticked(take order: Order, is_on: Bool = true) -> Order {
  order.terms.set_rounding(is_on)
  order
}

pub const mid_january = time.Date { year: 2027, month: 1, day: 15 }

pub fn record_some(order: Order, counts: [Size]) -> Order {
  with_shipment(order, counts, mid_january, "TCLU 123")
}

pub fn record_all(order: Order) -> Order {
  record_some(order, work_out(order).ready_now.lines.map(line => line.lot.count))
}

pub fn outcomes_of(order: Order) -> List<ColorOutcome> { work_out(order).colors }

// The pairs that are left to plan, and those that rounding adds to them.
pub fn all_to_make(outcome: ColorOutcome) -> List<Pairs> {
  ordered = outcome.carried.left.to_plan
  List.filled_by(ordered.size, size => Pairs(ordered[size] + outcome.plan.added[size]))
}

// Each line in short, as in "1-5 Black 3/6/3".
pub fn in_short(colors: [Color], lines: [Line]) -> List<Text> {
  lines.map(line => {
    mix = line.lot.carton.pairs.map(pairs => "{pairs}").join("/")
    ending = if line.is_extra { " extra" } else { "" }
    "{line.first}-{line.last()} {colors[line.color].name} {mix}{ending}"
  })
}

pub fn ready(order: Order) -> List<Text> { in_short(order.colors, work_out(order).ready_now.lines) }

pub fn whole(order: Order) -> List<Text> {
  in_short(order.colors, work_out(order).whole_order.lines)
}

// The figure in one of a spreadsheet's cells.
pub fn number(cell: Str) -> Int { cell.to_int() else panic("{cell} isn't a number") }
