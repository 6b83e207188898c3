// Small orders that the tests of several modules share.
import ./order { Assortment, CartonNumber, Color, Order, Pairs, Percent, Terms }

// Three sizes, with assortments of 1-2-1 and 0-2-2, and six pairs to a single-size carton.
pub fn small_order(
  take ordered: List<Pairs>,
  take finished: List<Pairs>,
  overage: Percent = 0,
) -> Order {
  Order {
    sizes: ["38", "39", "40"],
    colors: [Color { name: "Black", ordered, finished }],
    assortments: [
      Assortment { id: 1, name: "A", mix: [1, 2, 1] },
      Assortment { id: 2, name: "B", mix: [0, 2, 2] },
    ],
    terms: Terms { single_size_pairs: 6, overage },
  }
}

type Some = Int where 0 <= it <= 60
type InMix = Int where 0 <= it <= 3
type PerCarton = Int where 1 <= it <= 12

data DrawnColor { ordered: [Some; 4], finished: [Some; 4], is_barred: [Bool; 3] }

// What a test draws to get an order of three colors, four sizes and three assortments.
pub data Drawn {
  colors: [DrawnColor; 3],
  mixes: [[InMix; 4]; 3],
  per_carton: PerCarton,
  overage: Percent,
  first_carton: CartonNumber,
}

pub fn Drawn.order(self) -> Order {
  Order {
    sizes: ["38", "39", "40", "41"],
    colors: List.filled_by(3, at => Color {
      name: ["Black", "Đỏ", "Sand"][at],
      ordered: @colors[at].ordered.map(pairs => Pairs(pairs)),
      finished: @colors[at].finished.map(pairs => Pairs(pairs)),
      barred: [1, 2, 3].filter(id => @colors[at].is_barred[id - 1]),
    }),
    assortments: List.filled_by(3, at => Assortment {
      id: at + 1,
      name: ["A", "B", "C"][at],
      mix: @mixes[at].map(pairs => Pairs(pairs)),
    }),
    terms: Terms { single_size_pairs: @per_carton, overage: @overage, first_carton: @first_carton },
  }
}
