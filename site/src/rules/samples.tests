// Small orders that the tests of several modules share.
import ./order { Assortment, Color, Order, Pairs, Percent, Terms }

// Three sizes, with assortments of 1-2-1 and 0-2-2, and six pairs to a single-size carton.
pub fn small_order(
  take ordered: List<Pairs>,
  take finished: List<Pairs>,
  overage: Percent = 0,
) -> Order {
  Order {
    sizes: ["38", "39", "40"],
    colors: [Color { name: "Black", ordered, finished }],
    assortments: [
      Assortment { id: 1, name: "A", mix: [1, 2, 1] },
      Assortment { id: 2, name: "B", mix: [0, 2, 2] },
    ],
    terms: Terms { single_size_pairs: 6, overage },
  }
}
