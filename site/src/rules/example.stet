// The made-up order that a first visit shows, part way through production.
import ./order { Assortment, Color, Heading, Order, Pairs, Terms }

pub fn example_order() -> Order {
  Order {
    heading: Heading {
      number: "Example 4471",
      buyer: "Northwind Outdoor",
      style: "Trail runner TR-20",
    },
    sizes: ["36", "37", "38", "39", "40", "41", "42", "43", "44"],
    colors: [
      Color {
        name: "Black",
        ordered: [60, 120, 180, 240, 260, 220, 180, 110, 50],
        finished: [60, 120, 184, 172, 262, 220, 180, 112, 50],
      },
      Color {
        name: "White",
        ordered: [50, 100, 150, 170, 160, 130, 90, 60, 30],
        finished: [51, 103, 154, 175, 164, 133, 92, 61, 30],
      },
      Color {
        name: "Navy",
        ordered: [20, 60, 100, 140, 170, 180, 150, 90, 40],
        finished: [20, 60, 100, 140, 170, 138, 131, 90, 40],
      },
      Color {
        name: "Coral",
        ordered: [48, 96, 130, 120, 80, 40, 0, 0, 0],
        finished: [48, 61, 130, 120, 80, 36, 0, 0, 0],
      },
    ],
    assortments: [
      Assortment { id: 1, name: "A", mix: [1, 2, 3, 3, 2, 1, 0, 0, 0] },
      Assortment { id: 2, name: "B", mix: [0, 0, 0, 1, 2, 3, 3, 2, 1] },
      Assortment { id: 3, name: "C", mix: [0, 1, 2, 2, 3, 2, 2, 0, 0] },
    ],
    terms: Terms { overage: 3 },
  }
}

// Whether the order still has some of the example's heading, or one of its rows of finished pairs.
// Its mixes are no sign, since real buyers use them too.
pub fn has_made_up_parts(order: Order) -> Bool {
  example = example_order()
  made_up = example.colors.map(color => without_zeros(color.finished))
  order.heading.number == example.heading.number
    or order.heading.buyer == example.heading.buyer
    or order.heading.style == example.heading.style
    or order.colors.any(color => made_up.has(without_zeros(color.finished)))
}

fn without_zeros(row: [Pairs]) -> List<Pairs> { row.filter(pairs => pairs > 0) }
