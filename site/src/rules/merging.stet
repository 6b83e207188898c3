// Brings a pasted grid into an order. Colors and sizes are matched by name, never by position.
import ./editing { color_names, find_name, new_color, with_limits_kept }
import ./order { Assortment, Color, Order, Pairs }
import ./pasted_grid { PastedGrid }

// The order with these sizes. An assortment that needs a size that's gone goes too, since without
// those pairs it would be a mix that the buyer never approved.
pub fn with_sizes(order: Order, sizes: [Text]) -> Order {
  colors = order.colors.map(color => Color {
    ..color,
    ordered: realigned(color.ordered, order.sizes, sizes),
    finished: realigned(color.finished, order.sizes, sizes),
  })

  var assortments = List<Assortment>()
  for assortment in order.assortments {
    mix = realigned(assortment.mix, order.sizes, sizes)
    if mix.sum() == assortment.mix.sum() { assortments.push(Assortment { ..assortment, mix }) }
  }

  Order { ..order, sizes, colors, assortments }
}

fn realigned(pairs: [Pairs], from: [Text], to: [Text]) -> List<Pairs> {
  to.map(size => if find_name(from, size) is some(at) { pairs[at] } else { Pairs(0) })
}

// The order with just the grid's colors and sizes. A color that stays keeps its finished pairs.
pub fn with_ordered(order: Order, grid: PastedGrid) -> Order {
  resized = with_sizes(order, grid.sizes)
  colors = grid.colors.map(pasted => {
    known = find_name(color_names(resized), pasted.name).map(at => resized.colors[at])
    Color { ..known else new_color(resized, pasted.name), name: pasted.name, ordered: pasted.pairs }
  })

  Order { ..resized, colors, assortments: with_limits_kept(resized) }
}

// What the planner is warned of before a change of sizes or colors.
pub data Losses { assortments: List<Text>, finished_pairs: Int }

pub fn losses(before: Order, after: Order) -> Losses {
  gone = before.assortments.filter(it => not after.assortments.any(kept => kept.id == it.id))
  Losses {
    assortments: gone.map(it => it.name),
    finished_pairs: before.finished_pairs() - after.finished_pairs(),
  }
}

// A count is either everything finished so far, or only what's been finished since the last one.
pub type Count = so_far | since_last

pub type Mismatch = unknown_color(Text) | unknown_size(Text) | too_many(Text)

// Colors and sizes that the grid doesn't mention keep their numbers.
pub fn with_finished(order: Order, grid: PastedGrid, count: Count) -> Order {
  sizes = grid.sizes.map(size => find_name(order.sizes, size) else fail Mismatch.unknown_size(size))
  var colors = copy order.colors
  for pasted in grid.colors {
    at = find_name(color_names(order), pasted.name) else fail Mismatch.unknown_color(pasted.name)
    for column, size in sizes {
      earlier = if count is :since_last { colors[at].finished[size] } else { 0 }
      colors[at].finished[size] =
        Pairs.of(earlier + pasted.pairs[column]) else fail Mismatch.too_many(pasted.name)
    }
  }

  Order { ..order, colors }
}
