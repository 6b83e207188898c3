// Brings a pasted grid into an order. Colors and sizes are matched by name, never by position.
import ./cartons { positions }
import ./editing {
  are_distinct, color_names, find_name, have_own_ids, is_new_to, is_place_of, is_unambiguous,
  limited, new_color, same_name, with_limits_kept,
}
import ./merging_spec {
  follows, has_places, keeps_color, keeps_mixes, overflows, still_fits, takes_count,
}
import ./order { Assortment, Color, Order, Pairs }
import ./pasted_grid { PastedColor, PastedGrid }

// The order with these sizes. An assortment that needs a size that's gone goes too, since without
// those pairs it would be a mix that the buyer never approved.
pub fn with_sizes(order: Order, sizes: [Text]) -> Order {
  proved require are_distinct(sizes)
  claim result.sizes == sizes and result.heading == order.heading and result.terms == order.terms
  claim result.colors.size == order.colors.size and every at, was in order.colors {
    spec kept = result.colors[at]
    kept.name == was.name and kept.barred == was.barred and kept.id == was.id
  }

  claim if is_unambiguous(order) { is_unambiguous(result) }
  claim if are_distinct(order.sizes) { keeps_mixes(order, result) }
  claim if are_distinct(order.sizes) {
    every at, was in order.colors {
      follows(order.sizes, was.ordered, sizes, result.colors[at].ordered)
        and follows(order.sizes, was.finished, sizes, result.colors[at].finished)
    }
  }

  colors = order.colors.map(color => Color {
    ..color,
    ordered: realigned(color.ordered, order.sizes, sizes),
    finished: realigned(color.finished, order.sizes, sizes),
  })

  var assortments = List<Assortment>()
  for assortment in order.assortments {
    if fits(assortment.mix, order.sizes, sizes) {
      assortments.push(Assortment {
        ..assortment,
        mix: realigned(assortment.mix, order.sizes, sizes),
      })
    }
  }

  Order { ..order, sizes, colors, assortments }
}

fn fits(mix: [Pairs], from: [Text], to: [Text]) -> Bool {
  require mix.size == from.size
  claim result == still_fits(from, mix, to)

  for at, size in from {
    if mix[at] > 0 and find_name(to, size) is none { return false }
  }

  true
}

fn realigned(pairs: [Pairs], from: [Text], to: [Text]) -> List<Pairs> {
  require pairs.size == from.size
  claim result.size == to.size
  claim if are_distinct(from) { follows(from, pairs, to, result) }

  to.map(size => if find_name(from, size) is some(at) { pairs[at] } else { Pairs(0) })
}

// The order with just the grid's colors and sizes. A color that stays keeps its finished pairs.
pub fn with_ordered(order: Order, grid: PastedGrid) -> Order {
  proved require grid.is_unambiguous()
  claim result.sizes == grid.sizes
    and result.heading == order.heading
    and result.terms == order.terms
  claim result.colors.size == grid.colors.size and every at, pasted in grid.colors {
    result.colors[at].name == pasted.name and result.colors[at].ordered == pasted.pairs
  }

  claim if is_unambiguous(order) { is_unambiguous(result) }
  claim if is_unambiguous(order) { keeps_mixes(order, result) }
  claim if is_unambiguous(order) {
    every color in result.colors { keeps_color(order, result, color) }
  }

  with_colors(with_sizes(order, grid.sizes), grid.colors)
}

fn with_colors(order: Order, pasted: [PastedColor]) -> Order {
  proved require every color in pasted { color.pairs.size == order.sizes.size }
  claim result.sizes == order.sizes
    and result.heading == order.heading
    and result.terms == order.terms
  claim result.colors.size == pasted.size and every at, color in result.colors {
    color.name == pasted[at].name and color.ordered == pasted[at].pairs
  }

  claim result.assortments.size == order.assortments.size and every at, was in order.assortments {
    spec kept = result.assortments[at]
    kept.id == was.id and kept.name == was.name and kept.mix == was.mix
  }

  claim if have_own_ids(order.assortments) {
    every at, was in order.assortments {
      limited(result, result.assortments[at]) == limited(order, was)
    }
  }

  claim every color in result.colors {
    (any was in order.colors {
      same_name(was.name, color.name)
        and color.id == was.id
        and color.barred == was.barred
        and color.finished == was.finished
    })
      or ((every was in order.colors { not same_name(was.name, color.name) })
        and is_new_to(order, color))
  }

  colors = pasted.map(color => revised_color(order, color))
  Order { ..order, colors, assortments: with_limits_kept(order) }
}

fn revised_color(order: Order, pasted: PastedColor) -> Color {
  known = find_name(color_names(order), pasted.name).map(at => order.colors[at])
  Color { ..known else new_color(order, pasted.name), name: pasted.name, ordered: pasted.pairs }
}

// What the planner is warned of before a change of sizes or colors.
pub data Losses { assortments: List<Text>, finished_pairs: Int }

pub fn losses(before: Order, after: Order) -> Losses {
  claim every was in before.assortments {
    result.assortments.has(was.name) or any kept in after.assortments { kept.id == was.id }
  }

  gone = before.assortments.filter(it => not after.assortments.any(kept => kept.id == it.id))
  Losses {
    assortments: gone.map(it => it.name),
    finished_pairs: before.finished_pairs() - after.finished_pairs(),
  }
}

// A count is either everything finished so far, or only what's been finished since the last one.
pub type Count = so_far | since_last

pub type Mismatch = unknown_color(Text) | unknown_size(Text) | too_many(Text)

// Colors and sizes that the grid doesn't mention keep their numbers.
pub fn with_finished(order: Order, grid: PastedGrid, count: Count) -> Order {
  proved require grid.is_unambiguous()
  claim if succeeds {
    has_places(order, grid)
  } else {
    not has_places(order, grid)
      or (count is :since_last
        and any color in order.colors { overflows(order.sizes, color, grid) })
  }

  claim if succeeds {
    result.sizes == order.sizes
      and result.assortments == order.assortments
      and result.heading == order.heading
      and result.terms == order.terms
      and result.colors.size == order.colors.size
  }

  claim if succeeds {
    every at, was in order.colors {
      spec now = result.colors[at]
      now == Color { ..was, finished: now.finished }
        and takes_count(order.sizes, was, now.finished, grid, count)
    }
  }

  for size in grid.sizes {
    if find_name(order.sizes, size) is none { fail Mismatch.unknown_size(size) }
  }

  for pasted in grid.colors {
    if find_name(color_names(order), pasted.name) is none {
      fail Mismatch.unknown_color(pasted.name)
    }
  }

  columns = order.sizes.map(size => find_name(grid.sizes, size))
  colors = order.colors.map(color => Color {
    ..color,
    finished: recounted(order.sizes, columns, color, grid, count),
  })

  Order { ..order, colors }
}

// `columns` says where each size is in the grid.
fn recounted(
  sizes: [Text],
  columns: [Size?],
  color: Color,
  grid: PastedGrid,
  count: Count,
) -> List<Pairs> {
  require color.finished.size == sizes.size
  proved require grid.is_unambiguous()
  proved require columns.size == sizes.size
    and every at, size in sizes { is_place_of(columns[at], grid.sizes, size) }
  claim if succeeds {
    takes_count(sizes, color, result, grid, count)
  } else {
    count is :since_last and overflows(sizes, color, grid)
  }

  row = find_name(grid.colors.map(pasted => pasted.name), color.name) else return color.finished
  pasted = grid.colors[row]
  positions(sizes.size).map(size => {
    column = columns[size] else return color.finished[size]
    earlier = if count is :since_last { color.finished[size] } else { 0 }
    Pairs.of(earlier + pasted.pairs[column]) else fail Mismatch.too_many(pasted.name)
  })
}
