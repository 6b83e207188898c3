// What it means for an order to keep its numbers and approvals through a change of sizes or colors,
// for the claims in merging.stet. It uses none of the code that makes those changes.
import ./editing { is_new_to, limited, same_name }
import ./merging { Count }
import ./order { Color, Order, Pairs, max_pairs }
import ./pasted_grid { PastedGrid }

// Each size has the pairs that it had under the same name, and a new size has none.
pub spec fn follows(from: [Text], was: [Pairs], to: [Text], now: [Pairs]) -> Bool {
  was.size == from.size and now.size == to.size and every at, size in to {
    (every old_at, old_size in from { not same_name(old_size, size) or now[at] == was[old_at] })
      and (now[at] == 0 or any old_size in from { same_name(old_size, size) })
  }
}

// Whether each size that the mix has pairs of is among the new ones.
pub spec fn still_fits(from: [Text], mix: [Pairs], to: [Text]) -> Bool {
  mix.size == from.size and every at, old_size in from {
    mix[at] == 0 or any size in to { same_name(old_size, size) }
  }
}

// Each assortment is one of the earlier ones, with all of its pairs in the same sizes. One only
// goes if a size that it needs has gone.
pub spec fn keeps_mixes(before: Order, after: Order) -> Bool {
  (every kept in after.assortments {
    any was in before.assortments {
      kept.id == was.id
        and kept.name == was.name
        and follows(before.sizes, was.mix, after.sizes, kept.mix)
        and still_fits(before.sizes, was.mix, after.sizes)
        and limited(after, kept) == limited(before, was)
    }
  })
    and every was in before.assortments {
      not still_fits(before.sizes, was.mix, after.sizes)
        or any kept in after.assortments { kept.id == was.id }
    }
}

// A color that was there before keeps its id, its bars and its finished pairs. A new one has none
// finished, and is barred from the assortments that are limited.
pub spec fn keeps_color(before: Order, after: Order, color: Color) -> Bool {
  (every was in before.colors {
    not same_name(was.name, color.name)
      or (color.id == was.id
        and color.barred == was.barred
        and follows(before.sizes, was.finished, after.sizes, color.finished))
  }) and ((any was in before.colors { same_name(was.name, color.name) }) or is_new_to(after, color))
}

// A color and a size that the grid names get its number, alone or added to what they had. The
// others keep theirs.
pub spec fn takes_count(
  sizes: [Text],
  was: Color,
  now: [Pairs],
  grid: PastedGrid,
  count: Count,
) -> Bool {
  was.finished.size == sizes.size and now.size == sizes.size and every at, size in sizes {
    earlier = if count is :since_last { was.finished[at] } else { 0 }
    (every pasted in grid.colors {
      every column, heading in grid.sizes {
        not (same_name(was.name, pasted.name) and same_name(size, heading))
          or (column < pasted.pairs.size and now[at] == earlier + pasted.pairs[column])
      }
    })
      and (now[at] == was.finished[at]
        or ((any pasted in grid.colors { same_name(was.name, pasted.name) })
          and any heading in grid.sizes { same_name(size, heading) }))
  }
}

// Whether the order has each color and size that the grid names.
pub spec fn has_places(order: Order, grid: PastedGrid) -> Bool {
  (every heading in grid.sizes {
    any size in order.sizes { same_name(size, heading) }
  })
    and every pasted in grid.colors {
      any color in order.colors { same_name(color.name, pasted.name) }
    }
}

// Whether adding the grid's pairs would give the color too many in some size.
pub spec fn overflows(sizes: [Text], color: Color, grid: PastedGrid) -> Bool {
  color.finished.size == sizes.size and any pasted in grid.colors {
    same_name(color.name, pasted.name) and any at, size in sizes {
      any column, heading in grid.sizes {
        same_name(size, heading)
          and column < pasted.pairs.size
          and color.finished[at] + pasted.pairs[column] > max_pairs
      }
    }
  }
}
