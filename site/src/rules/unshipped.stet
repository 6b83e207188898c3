// Takes the shipped pairs out of a color, to leave what's still to be planned and packed.
import ./cartons { packed, pairs_in }
import ./order { Color, Order, Pairs, Terms }
import ./shipped { Shipped }

// In `color`, only the ordered pairs that are left to plan and the finished pairs that haven't
// shipped. `room` has how many more pairs of each size the overage lets ship. `added_earlier` has
// the shipped pairs that rounding added, which aren't taken from those that are left to plan, and
// `counted` has the shipped extra pairs that are.
pub data Unshipped {
  color: Color,
  room: List<Size>,
  added_earlier: List<Size>,
  counted: List<Size>,
}
  where color.ordered.size == room.size
    and color.finished.size == room.size
    and added_earlier.size == room.size
    and counted.size == room.size

pub fn unshipped(
  color: Color,
  terms: Terms,
  shipped: Shipped,
  added_earlier: [Size],
  counted: [Size],
) -> Unshipped {
  require color.finished.size == color.ordered.size and added_earlier.size == color.ordered.size
  require counted.size == color.ordered.size
  claim leaves(color, terms, shipped, result)
  claim result.added_earlier == added_earlier and result.counted == counted
  claim every size, pairs in result.color.ordered { pairs <= result.room[size] }

  sizes = color.ordered.size
  room =
    List.filled_by(sizes, size => Size(terms.allowed(color.ordered[size]) - shipped.pairs_of(size)))
  ordered = List.filled_by(sizes, size => {
    owed =
      color.ordered[size] + added_earlier[size] - pairs_in(shipped.planned, size) - counted[size]
    Pairs(min(max(0, owed), room[size]))
  })

  finished = List.filled_by(sizes, size => Pairs(color.finished[size] - shipped.pairs_of(size)))
  Unshipped { color: Color { ..color, ordered, finished }, room, added_earlier, counted }
}

// The overage is for all shipments together. What's left to plan is the ordered pairs less those in
// planned cartons, apart from any that rounding added, and less the extra pairs that count. If the
// overage is too small to cover more pairs beyond the order than that, it's less those instead.
pub spec fn leaves(color: Color, terms: Terms, shipped: Shipped, left: Unshipped) -> Bool {
  left.color == Color { ..color, ordered: left.color.ordered, finished: left.color.finished }
    and left.room.size == color.ordered.size
    and left.room.size == color.finished.size
    and every size, ordered in color.ordered {
      (planned, extra) = (packed(shipped.planned, size), packed(shipped.extra, size))
      added = left.added_earlier[size]
      overage = ordered * terms.overage.units / 1000
      left.color.finished[size] == color.finished[size] - planned - extra
        and left.room[size] == ordered + overage - planned - extra
        and (planned + extra + left.room[size]) * 1000 <= ordered * (1000 + terms.overage.units)
        and left.color.ordered[size]
          == max(0, ordered - (planned - added) - max(left.counted[size], extra + added - overage))
    }
}
