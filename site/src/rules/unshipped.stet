// Takes the shipped pairs out of a color, to leave what's still to be planned and packed.
import ./cartons { packed, pairs_in }
import ./order { Color, Order, Pairs, Terms }
import ./shipped { Shipped }

// `to_plan` has the ordered pairs that are left to plan, `finished` the finished pairs that haven't
// shipped, and `room` how many more pairs the overage lets ship.
pub data Unshipped { to_plan: List<Pairs>, finished: List<Pairs>, room: List<Size> }
  where to_plan.size == room.size and finished.size == room.size

// `added_earlier` and `counted` are as in `carry_on.Carried`.
pub fn unshipped(
  color: Color,
  terms: Terms,
  shipped: Shipped,
  added_earlier: [Size],
  counted: [Size],
) -> Unshipped {
  require color.finished.size == color.ordered.size and added_earlier.size == color.ordered.size
  require counted.size == color.ordered.size
  claim leaves(color, terms, shipped, added_earlier, counted, result)
  claim every size, pairs in result.to_plan { pairs <= result.room[size] }

  sizes = color.ordered.size
  room =
    List.filled_by(sizes, size => Size(terms.allowed(color.ordered[size]) - shipped.pairs_of(size)))
  to_plan = List.filled_by(sizes, size => {
    owed =
      color.ordered[size] + added_earlier[size] - pairs_in(shipped.planned, size) - counted[size]
    Pairs(min(max(0, owed), room[size]))
  })

  finished = List.filled_by(sizes, size => Pairs(color.finished[size] - shipped.pairs_of(size)))
  Unshipped { to_plan, finished, room }
}

// The overage is for all shipments together. What's left to plan is the ordered pairs less those in
// planned cartons, apart from any that rounding added, and less the extra pairs that count. If the
// overage is too small to cover more pairs beyond the order than that, it's less those instead.
pub spec fn leaves(
  color: Color,
  terms: Terms,
  shipped: Shipped,
  added_earlier: [Size],
  counted: [Size],
  left: Unshipped,
) -> Bool {
  left.room.size == color.ordered.size
    and left.room.size == color.finished.size
    and left.room.size == added_earlier.size
    and left.room.size == counted.size
    and every size, ordered in color.ordered {
      (planned, extra) = (packed(shipped.planned, size), packed(shipped.extra, size))
      added = added_earlier[size]
      overage = ordered * terms.overage.units / 1000
      left.finished[size] == color.finished[size] - planned - extra
        and left.room[size] == ordered + overage - planned - extra
        and (planned + extra + left.room[size]) * 1000 <= ordered * (1000 + terms.overage.units)
        and left.to_plan[size]
          == max(0, ordered - (planned - added) - max(counted[size], extra + added - overage))
    }
}
