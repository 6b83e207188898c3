// Rounds a large remainder up to one more full carton of its size.
import ./order { Terms }
import ./plan { Plan }

// `room` has how many more pairs of each size the overage lets ship. A carton beyond that could
// never leave, so its pairs stay in the remainder.
pub fn round_up(plan: Plan, terms: Terms, room: [Size]) -> Plan {
  added = List.filled_by(room.size, size => {
    remainder = plan.packing.leftover[size]
    lacking = Size(terms.single_size_pairs - remainder)
    fits = plan.packing.available[size] + lacking <= room[size]
    if terms.rounds_up and lacking <= remainder and fits { lacking } else { Size(0) }
  })

  var packing = copy plan.packing
  for size, pairs in added {
    if pairs == 0 { continue }
    at = packing.lots.find_where(lot => lot.carton.kind == :single(size))
    packing = packing.with_one_more(at else panic("a plan has a lot for each size"))
  }

  Plan { packing, added, is_best: plan.is_best }
}
