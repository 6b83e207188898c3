// Decides whether an order that's partly shipped may be changed.
import ./cartons { positions, total_pairs }
import ./editing { find_name, same_name }
import ./order { Color, Order }
import ./shipment { Shipment, cartons_shipped }
import ./shipped { find_id, shipped_in, shipped_list, shipped_pairs }

pub type Refusal =
  | first_carton
  | color_removed(color: Text, shipped: Int)
  | size_removed(size: Text, shipped: List<(Text, Int)>)
  | too_few_finished(color: Text, size: Text, shipped: Int)
  | beyond_overage(color: Text, size: Text, shipped: Int)

// Each shipment starts at the first number that the earlier ones left unused.
pub spec fn numbers_follow(order: Order) -> Bool {
  every at, shipment in order.shipments {
    shipment.first == order.terms.first_carton + cartons_shipped(order.shipments[..at])
  }
}

// The order still has each color and size that has shipped pairs.
pub spec fn has_shipped_places(order: Order) -> Bool {
  every shipment in order.shipments {
    has_its_colors(order, shipment) and has_its_sizes(order, shipment)
  }
}

spec fn has_its_colors(order: Order, shipment: Shipment) -> Bool {
  every line in shipment.lines {
    any color in order.colors { color.id == shipment.colors[line.color].id }
  }
}

spec fn has_its_sizes(order: Order, shipment: Shipment) -> Bool {
  every at, size in shipment.sizes {
    (every line in shipment.lines { line.lot.carton.pairs_of(at) == 0 })
      or any name in order.sizes { same_name(name, size) }
  }
}

// In each color and size, the shipped pairs are among the finished ones, and within the overage.
pub spec fn covers_shipped(order: Order) -> Bool {
  every at, color in order.colors {
    every size in 0..order.sizes.size {
      shipped_pairs(order, at, size) <= color.finished[size]
        and shipped_pairs(order, at, size) * 1000
          <= color.ordered[size] * (1000 + order.terms.overage.units)
    }
  }
}

// Every change that's typed or pasted goes through here.
pub fn revised(before: Order, changed: Order) -> Order {
  spec after = Order { ..changed, shipments: before.shipments }
  claim if succeeds { result == after }
  claim if succeeds and numbers_follow(before) { numbers_follow(result) }
  claim succeeds
    == (before.shipments.is_empty()
      or (after.terms.first_carton == before.terms.first_carton
        and has_shipped_places(after)
        and covers_shipped(after)))

  order = Order { ..changed, shipments: before.shipments }
  if order.shipments.is_empty() { return order }
  if order.terms.first_carton != before.terms.first_carton { fail Refusal.first_carton }
  if missing_color(order) is some(color) { fail color_removed(before, color) }
  if missing_size(order) is some(size) { fail size_removed(before, size) }
  if overdrawn(order) is some(refusal) { fail refusal }
  order
}

// Whether an order, as it's loaded or saved, agrees with its shipments.
pub fn fits_shipments(order: Order) -> Bool {
  claim result == (numbers_follow(order) and has_shipped_places(order) and covers_shipped(order))

  is_numbered(order)
    and missing_color(order) is none
    and missing_size(order) is none
    and overdrawn(order) is none
}

fn is_numbered(order: Order) -> Bool {
  claim result == numbers_follow(order)

  var next: Int = order.terms.first_carton
  for shipment in order.shipments {
    if shipment.first != next { return false }
    next += shipment.cartons()
  }

  true
}

fn missing_color(order: Order) -> Color? {
  claim (result is none) == every shipment in order.shipments { has_its_colors(order, shipment) }

  for shipment in order.shipments {
    for line in shipment.lines {
      color = shipment.colors[line.color]
      if find_id(order, color.id) is none { return color }
    }
  }

  none
}

fn missing_size(order: Order) -> Text? {
  claim (result is none) == every shipment in order.shipments { has_its_sizes(order, shipment) }

  for shipment in order.shipments {
    for at, size in shipment.sizes {
      has_shipped = shipment.lines.any(line => line.lot.carton.pairs_of(at) > 0)
      if has_shipped and find_name(order.sizes, size) is none { return size }
    }
  }

  none
}

fn overdrawn(order: Order) -> Refusal? {
  claim (result is none) == covers_shipped(order)

  lines = shipped_list(order).lines
  for at, color in order.colors {
    shipped = shipped_in(lines, at)
    for size, name in order.sizes {
      pairs = shipped.pairs_of(size)
      if pairs > color.finished[size] { return :too_few_finished(color.name, name, pairs) }
      if pairs > order.terms.allowed(color.ordered[size]) {
        return :beyond_overage(color.name, name, pairs)
      }
    }
  }

  none
}

// The color is named as it is in the order, and not as it was recorded.
fn color_removed(order: Order, recorded: Color) -> Refusal {
  at = find_id(order, recorded.id) else panic("a shipped color had already gone")
  :color_removed(
    order.colors[at].name,
    total_pairs(shipped_in(shipped_list(order).lines, at).lots()),
  )
}

fn size_removed(order: Order, recorded: Str) -> Refusal {
  size = find_name(order.sizes, recorded) else panic("a shipped size had already gone")
  lines = shipped_list(order).lines
  shipped = positions(order.colors.size)
    .map(at => (order.colors[at].name, shipped_in(lines, at).pairs_of(size)))
  :size_removed(order.sizes[size], shipped.filter(((_, pairs)) => pairs > 0))
}
