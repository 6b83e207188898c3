// Adds, renames and removes an order's colors and assortments.
import unicode
import ./order { Assortment, Color, Order, Pairs }

pub type BadName = blank | taken(Text)

// Names are the same if they differ only in case, or in how an accent was typed.
pub spec fn same_name(a: Str, b: Str) -> Bool { unicode.name_key(a) == unicode.name_key(b) }

pub spec fn are_distinct(names: [Text]) -> Bool {
  every at, name in names {
    every other in 0..at { not same_name(names[other], name) }
  }
}

// No two sizes have the same name, nor two colors, and no two assortments have the same id.
pub spec fn is_unambiguous(order: Order) -> Bool {
  are_distinct(order.sizes)
    and are_distinct(order.colors.map(color => color.name))
    and have_own_ids(order.assortments)
}

pub spec fn have_own_ids(assortments: [Assortment]) -> Bool {
  every at, it in assortments {
    every other in 0..at { assortments[other].id != it.id }
  }
}

pub spec fn limited(order: Order, assortment: Assortment) -> Bool {
  assortment.stays_limited or any color in order.colors { color.barred.has(assortment.id) }
}

// The color has nothing finished or shipped, and is barred from the limited assortments.
pub spec fn is_new_to(order: Order, color: Color) -> Bool {
  color.id is none
    and (every pairs in color.finished { pairs == 0 })
    and every it in order.assortments { not limited(order, it) or color.barred.has(it.id) }
}

pub spec fn is_place_of(place: Size?, names: [Text], name: Str) -> Bool {
  if place is some(at) {
    at < names.size and same_name(names[at], name)
  } else {
    every other in names { not same_name(other, name) }
  }
}

pub fn find_name(names: [Text], name: Str) -> Size? {
  claim is_place_of(result, names, name)

  key = unicode.name_key(name)
  names.find_where(other => unicode.name_key(other) == key)
}

// `own` is the position of the thing that's being renamed.
fn checked_name(typed: Str, names: [Text], own: Size?) -> Text {
  claim if succeeds and are_distinct(names) {
    every at, other in names { own == at or not same_name(other, result) }
  }

  name = unicode.trim(typed)
  if name.is_empty() { fail BadName.blank }
  if find_name(names, name) is some(at) and own != at { fail BadName.taken(names[at]) }
  name
}

pub fn color_names(order: Order) -> List<Text> { order.colors.map(color => color.name) }

fn assortment_names(order: Order) -> List<Text> { order.assortments.map(it => it.name) }

fn no_pairs(order: Order) -> List<Pairs> { List.filled(order.sizes.size, Pairs(0)) }

// An assortment that's only for some colors hasn't been approved for a new one.
pub fn new_color(order: Order, name: Str) -> Color {
  claim result.name == name and is_new_to(order, result)
  claim result.ordered.size == order.sizes.size and result.finished.size == order.sizes.size
  claim every id in result.barred {
    any it in order.assortments { it.id == id and limited(order, it) }
  }

  closed = order.assortments.filter(it => order.is_limited(it))
  Color {
    name,
    ordered: no_pairs(order),
    finished: no_pairs(order),
    barred: closed.map(it => it.id),
  }
}

// Its name is the prefix and the first number that's free, as in "Color 3".
pub fn add_color(edit order: Order, prefix: Str) {
  spec before = old order
  claim order == Order { ..before, colors: order.colors }
  claim order.colors.size == before.colors.size + 1
    and order.colors[..before.colors.size] == before.colors
  claim is_new_to(before, order.colors[before.colors.size])
  claim if is_unambiguous(before) { is_unambiguous(order) }

  var number = order.colors.size + 1
  while find_name(color_names(order), "{prefix} {number}") is not none { number += 1 }

  color = new_color(order, "{prefix} {number}")
  order.colors.push(color)
}

pub fn remove_color(edit order: Order, at: Size) {
  require at < order.colors.size
  spec before = old order
  claim order.sizes == before.sizes
    and order.colors == before.colors[..at] + before.colors[at + 1..]
  claim order.assortments.size == before.assortments.size
    and every place, was in before.assortments {
      spec kept = order.assortments[place]
      kept.id == was.id and kept.mix == was.mix and limited(order, kept) == limited(before, was)
    }

  claim if is_unambiguous(before) { is_unambiguous(order) }

  order.assortments = with_limits_kept(order)
  _ = order.colors.remove(at)
}

// The order's assortments, made to stay limited whichever of its colors go.
pub fn with_limits_kept(order: Order) -> List<Assortment> {
  claim result.size == order.assortments.size and every at, it in order.assortments {
    result[at] == Assortment { ..it, stays_limited: limited(order, it) }
  }

  order.assortments.map(it => Assortment { ..it, stays_limited: order.is_limited(it) })
}

pub fn rename_color(edit order: Order, at: Size, typed: Str) {
  // A color keeps its id, and so its shipped pairs.
  claim order.colors.size == (old order).colors.size and every place, was in (old order).colors {
    order.colors[place] == Color { ..was, name: order.colors[place].name }
  }

  claim if is_unambiguous(old order) { is_unambiguous(order) }

  order.colors[at].name = checked_name(typed, color_names(order), at)
}

// Its name is the first letter that's free. After Z come A2, B2 and so on.
pub fn add_assortment(edit order: Order) {
  spec count = (old order).assortments.size
  claim order.assortments.size == count + 1 and not limited(order, order.assortments[count])
  claim if is_unambiguous(old order) { is_unambiguous(order) }

  var number = 0
  while find_name(assortment_names(order), letter(number)) is not none { number += 1 }

  id = (order.assortments.map(it => it.id).max() else 0) + 1
  mix = no_pairs(order)
  order.assortments.push(Assortment { id, name: letter(number), mix })

  // A color may still bar this id, from an assortment that went with one of its sizes.
  allow_all(edit order, id)
}

fn letter(number: Int) -> Text {
  "{Char(u8('A' + number % 26))}{if number < 26 { "" } else { "{number / 26 + 1}" }}"
}

pub fn rename_assortment(edit order: Order, at: Size, typed: Str) {
  claim if is_unambiguous(old order) { is_unambiguous(order) }

  order.assortments[at].name = checked_name(typed, assortment_names(order), at)
}

// Its id may be given out again, so no color goes on barring it.
pub fn remove_assortment(edit order: Order, id: Int) {
  claim order.assortments == (old order).assortments.filter(it => it.id != id)
  claim if is_unambiguous(old order) { is_unambiguous(order) }

  order.assortments.retain(it => it.id != id)
  allow_all(edit order, id)
}

pub fn allow(edit order: Order, color: Size, id: Int, is_allowed: Bool) {
  spec before = old order
  claim order.colors.size == before.colors.size and every at, was in before.colors {
    order.colors[at] == Color { ..was, barred: order.colors[at].barred } and every other: Int {
      order.colors[at].barred.has(other)
        == if at == color and other == id { not is_allowed } else { was.barred.has(other) }
    }
  }

  claim order.assortments.size == before.assortments.size and every at, was in before.assortments {
    order.assortments[at] == Assortment { ..was, stays_limited: limited(before, was) }
  }

  // A tick is for one color, so it never approves an assortment for those that are added later.
  claim every at, was in before.assortments {
    not limited(before, was) or limited(order, order.assortments[at])
  }

  claim if is_unambiguous(before) { is_unambiguous(order) }

  order.assortments = with_limits_kept(order)
  order.colors[color].barred.retain(other => other != id)
  if not is_allowed { order.colors[color].barred.push(id) }
}

// Approves the assortment for every color, including any that's added later.
pub fn allow_all(edit order: Order, id: Int) {
  spec before = old order
  claim order.colors.size == before.colors.size and every at, was in before.colors {
    order.colors[at] == Color { ..was, barred: order.colors[at].barred } and every other: Int {
      order.colors[at].barred.has(other) == (other != id and was.barred.has(other))
    }
  }

  claim order.assortments == before.assortments.map(it => Assortment {
    ..it,
    stays_limited: it.stays_limited and it.id != id,
  })

  claim if is_unambiguous(before) { is_unambiguous(order) }

  for at in 0..order.colors.size { order.colors[at].barred.retain(other => other != id) }

  for at in 0..order.assortments.size {
    if order.assortments[at].id == id { order.assortments[at].stays_limited = false }
  }
}
