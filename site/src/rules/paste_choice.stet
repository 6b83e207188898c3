// Decides whether a pasted order revises the one that's open, or starts a new one.
import ./example { has_made_up_parts }
import ./order { Order }

pub type Choice = revise | start_new

pub fn offers_choice(open: Order) -> Bool { not open.colors.is_empty() or has_made_up_parts(open) }

// A real order mustn't inherit the example's made-up assortments and finished pairs.
pub fn picked_at_first(open: Order) -> Choice? {
  claim result != :revise

  if has_made_up_parts(open) { :start_new } else { none }
}

// Returns none for as long as the paste has to wait for the planner to pick.
pub fn decide(open: Order, picked: Choice?) -> Choice? {
  // An order that has colors is only revised if that was picked.
  claim if result == :revise { picked == :revise or open.colors.is_empty() }
  claim if picked is none and not open.colors.is_empty() { result is none }
  claim if picked is not none { result == picked }

  if picked is none and not offers_choice(open) { :revise } else { picked }
}
