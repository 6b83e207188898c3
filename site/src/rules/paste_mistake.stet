// Why a pasted grid, or a typed line of sizes, can't be read.
import ./editing { are_distinct, find_name }

pub type Mistake =
  | no_grid
  | no_size
  | no_color
  | size_in_corner(Text)
  | repeated(Text)
  | repeated_headings
  | uneven(Text)
  | not_pairs(color: Text, typed: Text)
  | wrong_total(name: Text, stated: Int, sum: Int)

pub fn refuse_repeats(names: [Text]) {
  claim succeeds == are_distinct(names)

  for at, name in names {
    if find_name(names[..at], name) is not none { fail Mistake.repeated(name) }
  }
}
