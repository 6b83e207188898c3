// Reads a number of pairs as a planner or a spreadsheet writes it.
import unicode
import ./order { Pairs }

const group_marks: List<Text> = [".", ",", " ", "\u{a0}", "\u{202f}"]
const empty_decimals: List<Text> = [".0", ",0", ".00", ",00"]

// A blank or a dash is no pairs. Pairs are whole, so the Vietnamese 1.200 and the English 1,200
// both mean twelve hundred, while 1.5 is a mistake.
pub fn read_pairs(typed: Str) -> Pairs? {
  text = unicode.trim(typed)
  if text.is_empty() or is_dash(text) { return 0 }
  Pairs.of(try without_group_marks(text).parse_digits(10))
}

// A total may be a million or more, and a sheet may format it as "96.00" or "96 prs".
pub fn read_total(text: Str) -> Int? {
  if is_dash(text) { return 0 }
  (start, _) = unicode.split_prefix_where(text, c => c.is_digit() or group_marks.has("{c}"))
  figure = unicode.trim_where(start, c => not c.is_digit())
  whole = empty_decimals.filter_map(decimals => figure.strip_suffix(decimals)).first() else figure
  without_group_marks(whole).parse_digits(10)
}

pub fn is_dash(text: Str) -> Bool { text is "-" | "–" | "—" }

fn without_group_marks(text: Str) -> Text {
  for mark in group_marks {
    groups = text.split_text(mark)
    starts_well = groups.size > 1 and 1 <= groups[0].size <= 3 and groups[0][0] != '0'
    if starts_well and groups[1..].all(group => group.size == 3) { return groups.join("") }
  }

  text
}

pub fn starts_with_digit(text: Str) -> Bool { not text.is_empty() and text[0].is_digit() }
