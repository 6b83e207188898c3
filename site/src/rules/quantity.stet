// Reads a number of pairs as a planner or a spreadsheet writes it.
import unicode
import ./order { Pairs }

const group_marks: List<Text> = [".", ",", " ", "\u{a0}", "\u{202f}"]

// A blank or a dash is no pairs. Pairs are whole, so the Vietnamese 1.200 and the English 1,200
// both mean twelve hundred, while 1.5 is a mistake.
pub fn read_pairs(typed: Str) -> Pairs? {
  text = unicode.trim(typed)
  if text is "" | "-" | "–" | "—" { return 0 }
  Pairs.of(try without_group_mark(text).parse_digits(10))
}

// Pairs stop short of a million, so there's at most one mark.
fn without_group_mark(text: Str) -> Text {
  for mark in group_marks {
    (thousands, some(rest)) = text.cut_text(mark) else continue
    if 1 <= thousands.size <= 3 and thousands[0] != '0' and rest.size == 3 {
      return thousands + rest
    }
  }

  text
}
