// Knows a pasted row or column of totals by its label, and checks what it states.
import text_search
import unicode
import ./paste_mistake { Mistake }
import ./quantity { is_dash, read_total, starts_with_digit }

// In English, and in Vietnamese without its accents.
const total_words: List<Text> = ["total", "totals", "subtotal", "ttl", "sum", "tong", "cong"]

const companion_words: List<Text> = [
  "grand", "sub", "qty", "q'ty", "quantity", "pair", "pairs", "prs", "so", "luong", "doi", "sl",
]

pub fn is_total_column(heading: Str) -> Bool {
  words = label_words(heading)
  not words.is_empty() and words.all(word => total_words.has(word) or companion_words.has(word))
}

// A sheet with one color may call its only row "Qty", so a row needs a total word too.
pub fn is_total_row(label: Str) -> Bool {
  is_total_column(label) and label_words(label).any(word => total_words.has(word))
}

fn label_words(label: Str) -> List<Text> {
  folded = text_search.fold(label)
  parts = unicode.split_where(folded, counts_as_space)
  parts.filter(part => not part.is_empty()).map(part => Text(part))
}

fn counts_as_space(c: Char) -> Bool {
  is_bracket = unicode.category(c) is :open_punctuation | :close_punctuation or c is '<' | '>'
  c.is_space() or is_bracket or c is '.' | ':' | '-'
}

// A total that disagrees usually means that a row or a column was missed. A blank, or text such as
// "n/a", states nothing to check.
pub fn check_total(name: Str, typed: Str, sum: Int) {
  is_number = starts_with_digit(typed.strip_prefix("-") else typed)
  if not is_number and not is_dash(typed) { return }
  stated = read_total(typed) else fail Mistake.not_pairs(name, typed)
  if stated != sum { fail Mistake.wrong_total(name, stated, sum) }
}
