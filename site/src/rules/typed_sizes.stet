// Reads the names of sizes, as they're typed on one line or head a pasted grid.
import ./editing { are_distinct }
import ./paste_mistake { Mistake, refuse_repeats }

// A heading may have been wrapped, and a field of one line would run its words together.
pub fn sizes_line(sizes: [Text]) -> Text { sizes.join(" ").words().list().join(" ") }

// Reads a line such as "36 37 38" or "6, 6.5, 7". A pasted size may be several words, as "US 7" is,
// so those that are `known` already are kept whole.
pub fn read_sizes(typed: Str, known: [Text] = []) -> List<Text> {
  claim if succeeds { are_distinct(result) }

  words = size_words(typed)
  var sizes = List<Text>(), at = 0
  while at < words.size {
    matches = known.filter(size => is_spelled_first(words[at..], size))
    size = matches.max_by(it => size_words(it).size) else words[at]
    sizes.push(size)
    at += max(1, size_words(size).size)
  }

  checked_sizes(sizes)
}

fn is_spelled_first(words: [Text], size: Str) -> Bool {
  count = size_words(size).size
  1 < count <= words.size and words[..count] == size_words(size)
}

pub fn size_words(typed: Str) -> List<Text> {
  words = typed.replace(";", " ").replace(", ", " ").words().list()
  var sizes = List<Text>()
  for word in words {
    if is_half_size(word) {
      sizes.push(word)
    } else {
      for part in word.split(',') { sizes.push(part) }
    }
  }

  sizes.filter(size => not size.is_empty())
}

pub fn is_half_size(word: Str) -> Bool { word.ends_with(",5") and word.find(',') == word.size - 2 }

// A half size is the same size whether it's written 7,5 or 7.5.
pub fn checked_sizes(labels: [Text]) -> List<Text> {
  claim if succeeds { are_distinct(result) and result.size == labels.size }

  sizes = labels.map(label => label.replace(",", "."))
  if sizes.is_empty() or sizes.has("") { fail Mistake.no_size }
  refuse_repeats(sizes)
  sizes
}
