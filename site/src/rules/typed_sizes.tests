test "sizes are typed on one line" {
  expect read_sizes(each("6 6.5 7", "6, 6.5, 7,", "6 6,5 7", "6,6.5,7", "6;6,5;7"))
    == ["6", "6.5", "7"]
  expect read_sizes(" ") fails Mistake.no_size
  expect read_sizes("6 7 6") fails Mistake.repeated("6")
}

test "the order's own sizes are kept whole, however many words they have" {
  known: List<Text> = ["US 7", "US 7 W", "7", "S;M"]
  expect read_sizes(known.join(" "), known: known) == known
  expect read_sizes("6 US  7 W, 8 US 7", known: known) == ["6", "US 7 W", "8", "US 7"]
}
