test "either language's thousands are read" {
  expect read_pairs(each("1200", "1.200", "1,200", "1 200", "1\u{a0}200", " 1200 ")) == 1200
  expect read_pairs("999.999") == 999_999
}

test "a blank or a dash is no pairs" { expect read_pairs(each("", " ", "-", "–", "0")) == 0 }

test "nothing else is taken for a number of pairs" {
  expect read_pairs(each("1.5", "12,50", "0.500", ".500", "1200.000", "-4", "+4", "4 prs", "1e3"))
    is none
  expect read_pairs(each("1000000", "1.000.000", "99999999999999999999999")) is none
}
