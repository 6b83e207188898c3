fn rounded(amounts: [F64]) -> List<Text> { amounts.map(amount => amount.to_fixed(3)) }

test "the best corner is found" {
  amounts = maximize(
    [3.0, 5.0],
    [
      Constraint { weights: [1.0, 0.0], limit: 4.0 },
      Constraint { weights: [0.0, 2.0], limit: 12.0 },
      Constraint { weights: [3.0, 2.0], limit: 18.0 },
    ],
  )
  expect rounded(amounts) == ["2.000", "6.000"]
}

test "an amount may be a fraction, or nothing" {
  amounts = maximize(
    [1.0, 1.0],
    [
      Constraint { weights: [2.0, 0.0], limit: 5.0 },
      Constraint { weights: [0.0, 1.0], limit: 0.0 },
    ],
  )
  expect rounded(amounts) == ["2.500", "0.000"]
}
