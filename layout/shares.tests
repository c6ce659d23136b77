fn fractions(weights: [F64]) -> List<Text> {
  shares = Shares(weights)
  List.filled_by(shares.count(), i => (F64(shares.part(i)) / F64(shares.total())).to_fixed(4))
}

test "95% of the room follows the weights, and the rest is shared evenly" {
  expect fractions([3.0, 1.0]) == ["0.7375", "0.2625"]
  expect fractions([0.0, 0.5, 0.0, 0.5]) == ["0.0125", "0.4875", "0.0125", "0.4875"]
}

test "letters share equally if none has any weight" {
  expect fractions([0.0, -0.0, 0.0, 0.0]) == ["0.2500", "0.2500", "0.2500", "0.2500"]
}

test "the largest and smallest floats are weights like any others" {
  extreme = each(F64.max_value(), F64.from_bits(1))
  expect fractions([extreme, extreme]) == ["0.5000", "0.5000"]
  expect fractions([extreme, 0.0]) == ["0.9750", "0.0250"]
}

test "each part is in proportion to its weight" (first: u32, rest: List<u32>) {
  weights = [F64(first) + 1.0] + rest.map(weight => F64(weight))
  var sum = 0.0
  for weight in weights { sum += weight }

  shares = Shares(weights)
  for letter, weight in weights {
    expected = 0.95 * weight / sum + 0.05 / F64(weights.size)
    expect (F64(shares.part(letter)) / F64(shares.total()) - expected).abs() < 1e-6
  }
}

test is_weight {
  0.0            => true
  -1e-300        => false
  F64.infinity() => false
  F64.nan()      => false
}
