import ./helpers { usual_share }

fn parts(weights: [F64], even_share: Billionths) -> List<F64> {
  shares = Shares(weights, even_share)
  List.filled_by(shares.count(), i => F64(shares.part(i)) / F64(shares.total()))
}

fn fractions(weights: [F64], even_share: Billionths = usual_share) -> List<Text> {
  parts(weights, even_share).map(part => part.to_fixed(4))
}

test "95% of the room follows the weights, and the rest is shared evenly" {
  expect fractions([3.0, 1.0]) == ["0.7375", "0.2625"]
  expect fractions([0.0, 0.5, 0.0, 0.5]) == ["0.0125", "0.4875", "0.0125", "0.4875"]
}

test "letters share equally if none has any weight" {
  even_share = each(0, usual_share, whole_box - 1, whole_box)
  expect fractions([0.0, -0.0, 0.0, 0.0], even_share) == ["0.2500", "0.2500", "0.2500", "0.2500"]
}

test "the largest and smallest floats are weights like any others" {
  extreme = each(F64.max_value(), F64.from_bits(1))
  expect fractions([extreme, extreme]) == ["0.5000", "0.5000"]
  expect fractions([extreme, 0.0]) == ["0.9750", "0.0250"]
}

fn check_proportions(weights: [F64], even_share: Billionths) {
  var sum = 0.0
  for weight in weights { sum += weight }

  even = F64(even_share) / 1e9
  for letter, part in parts(weights, even_share) {
    expected = (1.0 - even) * weights[letter] / sum + even / F64(weights.size)
    expect (part - expected).abs() < 1e-6
  }
}

test "from an even share of 0.001 up, each part is in proportion to its weight" (
  first: u32,
  second: u32,
  rest: List<u32>,
  drawn: Billionths,
) {
  weights = [F64(first) + 1.0, F64(second)] + rest.map(weight => F64(weight))
  for even_share in [1_000_000, usual_share, max(drawn, 1_000_000), whole_box - 1, whole_box] {
    check_proportions(weights, even_share)
  }
}

test "below an even share of 0.001, parts follow the weights unless one has nearly all of them" {
  weights: List<F64> = each([4.0, 3.0, 1.0, 0.0], [999.0, 1.0], [1.0, 1e-5, 1.0])
  check_proportions(weights, each(0, 1, 1000, 999_999))
}

test "with no even share, a letter still has a millionth of an equal part" {
  lightest = each(0.0, 1e-300, 1e-7)
  expect 1e-6 <= 4.0 * parts([4.0, lightest, 3.0, 1.0], 0)[1] < 1.001e-6
}

test "with little or no even share, a letter with all the weight doesn't fill its parent" {
  even_share = each(0, 1, 999_999)
  expect fractions([1.0, each(0.0, 1e-9)], even_share) == ["0.9995", "0.0005"]
  expect fractions([0.0, 0.0, 1.0, 0.0, 0.0], even_share)[2] == "0.9992"
  expect fractions([1.0, 4e-4], 0) == ["0.9995", "0.0005"]
  check_proportions([1.0, 4e-4], 999_999)
}

test "nothing overflows with a million letters, whatever the even share" {
  even_share = each(0, whole_box / 2, whole_box / 2 + 1, whole_box - 1, whole_box)
  shares = Shares(List.filled(1_000_000, 1.0), even_share)
  expect shares.total() == 1_000_000 * shares.part(0)
}

test is_weight {
  0.0            => true
  -1e-300        => false
  F64.infinity() => false
  F64.nan()      => false
}
