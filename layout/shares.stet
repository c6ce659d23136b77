// How a box's height is shared among the letters that could come next.

// The part of a box that's shared evenly is counted in billionths, so that 0.05 is exact.
pub const whole_box = 1_000_000_000
pub type Billionths = Int where 0 <= it <= whole_box

// No letter has less room than this even share gives one with no weight, so that there's always
// something to steer toward.
const least_room_share = whole_box / 1_000_000

// Nor has any more than this one gives a letter with all the weight. One that filled its parent
// would nest without end, and so never be laid out.
const most_room_share = whole_box / 1000

// Weights are rounded to whole numbers, of which the heaviest gets at most this one.
const heaviest = 1 << 32

type Rounded = Int where 0 <= it <= heaviest

// Letter i has the part from cuts[i] to cuts[i + 1], out of a total that is the last cut.
pub type Shares { pub readonly cuts: List<Int> } where cuts.size >= 2
  // The parts follow one another in order, from the very start.
  claim @cuts[0] == 0 and every i in 1..@cuts.size { @cuts[i - 1] < @cuts[i] }

  // Every letter has some room.
  claim every i in 1..@cuts.size {
    (@cuts[i] - @cuts[i - 1]) * 1_000_000 * (@cuts.size - 1) >= @cuts[@cuts.size - 1]
  }

  // Every letter's box is smaller than its parent by at least 1/2000, so the nesting ends.
  claim every i in 1..@cuts.size {
    (@cuts[i] - @cuts[i - 1]) * 2000 <= @cuts[@cuts.size - 1] * 1999
  }

pub fn is_weight(weight: F64) -> Bool { weight.is_finite() and weight >= 0.0 }

// Only the ratios between weights matter. If they're all zero, the letters share equally.
pub fn Shares.new(weights: [F64], even_share: Billionths) -> Shares {
  require weights.size >= 2, weights.all(is_weight)
  claim result.count() == weights.size and result.gives_each_letter(even_share)

  // Rule 10: a likelier letter never has a smaller part.
  claim every i in 0..weights.size {
    every j in 0..weights.size {
      if weights[i] >= weights[j] { result.part(i) >= result.part(j) }
    }
  }

  Shares.of_rounded(rounded(weights, scale_for(even_share)), even_share)
}

// What the largest weight is rounded to. Once most of a box is shared evenly, the weights shrink
// toward zero, since the reserve would otherwise have to grow without bound.
fn scale_for(even_share: Billionths) -> Rounded {
  weighed = whole_box - even_share
  if even_share <= weighed { heaviest } else { heaviest * weighed / even_share }
}

// Dividing by the largest weight, and not by the sum, can't overflow.
fn rounded(weights: [F64], scale: Rounded) -> List<Rounded> {
  require weights.all(is_weight)
  claim result.size == weights.size
  claim every i in 0..weights.size {
    every j in 0..weights.size {
      if weights[i] >= weights[j] { result[i] >= result[j] }
    }
  }

  var largest = 0.0
  for index, weight in weights {
    invariant is_weight(largest) and every earlier in weights[..index] { earlier <= largest }

    largest = max(largest, weight)
  }

  if largest == 0.0 { return List<Rounded>.filled(weights.size, scale) }

  prove every i in 0..weights.size {
    every j in 0..weights.size {
      if weights[i] >= weights[j] {
        scaled(weights[i], largest, scale) >= scaled(weights[j], largest, scale)
      }
    }
  } by {
    scaling_keeps_order(weights[j], weights[i], largest, scale)
  }

  weights.map(weight => scaled(weight, largest, scale))
}

fn scaled(weight: F64, largest: F64, scale: Rounded) -> Rounded {
  (weight / largest * F64(scale)).to_int(0, heaviest) else panic("no weight exceeds the largest")
}

proof fn scaling_keeps_order(a: F64, b: F64, largest: F64, scale: Rounded) {
  require 0.0 <= a <= largest, 0.0 <= b <= largest, 0.0 < largest < F64.infinity()
  claim if a <= b { scaled(a, largest, scale) <= scaled(b, largest, scale) }

  prove if a <= b { a / largest <= b / largest }
  prove 0.0 <= a / largest <= 1.0 and 0.0 <= b / largest <= 1.0
  prove if a <= b { a / largest * F64(scale) <= b / largest * F64(scale) }
}

fn Shares.of_rounded(weights: [Rounded], even_share: Billionths) -> Shares {
  require weights.size >= 2
  claim result.count() == weights.size and result.gives_each_letter(even_share)

  // A likelier letter never has a smaller part, and equally likely letters have equal ones.
  claim every i in 0..weights.size {
    every j in 0..weights.size { result.part(i) - result.part(j) == weights[i] - weights[j] }
  }

  reserve = reserve_for(weights, even_share)
  var cuts: List<Int> = [0]
  for letter, weight in weights {
    invariant cuts.size == letter + 1 and cuts[0] == 0
    invariant cuts[letter] == weights[..letter].sum() + letter * reserve
    invariant every i in 1..cuts.size { cuts[i] - cuts[i - 1] == weights[i - 1] + reserve }

    cuts.push(cuts[letter] + weight + reserve)
  }

  Shares { cuts }
}

// What each letter gets on top of its weight. It's more than the even share asks for only if the
// lightest letter, or all but the heaviest, would be left too little.
fn reserve_for(weights: [Rounded], even_share: Billionths) -> Int {
  require weights.size >= 2

  spec total = weights.sum() + weights.size * result
  claim result >= 1 and result * weights.size * whole_box >= total * even_share
  claim every weight in weights { (weight + result) * 1_000_000 * weights.size >= total }
  claim every weight in weights { (weight + result) * 2000 <= total * 1999 }

  // From an even share of 0.001 up, it's no more than was asked for.
  claim if even_share >= whole_box / 1000 {
    result == even_part(weights.sum(), weights.size, even_share)
  }

  (count, sum) = (weights.size, weights.sum())
  least = weights.min() else panic("there are letters")
  most = weights.max() else panic("there are letters")
  for_the_lightest = even_part(sum, count, least_room_share) - least
  for_the_others = even_part(sum, count, most_room_share) - (sum - most) / (count - 1)
  max(even_part(sum, count, even_share), max(for_the_lightest, for_the_others))
}

// The least that can be added to each of `count` weights, so that the additions are `even_share` of
// the new total.
fn even_part(sum: Int, count: Int, even_share: Billionths) -> Int {
  require count > 0, sum >= 0
  claim result >= 1 and result * count * (whole_box - even_share) >= sum * even_share
  claim result == 1 or (result - 1) * count * (whole_box - even_share) < sum * even_share

  if sum == 0 { return 1 }
  in_all = sum.mul_div(even_share, whole_box - even_share, :ceiling)
    else panic("the weights were scaled to leave room for this")
  for_each = in_all.ceil_div(count)

  spec weighed = whole_box - even_share
  prove (in_all - 1) * weighed < sum * even_share <= in_all * weighed
  prove (for_each - 1) * count * weighed <= (in_all - 1) * weighed
  prove for_each * count * weighed >= in_all * weighed
  max(1, for_each)
}

// Whether each letter has at least its part of this even share.
pub spec fn Shares.gives_each_letter(self, even_share: Int) -> Bool {
  every letter in 0..@count() {
    @part(letter) * @count() * whole_box >= @total() * even_share
  }
}

// The number of letters.
pub fn Shares.count(self) -> Int { @cuts.size - 1 }

pub fn Shares.total(self) -> Int { @cuts[@cuts.size - 1] }

pub fn Shares.part(self, letter: Int) -> Int {
  require 0 <= letter < @count()

  @cuts[letter + 1] - @cuts[letter]
}
