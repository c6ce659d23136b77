// How a box's height is shared among the letters that could come next.

// Every letter gets at least 1/20 of an even share, so that there's something to steer toward.
pub const even_share_divisor = 20

// Weights are rounded to whole numbers, of which the heaviest gets this one.
const heaviest = 1 << 32

type Rounded = Int where 0 <= it <= heaviest

// Letter i has the part from cuts[i] to cuts[i + 1], out of a total that is the last cut.
pub type Shares { pub readonly cuts: List<Int> } where cuts.size >= 2
  // The parts follow one another in order, from the very start.
  claim @cuts[0] == 0 and every i in 1..@cuts.size { @cuts[i - 1] < @cuts[i] }

  // Every letter has some room.
  claim every i in 1..@cuts.size {
    (@cuts[i] - @cuts[i - 1]) * even_share_divisor * (@cuts.size - 1) >= @cuts[@cuts.size - 1]
  }

pub fn is_weight(weight: F64) -> Bool { weight.is_finite() and weight >= 0.0 }

// Only the ratios between weights matter. If they're all zero, the letters share equally.
pub fn Shares.new(weights: [F64]) -> Shares {
  require weights.size > 0, weights.all(is_weight)
  claim result.count() == weights.size

  Shares.of_rounded(rounded(weights))
}

// Dividing by the largest weight, and not by the sum, can't overflow.
fn rounded(weights: [F64]) -> List<Rounded> {
  var largest = 0.0
  for weight in weights { largest = max(largest, weight) }
  if largest == 0.0 { return List<Rounded>.filled(weights.size, heaviest) }

  weights.map(weight => {
    (weight / largest * F64(heaviest)).to_int(0, heaviest)
      else panic("no weight exceeds the largest")
  })
}

fn Shares.of_rounded(weights: [Rounded]) -> Shares {
  require weights.size > 0
  claim result.count() == weights.size

  // A likelier letter never has a smaller part, and equally likely letters have equal ones.
  claim every i in 0..weights.size {
    every j in 0..weights.size { result.part(i) - result.part(j) == weights[i] - weights[j] }
  }

  // Each letter gets this much on top of its weight.
  count = weights.size
  sum = weights.sum()
  reserve = max(1, sum.ceil_div((even_share_divisor - 1) * count))

  var cuts: List<Int> = [0]
  for letter, weight in weights {
    invariant cuts.size == letter + 1 and cuts[0] == 0
    invariant cuts[letter] == weights[..letter].sum() + letter * reserve
    invariant every i in 1..cuts.size { cuts[i] - cuts[i - 1] == weights[i - 1] + reserve }

    cuts.push(cuts[letter] + weight + reserve)
  }

  prove reserve * even_share_divisor * count >= cuts[count]
  Shares { cuts }
}

// The number of letters.
pub fn Shares.count(self) -> Int { @cuts.size - 1 }

pub fn Shares.total(self) -> Int { @cuts[@cuts.size - 1] }

pub fn Shares.part(self, letter: Int) -> Int {
  require 0 <= letter < @count()

  @cuts[letter + 1] - @cuts[letter]
}
