// The arithmetic behind span.stet's claims.
part of span

// The length of the child that lies between two cuts.
spec fn between(length: Int, from: Int, to: Int, total: Int) -> Int {
  require total > 0
  claim length * (to - from) - total < result * total < length * (to - from) + total

  offset(length, to, total) - offset(length, from, total)
}

proof fn room_survives_rounding(
  length: Int,
  from: Int,
  to: Int,
  total: Int,
  share: Int,
  divisor: Int,
) {
  require length >= 0, total > 0, divisor > 0, (to - from) * divisor >= total * share
  claim (between(length, from, to, total) + 1) * divisor > length * share
}

proof fn one_height_fits(child: Int, length: Int, from: Int, to: Int, total: Int) {
  require 0 <= from < to <= total, length == (child * total).floor_div(to - from)
  claim between(length, from, to, total) == child or between(length + 1, from, to, total) == child

  // The shorter parent's child isn't too tall.
  prove between(length, from, to, total) <= child

  // The taller parent's isn't too short.
  prove between(length + 1, from, to, total) >= child

  // They differ by at most one unit, so they can't skip the height that's wanted.
  prove offset(length + 1, to, total) <= offset(length, to, total) + 1

  // A taller parent can't move the child's top up.
  prove offset(length + 1, from, total) >= offset(length, from, total)
}

proof fn later_cut_is_lower(box: Extent, shares: Shares, earlier: Int, later: Int) {
  require box.top <= box.bottom, 0 <= earlier <= later <= shares.count()
  claim box.cut(shares, earlier) <= box.cut(shares, later)

  prove shares.cuts[earlier] <= shares.cuts[later]
}
