// Facts about whole numbers, which say nothing of carousels.

part of carousel

// Like std's division_is_unique, for numbers of either sign.
proof fn floor_division_is_unique(n: Int, divisor: Int, quotient: Int, remainder: Int) {
  require 0 <= remainder < divisor, n == quotient * divisor + remainder
  claim n.floor_div(divisor) == quotient and n.floor_mod(divisor) == remainder
}

// Adding less than the divisor adds as much to the remainder, unless that wraps around.
proof fn remainder_moves(n: Int, added: Int, divisor: Int) {
  require divisor > 0, -divisor <= added <= divisor

  spec sum = n.floor_mod(divisor) + added
  spec wraps = if sum < 0 { -1 } else if sum < divisor { 0 } else { 1 }
  claim (n + added).floor_mod(divisor) == sum - wraps * divisor
}

proof fn scaling_brings_closer(low: Int, high: Int, part: Int, whole: Int) {
  require 0 <= low <= high, 0 <= part <= whole, whole > 0
  claim 0 <= high * part / whole - low * part / whole <= high - low
}
