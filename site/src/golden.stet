// Every distance that the rules compare has the form whole + phis × φ, where φ is the golden ratio.
// This file puts such numbers in order without rounding them.

// These are neighbors in the Fibonacci sequence, so no fraction with a smaller denominator lies
// between their ratio and φ.
const unit_weight = 832_040
const phi_weight = 1_346_269

// Two numbers are ranked exactly as long as their counts of φ differ by no more than this.
pub const exact_range = 800_000

// A whole number that stands in for whole + phis × φ in any comparison.
pub fn rank(whole: Int, phis: Int) -> Int { whole * unit_weight + phis * phi_weight }

// Twice the number is (2 × whole + phis) + phis × √5, whose sign is found by squaring each term.
pub spec fn is_positive(whole: Int, phis: Int) -> Bool {
  signed_square(2 * whole + phis) + 5 * signed_square(phis) > 0
}

spec fn signed_square(n: Int) -> Int {
  if n < 0 { -(n * n) } else { n * n }
}

// Ranks add and subtract as the numbers do, so getting each sign right gets each comparison right.
pub proof fn rank_is_exact(whole: i32, phis: i32) {
  require -exact_range <= phis <= exact_range
  claim (rank(whole, phis) > 0) == is_positive(whole, phis)
  claim (rank(whole, phis) == 0) == (whole == 0 and phis == 0)
}

// Squared distances are too large to rank, so they're worked out and compared as they are.
pub data Golden { whole: Int = 0, phis: Int = 0 }

pub fn Golden.plus(self, other: Golden) -> Golden {
  Golden { whole: @whole + other.whole, phis: @phis + other.phis }
}

pub fn Golden.times(self, factor: Int) -> Golden {
  Golden { whole: @whole * factor, phis: @phis * factor }
}

// This uses that φ × φ is φ + 1.
pub fn Golden.squared(self) -> Golden {
  Golden { whole: @whole * @whole + @phis * @phis, phis: 2 * @whole * @phis + @phis * @phis }
}

pub fn Golden.is_below(self, other: Golden) -> Bool {
  claim result == is_positive(other.whole - @whole, other.phis - @phis)

  roots = i128(other.phis - @phis)
  rational = 2 * i128(other.whole - @whole) + roots
  rational * rational.abs() + 5 * roots * roots.abs() > 0
}

pub fn Golden.abs(self) -> Golden {
  if @is_below(Golden {}) { @times(-1) } else { self }
}

// 987φ falls short of 1597, and 610φ passes 987, each by less than a thousandth.
expect rank(0, 987) < rank(1597, 0)
expect rank(0, 610) > rank(987, 0)

// Far beyond the range of ranks, these differ by less than a billionth.
expect not Golden { phis: 1_134_903_170 }.is_below(Golden { whole: 1_836_311_903 })
expect Golden { phis: 1_836_311_903 }.is_below(Golden { whole: 2_971_215_073 })
