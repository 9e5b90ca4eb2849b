// Arithmetic on whole numbers that are kept in F64s, where none of it may be rounded.
part proofs/floats

import ./sieves { max_span }

// `floor_of_ratio` is exact for a dividend up to this, and a divisor that fits a u32.
pub const max_dividend = 1 << 48

pub spec fn is_whole(float: F64, number: Int) -> Bool {
  opaque
  0 <= number <= 1 << 50 and float == F64(number)
}

// Divides one whole number by another, given the other's inverse. Adding a half to the dividend
// puts the quotient at least 1 / (2 * divisor) from a whole number, and the roundings move it by
// less than that.
pub inline fn floor_of_ratio(dividend: F64, inverse: F64) -> F64 {
  dividend.mul_add(inverse, 0.5 * inverse).floor()
}

// A share of a width is rounded down exactly. With no width, `part` may be anything.
pub proof fn share_is_exact(part: Int, total: Int, float: F64, width: Int) {
  require 0 <= part <= u32.max_value(), 1 <= total <= u32.max_value(), part <= total or width == 0
  require is_whole(float, width), width <= max_span, total * width <= max_dividend
  claim is_whole(floor_of_ratio(F64(part) * float, 1.0 / F64(total)), part * width / total)

  product_is_close(part, width, part * width)
  ratio_is_exact(F64(part) * F64(width), F64(part) * float, part * width, total)
}

pub proof fn sum_is_exact(x: F64, y: F64, a: Int, b: Int) {
  require is_whole(x, a), is_whole(y, b), a + b <= 1 << 50
  claim is_whole(x + y, a + b)

  prove F64(a) + F64(b) == F64(a + b)
}

pub proof fn gap_is_exact(x: F64, y: F64, a: Int, b: Int) {
  require is_whole(x, a), is_whole(y, b)
  claim is_whole((x - y).abs(), (a - b).abs())

  prove F64(a) - F64(b) == F64(a - b)
  prove x - y == F64(a) - F64(b)

  if a < b {
    gap = b - a
    prove F64(-gap) == -F64(gap)
  }
}

pub proof fn converts_exactly(float: F64, number: Int) {
  require is_whole(float, number)
  claim float.to_int() == number
}
