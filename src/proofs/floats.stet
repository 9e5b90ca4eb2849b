part of floats

// The prover takes the worst case of each rounding, even of a product that's really exact. So these
// show that all of them together stay inside the half that `floor_of_ratio` adds.
proof fn product_is_close(a: Int, b: Int, product: Int) {
  require 0 <= a <= 1 << 32, 0 <= b <= 1 << 32, product == a * b
  require product <= max_dividend + (1 << 32)
  claim 0.0 <= F64(a) * F64(b) <= 2.9e14
  claim (F64(a) * F64(b) - F64(product)).abs() <= 0.13
  claim F64(a).mul_add(F64(b), -F64(product)).abs() <= 0.1

  prove (F64(a) * F64(b) - F64(product)).abs() <= 0.13
}

proof fn quotient_compares(dividend: F64, divisor: F64, whole: F64) {
  require 0.0 <= dividend <= 2.9e14, 1.0 <= divisor <= 4_294_967_296.0, 0.0 <= whole <= 1e8

  spec quotient = dividend.mul_add(1.0 / divisor, 0.5 * (1.0 / divisor))
  claim if whole.mul_add(divisor, -dividend) <= 0.3 { whole <= quotient }
  claim if whole.mul_add(divisor, -dividend) >= 0.7 { whole > quotient }
}

proof fn floor_between(float: F64, whole: Int) {
  require 0 <= whole <= max_span, F64(whole) <= float < F64(whole + 1)
  claim is_whole(float.floor(), whole)

  prove float.floor().to_int_clamped() == whole
  prove float.floor() == F64(float.floor().to_int_clamped())
}

proof fn ratio_is_exact(close: F64, float: F64, dividend: Int, divisor: Int) {
  require 1 <= divisor <= 1 << 32, 0 <= dividend <= max_dividend, dividend / divisor <= max_span
  require float == close, 0.0 <= close <= 2.9e14, (close - F64(dividend)).abs() <= 0.13
  claim is_whole(floor_of_ratio(float, 1.0 / F64(divisor)), dividend / divisor)

  quotient = dividend / divisor
  (low, high) = (quotient * divisor, (quotient + 1) * divisor)
  product_is_close(quotient, divisor, low)
  product_is_close(quotient + 1, divisor, high)
  prove F64(low) <= F64(dividend)
  prove F64(high) - F64(dividend) == F64(high - dividend)
  prove F64(high) - F64(dividend) >= 1.0
  prove 0.0 <= float <= 2.9e14 and (float - F64(dividend)).abs() <= 0.13
  quotient_compares(float, F64(divisor), F64(quotient))
  quotient_compares(float, F64(divisor), F64(quotient + 1))
  floor_between(float.mul_add(1.0 / F64(divisor), 0.5 * (1.0 / F64(divisor))), quotient)
}
