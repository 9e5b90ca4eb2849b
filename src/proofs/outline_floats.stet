// How far each step of an outline's F32 arithmetic can be off.
//
// A sum is compared with a whole number of `fine` parts of a millionth of a phi, which `scale`
// converts it to.
part of outlines

const fine = 1 << 30

spec fn scale_for(unit: Int, total: Int) -> F64 {
  require 1 <= unit <= 2000, 1 <= total <= Int.max_value()

  F64(unit * fine) / F64(total)
}

// Whether a sum is off by at most `steps` times a ten-millionth of `exact` and `slack`.
spec fn is_near(sum: F32, scale: F64, exact: Int, steps: Int, slack: F64) -> Bool {
  opaque
  0 <= exact <= 1 << 58
    and 4 <= steps <= 260_000
    and 0.0 <= sum <= 1e30
    and (F64(sum) * scale - F64(exact)).abs() <= F64(steps) * 1e-7 * F64(exact) + F64(steps) * slack
}

spec fn is_factor(factor: F32, exact: Int, unit: Int) -> Bool {
  opaque
  0 <= exact <= max_span
    and 1 <= unit <= 2000
    and 0.0 <= factor <= 1e8
    and (F64(factor) * F64(unit) - F64(exact)).abs() <= 7e-8 * F64(exact) + 1e-40
}

proof fn factor_is_near(exact: Int, unit: Int) {
  require 0 <= exact <= max_span, 1 <= unit <= 2000
  claim is_factor(F32(F64(exact) / F64(unit)), exact, unit)
  claim is_factor(F32(1), unit, unit) and is_factor(F32(0), 0, unit)
}

spec fn is_term(value: F32, factor: F32, scale: F64, exact: Int) -> Bool {
  0 <= exact <= 1 << 58
    and 0.0 <= value <= 2e19
    and 0.0 <= factor <= 1e8
    and (F64(value) * F64(factor) * scale - F64(exact)).abs() <= 2e-7 * F64(exact) + 1.1
}

proof fn share_is_near(weight: Int, width: Int, total: Int) {
  require 0 <= weight <= total, 1 <= total <= Int.max_value(), 0 <= width <= 1 << 57

  spec share = weight * width / total
  claim 0 <= share <= width
  claim (F64(weight) * F64(width) / F64(total) - F64(share)).abs() <= 1e-12 * F64(share) + 1.001
}

proof fn term_is_near(weight: Int, total: Int, factor: F32, width: Int, unit: Int) {
  require 0 <= weight <= total,
    1 <= total <= Int.max_value(),
    1 <= unit <= 2000,
    is_factor(factor, width, unit)
  claim is_term(F32(weight), factor, scale_for(unit, total), weight * (width * fine) / total)

  prove 0 <= width <= max_span and 0.0 <= factor <= 1e8

  share_is_near(weight, width * fine, total)
  share = F64(weight) / F64(total)
  ideal = F64(weight) * F64(width * fine) / F64(total)
  prove 0.0 <= share <= 1.001
  prove (F64(F32(weight)) / F64(total) - share).abs() <= 6.1e-8 * share + 1e-40
  prove (F64(factor) * F64(unit * fine) - F64(width * fine)).abs()
    <= 7.1e-8 * F64(width * fine) + 1e-30
  products_are_near(
    F64(F32(weight)) / F64(total),
    share,
    F64(factor) * F64(unit * fine),
    F64(width * fine),
  )
  product = F64(F32(weight)) / F64(total) * (F64(factor) * F64(unit * fine))
  prove (share * F64(width * fine) - ideal).abs() <= 1e-14 * ideal + 1e-40
  prove (F64(F32(weight)) * F64(factor) * scale_for(unit, total) - product).abs()
    <= 1e-14 * product + 1e-40
}

proof fn products_are_near(a: F64, x: F64, b: F64, y: F64) {
  require 0.0 <= x <= 1.001, 0.0 <= y <= 1e18, 0.0 <= a <= 1e20, 0.0 <= b <= 1e21
  require (a - x).abs() <= 6.1e-8 * x + 1e-40, (b - y).abs() <= 7.1e-8 * y + 1e-30
  claim (a * b - x * y).abs() <= 1.4e-7 * (x * y) + 1e-10
}

proof fn error_grows(a: F64, x: F64, b: F64, y: F64, sum: F64, part: F64, slack: F64) {
  require 0.0 <= x <= 3e17, 0.0 <= y <= 3e17, 0.0 <= a <= 1e43, 0.0 <= b <= 1e43, 0.0 <= sum <= 1e44
  require 0.0 <= part <= 0.027, 0.0 <= slack <= 1e7
  require (a - x).abs() + (b - y).abs() <= part * (x + y) + slack
  require (sum - (a + b)).abs() <= 6.1e-8 * (a + b) + 1e-20
  claim (sum - (x + y)).abs() <= (part + 7e-8) * (x + y) + slack * 1.0000001 + 1e-10
}

proof fn term_is_added(
  sum: F32,
  value: F32,
  factor: F32,
  scale: F64,
  earlier: Int,
  term: Int,
  steps: Int,
) {
  require 1e-10 <= scale <= 3e12, earlier + term <= 1 << 58, steps < 260_000
  require is_near(sum, scale, earlier, steps, 2.0), is_term(value, factor, scale, term)
  claim is_near(value.mul_add(factor, sum), scale, earlier + term, steps + 1, 2.0)

  prove 0 <= earlier and 4 <= steps and 0.0 <= sum <= 1e30

  (a, b, next) =
    (F64(sum) * scale, F64(value) * F64(factor) * scale, F64(value.mul_add(factor, sum)) * scale)
  (x, y, part) = (F64(earlier), F64(term), F64(steps) * 1e-7)
  prove (a - x).abs() <= part * x + F64(steps) * 2.0
  prove 3.9e-7 * y <= part * y
  prove (next - (a + b)).abs() <= 6.1e-8 * (a + b) + 1e-20
  error_grows(a, x, b, y, next, part + 1e-9, F64(steps) * 2.0 + 1.2)
  prove (F64(earlier + term) - (x + y)).abs() <= 1e-14 * (x + y) + 1e-20
  prove next <= 1e19
  prove 0.0 <= value.mul_add(factor, sum) <= 1e30
  bound_is_met(
    next,
    x + y,
    F64(earlier + term),
    part + 1e-9 + 7e-8,
    F64(steps + 1) * 1e-7,
    (F64(steps) * 2.0 + 1.2) * 1.0000001 + 1e-10,
    F64(steps + 1) * 2.0,
  )
}

proof fn bound_is_met(
  sum: F64,
  near: F64,
  exact: F64,
  part: F64,
  larger_part: F64,
  slack: F64,
  larger_slack: F64,
) {
  require 0.0 <= sum <= 1e44, 0.0 <= near <= 1e18, 0.0 <= exact <= 1e18
  require 0.0 <= part,
    part + 1e-8 <= larger_part <= 0.03,
    0.0 <= slack,
    slack + 0.1 <= larger_slack <= 1e8
  require (exact - near).abs() <= 1e-14 * near + 1e-20
  require (sum - near).abs() <= part * near + slack + 1e-3
  claim (sum - exact).abs() <= larger_part * exact + larger_slack
}

proof fn sums_are_added(
  first: F32,
  second: F32,
  scale: F64,
  earlier: Int,
  later: Int,
  steps: Int,
  slack: F64,
  more_slack: F64,
) {
  require 1e-10 <= scale <= 3e12, earlier + later <= 1 << 58, steps < 260_000
  require (identical(slack, 2.0) and identical(more_slack, 4.0))
    or (identical(slack, 4.0) and identical(more_slack, 8.0))
  require is_near(first, scale, earlier, steps, slack), is_near(second, scale, later, steps, slack)
  claim is_near(first + second, scale, earlier + later, steps + 1, more_slack)

  prove 0 <= earlier
    and 0 <= later
    and 4 <= steps
    and 0.0 <= first <= 1e30
    and 0.0 <= second <= 1e30

  (a, b, next) = (F64(first) * scale, F64(second) * scale, F64(first + second) * scale)
  (x, y, part, room) = (F64(earlier), F64(later), F64(steps) * 1e-7, F64(steps) * slack)
  prove (a - x).abs() <= part * x + room and (b - y).abs() <= part * y + room
  prove 0.0 <= room <= 1.1e6 and 2.0 * room + 3.0 <= F64(steps + 1) * more_slack <= 1e7
  prove (next - (a + b)).abs() <= 6.1e-8 * (a + b) + 1e-20
  error_grows(a, x, b, y, next, part + 1e-9, 2.0 * room + 0.1)
  prove (F64(earlier + later) - (x + y)).abs() <= 1e-14 * (x + y) + 1e-20
  prove next <= 1e19
  prove 0.0 <= first + second <= 1e30
  bound_is_met(
    next,
    x + y,
    F64(earlier + later),
    part + 1e-9 + 7e-8,
    F64(steps + 1) * 1e-7,
    (2.0 * room + 0.1) * 1.0000001 + 1e-10,
    F64(steps + 1) * more_slack,
  )
}

proof fn division_is_near(top: F64, exact: F64, bottom: F64, drift: F64) {
  require 0.0 <= top <= 1e9, 0.0 <= exact <= 3e8, 0.9 <= bottom <= 1.1, 17.0 <= drift <= 1_000_020.0
  require (top - exact).abs() <= drift * 4.3e-8 * exact + drift * 4e-9
  require (bottom - 1.0).abs() <= drift * 4.9e-8
  claim (top / bottom - exact).abs() <= drift * 1e-7 * exact + drift * 5e-9
}

// The area in millionths of a phi, from its sum and the total's.
proof fn area_is_near(
  sum: F32,
  total: F32,
  scale: F64,
  exact: Int,
  whole: Int,
  unit: Int,
  steps: Int,
  drift: Int,
) {
  require 1 <= unit <= 2000,
    1e-10 <= scale <= 3e12,
    17 <= drift <= 1_000_020,
    100 * steps <= 42 * drift
  require is_near(sum, scale, exact, steps, 8.0), is_near(total, scale, whole, steps, 8.0)
  require unit * fine - drift <= whole <= unit * fine

  spec area = F64(exact) / F64(fine)
  claim 0.0 <= sum * (1.0 / total) <= 1e9
  claim (F64(sum * (1.0 / total)) * F64(unit) - area).abs()
    <= F64(drift) * 1.15e-7 * area + F64(drift) * 6e-9

  prove 0 <= exact <= 1 << 58 and 4 <= steps and 0.0 <= sum <= 1e30 and 0.0 <= total <= 1e30
  (top, bottom) = (F64(sum) * scale / F64(fine), F64(total) * scale / F64(unit * fine))
  prove F64(steps) <= 0.4201 * F64(drift)
  prove 0.0 <= area <= 3e8
  prove (top - area).abs() <= F64(steps) * 1.01e-7 * area + F64(steps) * 8e-9
  prove (top - area).abs() <= F64(drift) * 4.3e-8 * area + F64(drift) * 4e-9
  total_is_near(F64(total) * scale, whole, unit * fine, steps, drift)
  prove 0.9 <= bottom <= 1.1 and 0.0 <= top <= 1e9
  division_is_near(top, area, bottom, F64(drift))
  prove F64(total) * scale >= 9e8
  prove total >= 1e-4
  prove F64(total) * scale <= 3e12
  prove total <= 1e23
  ratio = F64(sum) / F64(total)
  prove (F64(sum * (1.0 / total)) - ratio).abs() <= 1.3e-7 * ratio + 1e-14
  prove (ratio * F64(unit) - top / bottom).abs() <= 1e-14 * (top / bottom) + 1e-20
  prove 0.0 <= top / bottom <= 1.11 * area + 0.01
  prove (F64(sum * (1.0 / total)) * F64(unit) - top / bottom).abs()
    <= 1.4e-7 * (top / bottom) + 1e-10
  prove 16.9 * area <= F64(drift) * area
  prove F64(sum * (1.0 / total)) * F64(unit) <= 4e8
}

proof fn total_is_near(total: F64, whole: Int, full: Int, steps: Int, drift: Int) {
  require fine <= full <= 1 << 42, 17 <= drift <= 1_000_020, 4 <= steps, 100 * steps <= 42 * drift
  require full - drift <= whole <= full, 0.0 <= total <= 1e43
  require (total - F64(whole)).abs() <= F64(steps) * 1e-7 * F64(whole) + F64(steps) * 8.0
  claim (total / F64(full) - 1.0).abs() <= F64(drift) * 4.9e-8
}

// Brings a bound in floats back to whole numbers.
proof fn drift_is_enough(high: Int, low: Int, width: Int, drift: Int) {
  require 0 <= high <= 1 << 30,
    0 <= low <= 1 << 30,
    0 <= width <= max_span,
    17 <= drift <= 1_000_020
  require F64(high) - F64(low) <= F64(drift) * 1.2e-7 * F64(width) + F64(drift) * 1e-8
  claim drift_scale * (high - low) <= width * drift
  claim if width > 0 { drift_scale * (high - low) < width * drift }

  if width > 0 { prove F64(high) - F64(low) <= F64(width * drift) * 1.4e-7 }
}

proof fn rounded_area_is_close(
  units: F32,
  exact: Int,
  unit: Int,
  curve: Int,
  sieves: Int,
  width: Int,
  drift: Int,
) {
  require 1 <= unit <= 2000,
    17 <= drift <= 1_000_020,
    0 <= sieves <= drift,
    0 <= curve <= width <= max_span,
    width < units_in_span * unit
  require 0 <= exact <= width * fine, curve * fine - drift <= exact <= (curve + sieves) * fine

  spec area = F64(exact) / F64(fine)

  require 0.0 <= units <= 1e9
  require (F64(units) * F64(unit) - area).abs() <= F64(drift) * 1.15e-7 * area + F64(drift) * 6e-9

  spec rounded = units.to_int_clamped(0, 0xffff)
  claim drift_scale * (rounded * unit - curve - sieves) <= width * drift
  claim drift_scale * (curve - rounded * unit - unit) < width * drift

  found = F64(units) * F64(unit)
  prove 0.0 <= area <= F64(width) * 1.000001 + 1e-20
  prove (found - area).abs() <= F64(drift) * 1.16e-7 * F64(width) + F64(drift) * 7e-9
  prove 16.9 * F64(width) <= F64(drift) * F64(width)
  prove 0 <= rounded * unit <= 0xffff * 2000
  prove F64(rounded) <= F64(units)
  prove F64(rounded * unit) <= found * 1.000000000001 + 1e-20
  prove area <= F64(curve + sieves) * 1.000000000001 + 1e-20
  drift_is_enough(rounded * unit, curve + sieves, width, drift)
  if width > 0 and rounded < 0xffff {
    prove F64(units) <= F64(rounded + 1)
    prove 0 <= (rounded + 1) * unit <= 0x10000 * 2000
    prove found <= F64((rounded + 1) * unit) * 1.000000000001 + 1e-20
    prove F64(curve) <= area * 1.000000000001 + F64(drift) * 1e-9
    drift_is_enough(curve, (rounded + 1) * unit, width, drift)
  }
}
