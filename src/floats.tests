test "a ratio is rounded down exactly, next to a whole number" (divisor: u32, quotient: u32) {
  by = 1 + Int(divisor) % 0xff_ffff
  whole = max_span - Int(quotient) % max_span
  expect floor_of_ratio(F64(whole * by), 1.0 / F64(by)) == F64(whole)
  expect floor_of_ratio(F64(whole * by - 1), 1.0 / F64(by)) == F64(whole - 1)
}
