// Activities as whole numbers, so that a split can add and compare them exactly.
pub module

import big { Integer }
import ./rounding

// A count is of 1e-54 Bq, which is the 15th digit of the smallest activity that can be stated.
const places = 54

// The count as claims have it, which need a value for any float.
pub spec fn value(becquerels: F64) -> Int {
  if of_finite(becquerels) is some(count) { count.value() } else { 0 }
}

pub fn of(becquerels: F64) -> Integer {
  claim result.value() == value(becquerels)

  of_finite(becquerels) else panic("an activity is finite")
}

// This counts the figure that an entry's line shows.
fn of_finite(becquerels: F64) -> Integer? {
  shown = try rounding.figure(becquerels).to_float()
  (digits, exponent) = try shown.decimal_digits()
  if exponent < -places { return Integer.from_int(0) }  // It's too little to state.
  ten_to(exponent + places).mul_int(digits)
}

pub fn to_becquerels(count: Integer) -> F64 {
  count.divide_to_float(ten_to(places)) else panic("an activity is finite")
}

fn ten_to(exponent: Size) -> Integer { Integer.from_int(10).pow(exponent) }

test "activities are counted as the decimals that they were written as" {
  expect of(4.1 * 1e6) == of(4_100_000.0)
  expect of(0.3).add(of(0.7)) == of(1.0)
  expect of(999_999_999_999_999.0).add(of(1.0)) == of(1e15)
}

test "every digit is counted, at both ends of the range" {
  expect of(1.00000000000001e-40) == Integer.from_int(100_000_000_000_001)
  expect of(1e40).decimal() == "1" + "0".repeat(94)
  expect of(each(0.0, 5e-324, 1.23456789012345e-41)).is_zero()

  becquerels = each(0.0, 1e-40, 0.1, 123_456.789012345, 1e40)
  expect to_becquerels(of(becquerels)) == becquerels
}
