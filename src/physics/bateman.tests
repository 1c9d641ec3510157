import ./chains { max_members }

fn is_close(actual: F64, expected: F64) -> Bool { (actual - expected).abs() <= 1e-12 * expected }

// The equations as a textbook gives them, which is accurate if the x's are far apart.
fn textbook(exponents: [F64]) -> F64 {
  var sum = 0.0
  for i, x in exponents {
    var term = (-x).exp()
    for j, other in exponents {
      if j != i { term /= other - x }
    }

    sum += term
  }

  for x in exponents[1..] { sum *= x }
  sum
}

test "well-separated members agree with the textbook, in any order" (powers: Set<u8>) {
  exponents = powers.keys().first_items(max_members).map(power => F64(Int(power) + 1).powi(2))
  if exponents.all(x => x > 500.0) { return }  // The answer is too small for a float.
  expect is_close(last_activity(exponents), textbook(exponents))
}

test "equal half-lives give the Poisson distribution" {
  x = each(1e-9, 0.5, 7.0, 300.0)
  var expected = (-x).exp()
  for size in 1..=max_members {
    expect is_close(last_activity(List.filled(size, x)), expected)
    expected *= x / F64(size)
  }
}

fn ladder(gap: F64) -> List<F64> { List.filled_by(max_members, i => 1.0 + gap * F64(i)) }

// The expected values come from the textbook's formula, in 900-digit arithmetic.
test "chains that the textbook's formula can't handle in floats" {
  expect is_close(last_activity([1.0, 1.000000001]), 0.36787944135538203)
  expect is_close(last_activity([1e-9, 2e-9, 3e-9, 4e-9]), 3.999999990000001e-27)
  expect is_close(last_activity([1e-6, 1e12, 0.5, 3e8, 0.5]), 0.09020397727216632)
  expect is_close(last_activity([600.0, 1e-3, 600.5]), 1.6650063807616897e-06)
  expect is_close(last_activity(ladder(0.001)), 3.618013697250525e-18)
  expect is_close(last_activity(ladder(3.99)), 0.6003294096105303)
  expect is_close(last_activity(ladder(4.01)), 0.602179170943676)
  expect is_close(
    last_activity(List.filled_by(max_members, i => (1.5).powi(i))),
    0.0773765663008762,
  )
}

test "no daughter is negative, or hotter than its parent began" (parent: i8, daughters: List<i8>) {
  powers = [parent].list() + daughters.first_items(max_members - 1)
  activity = last_activity(powers.map(power => (3.0).powi(power)))
  expect 0.0 <= activity <= 1.0 + 1e-12
}

test "an activity that's too small for a float isn't negative" {
  powers = [-109, -9, -110, -3, -92, 0, -28, -17, -110, 4, -47, -58, 3, -109, -42, -10]
  expect last_activity(powers.map(power => (3.0).powi(power))) == 0.0
}
