// A source's share of the material that was received.
//
// Decay is linear, so a source holds that share of every nuclide on every date. It's an exact
// fraction, so that no number of splits can round anything away.
pub module

import big { Integer }

pub type Weight = Int where it > 0

pub type Share { pub readonly numerator: Integer, pub readonly denominator: Integer }
  claim 0 < @numerator.value() <= @denominator.value()

pub Share is Equal

pub fn Share.whole() -> Share {
  claim result.numerator.value() == result.denominator.value()

  Share { numerator: Integer.from_int(1), denominator: Integer.from_int(1) }
}

// Whether `parts` divide `whole` in proportion to `weights`, with nothing gained or lost.
pub spec fn divides(whole: Share, weights: [Weight], parts: [Share]) -> Bool {
  // Every part is counted in the same small unit, of which the whole has this many.
  units = whole.numerator.value() * weights.sum()
  parts.size == weights.size
    and every i, part in parts {
      part.denominator.value() == whole.denominator.value() * weights.sum()
        and part.numerator.value() == whole.numerator.value() * weights[i]
    }
    and parts.sum(part => part.numerator.value()) == units
}

pub fn Share.divide(self, weights: [Weight]) -> List<Share> {
  claim divides(self, weights, result)

  var total = Integer.from_int(0)
  for i, weight in weights {
    invariant total.value() == weights[..i].sum()

    total = total.add_int(weight)
  }

  denominator = @denominator.mul(total)
  var parts = List<Share>()
  for i, weight in weights {
    invariant parts.size == i

    invariant parts.sum(part => part.numerator.value()) == @numerator.value() * weights[..i].sum()

    prove weight <= total.value()
    parts.push(Share { numerator: @numerator.mul_int(weight), denominator })
  }

  parts
}

pub fn Share.to_float(self) -> F64 {
  @numerator.divide_to_float(@denominator) else panic("a share is between 0 and 1")
}

test "a share is divided in proportion to the weights" {
  quarters = Share.whole().divide([1, 3])
  expect quarters.map(part => part.to_float()) == [0.25, 0.75]
  expect quarters[1].divide([2, 2, 8]).map(part => part.to_float()) == [0.125, 0.125, 0.5]
}

test "neither huge weights nor many splits overflow" {
  var share = Share.whole()
  for _ in 0..200 { share = share.divide([Int.max_value(), Int.max_value()])[0] }
  expect share.to_float() == (0.5).powi(200)
}
