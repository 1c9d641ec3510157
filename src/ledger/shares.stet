// A source's share of the material that was received.
//
// Decay is linear, so a source holds that share of every nuclide on every date. It's an exact
// fraction, so that no number of splits can round anything away.
pub module

part proofs/carving

import big { Integer }

pub type Weight = Int where it > 0

pub type Share { pub readonly numerator: Integer, pub readonly denominator: Integer }
  claim 0 < @numerator.value() <= @denominator.value()

pub Share is Equal

pub fn Share.whole() -> Share {
  claim result.numerator.value() == result.denominator.value()

  Share { numerator: Integer.from_int(1), denominator: Integer.from_int(1) }
}

// Whether `parts` divide `whole` in proportion to `weights`, with nothing gained or lost.
pub spec fn divides(whole: Share, weights: [Weight], parts: [Share]) -> Bool {
  // Every part is counted in the same small unit, of which the whole has this many.
  units = whole.numerator.value() * weights.sum()
  parts.size == weights.size
    and every i, part in parts {
      part.denominator.value() == whole.denominator.value() * weights.sum()
        and part.numerator.value() == whole.numerator.value() * weights[i]
    }
    and parts.sum(part => part.numerator.value()) == units
}

pub fn Share.divide(self, weights: [Weight]) -> List<Share> {
  claim divides(self, weights, result)

  var total = Integer.from_int(0)
  for i, weight in weights {
    invariant total.value() == weights[..i].sum()

    total = total.add_int(weight)
  }

  denominator = @denominator.mul(total)
  var parts = List<Share>()
  for i, weight in weights {
    invariant parts.size == i

    invariant parts.sum(part => part.numerator.value()) == @numerator.value() * weights[..i].sum()

    prove weight <= total.value()
    parts.push(Share { numerator: @numerator.mul_int(weight), denominator })
  }

  parts
}

// Whether `parts` add up to exactly `whole`.
pub spec fn add_up_to(whole: Share, parts: [Share]) -> Bool {
  first = parts.first() else return false
  every part in parts { part.denominator.value() == first.denominator.value() }
    and parts.sum(part => part.numerator.value()) * whole.denominator.value()
      == whole.numerator.value() * first.denominator.value()
}

// Whether this share of `total` is `amount`, to the nearest whole number.
pub spec fn Share.comes_to(self, total: Int, amount: Int) -> Bool {
  error = amount * @denominator.value() - total * @numerator.value()
  0 - @denominator.value() < 2 * error <= @denominator.value()
}

// Whether this share of `total` is more than `amount`, to the nearest whole number.
pub spec fn Share.exceeds(self, total: Int, amount: Int) -> Bool {
  2 * total * @numerator.value() >= (2 * amount + 1) * @denominator.value()
}

pub spec fn sum_of(amounts: [Integer?]) -> Int {
  amounts.sum(amount => if amount is some(stated) { stated.value() } else { 0 })
}

// How much of `total` this share is, to the nearest whole number.
pub fn Share.of(self, total: Integer) -> Integer {
  require total.sign() >= 0

  claim @comes_to(total.value(), result.value())

  @numerator.mul(total).div_rounded(@denominator, :half_up) else panic("no denominator is 0")
}

// Returns a share for each amount, which is that much of `total`. The one that's none gets the rest
// of this share. Returns none if the amounts would leave it nothing.
pub fn Share.carve(self, total: Integer, amounts: [Integer?]) -> List<Share>? {
  require total.sign() >= 0
  require amounts.count(amount => amount is none) == 1
  require amounts.all(amount => amount is not some(stated) or stated.sign() > 0)

  claim (result is not none) == @exceeds(total.value(), sum_of(amounts))
  claim if result is some(parts) { parts.size == amounts.size and add_up_to(self, parts) }
  claim if result is some(parts) {
    every i, amount in amounts {
      if amount is some(stated) { parts[i].comes_to(total.value(), stated.value()) }
    }
  }

  var taken = Integer.from_int(0)
  for i, amount in amounts {
    invariant taken.value() == sum_of(amounts[..i]) and taken.value() >= 0
    invariant every j in 0..i {
      if amounts[j] is some(stated) { stated.value() <= taken.value() }
    }

    if amount is some(stated) { taken = taken.add(stated) }
  }

  if taken.compare(@of(total)) >= 0 { return none }

  // Exact quotients would lengthen the fractions at every split, and a stock source may have
  // thousands. So the amounts' shares are rounded down, too finely to show, and the rest has that.
  fine = @with_denominator_from(total.mul(total).shl(64))
  one = (fine.denominator.div_rem_floor(total) else panic("something was taken from it")).quotient
  rest = fine.numerator.sub(one.mul(taken))
  proof same_fraction_exceeds(self, fine, total.value(), taken.value())
  proof something_is_left(fine, total.value(), one.value(), taken.value())
  var parts = List<Share>()
  for i, amount in amounts {
    invariant parts.size == i
    invariant every part in parts { part.denominator.value() == fine.denominator.value() }
    invariant parts.sum(part => part.numerator.value())
      == one.value() * sum_of(amounts[..i])
        + rest.value() * amounts[..i].count(each => each is none)
    invariant every j in 0..i {
      if amounts[j] is some(stated) { parts[j].comes_to(total.value(), stated.value()) }
    }

    numerator = if amount is some(stated) { one.mul(stated) } else { copy rest }
    if amount is some(stated) {
      proof rounding_is_too_fine_to_show(
        fine.denominator.value(),
        total.value(),
        one.value(),
        stated.value(),
      )
    }

    parts.push(Share { numerator, denominator: fine.denominator })
  }

  parts
}

// The same fraction, with a denominator of at least `least`.
fn Share.with_denominator_from(self, least: Integer) -> Share {
  claim result.denominator.value() >= least.value()
  claim result.numerator.value() * @denominator.value()
    == @numerator.value() * result.denominator.value()

  if @denominator.compare(least) >= 0 { return self }
  Share { numerator: @numerator.mul(least), denominator: @denominator.mul(least) }
}

pub fn Share.to_float(self) -> F64 {
  @numerator.divide_to_float(@denominator) else panic("a share is between 0 and 1")
}

test "a share is divided in proportion to the weights" {
  quarters = Share.whole().divide([1, 3])
  expect quarters.map(part => part.to_float()) == [0.25, 0.75]
  expect quarters[1].divide([2, 2, 8]).map(part => part.to_float()) == [0.125, 0.125, 0.5]
}

test "neither huge weights nor many splits overflow" {
  var share = Share.whole()
  for _ in 0..200 { share = share.divide([Int.max_value(), Int.max_value()])[0] }
  expect share.to_float() == (0.5).powi(200)
}

fn carved(share: Share, total: Int, amounts: [Int?]) -> List<Share>? {
  share.carve(Integer.from_int(total), amounts.map(amount => amount.map(n => Integer.from_int(n))))
}

test "amounts are carved out of a share, and the rest has what they leave" {
  half = Share.whole().divide([1, 1])[0]
  parts = carved(half, 80, [10, none, 25]) else panic("half of 80 is more than 35")
  expect parts.map(part => part.to_float()) == [0.125, 0.0625, 0.3125]
  expect carved(half, 80, [none, 39]) is not none
  expect carved(half, 80, [15, each(25, 26), none]) is none
  expect carved(half, 0, [1, none]) is none
}

test "carving a share again and again doesn't lengthen its fraction" {
  var rest = Share.whole()
  for day in 0..200 {
    total = 1_000_003 - day
    parts = carved(rest, total, [7, none]) else panic("there's plenty")
    expect parts[0].of(Integer.from_int(total)) == Integer.from_int(7)
    rest = parts[1]
  }

  expect rest.denominator.magnitude.bit_length() <= 2 * 20 + 64
}
