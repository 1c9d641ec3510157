// The arithmetic of `carve`. There `one` is the numerator that stands for 1 of the `total`.
part of shares

proof fn same_fraction_exceeds(share: Share, same: Share, total: Int, taken: Int) {
  require share.exceeds(total, taken)
  require same.numerator.value() * share.denominator.value()
    == share.numerator.value() * same.denominator.value()

  claim same.exceeds(total, taken)
}

proof fn something_is_left(share: Share, total: Int, one: Int, taken: Int) {
  require total > 0, taken >= 0, share.exceeds(total, taken)
  require one * total <= share.denominator.value()

  claim taken < total and one * taken < share.numerator.value()

  // This is the bound on `one * total`, multiplied by what was taken.
  prove one * total * taken <= share.denominator.value() * taken
}

proof fn rounding_is_too_fine_to_show(denominator: Int, total: Int, one: Int, amount: Int) {
  require 0 < amount < total, 2 * total * total <= denominator
  require 0 <= denominator - one * total < total

  claim 0 < one * amount <= denominator
  claim 0 <= 2 * (amount * denominator - total * (one * amount)) <= denominator
}
