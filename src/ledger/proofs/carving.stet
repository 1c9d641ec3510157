// The arithmetic of `carve`. There `one` is the numerator that stands for 1 of the `total`.
part of shares

proof fn rounding_decides(share: Share, total: Int, has: Int, taken: Int) {
  require share.comes_to(total, has)

  claim (taken < has) == share.exceeds(total, taken)
}

proof fn same_fraction_exceeds(share: Share, same: Share, total: Int, taken: Int) {
  require share.exceeds(total, taken)
  require same.numerator.value() * share.denominator.value()
    == share.numerator.value() * same.denominator.value()

  claim same.exceeds(total, taken)

  (n, d) = (share.numerator.value(), share.denominator.value())
  (same_n, same_d) = (same.numerator.value(), same.denominator.value())
  prove 2 * total * n * same_d >= (2 * taken + 1) * d * same_d
  prove 2 * total * same_n * d >= (2 * taken + 1) * same_d * d
}

proof fn something_is_left(share: Share, total: Int, one: Int, taken: Int) {
  require total > 0, taken >= 0, share.exceeds(total, taken)
  require one * total <= share.denominator.value()

  claim taken < total and one * taken < share.numerator.value()

  (n, d) = (share.numerator.value(), share.denominator.value())
  prove total * n <= total * d
  prove one * total * taken <= d * taken
  prove one * taken * total < n * total
}

proof fn rounding_is_too_fine_to_show(denominator: Int, total: Int, one: Int, amount: Int) {
  require 0 < amount < total, 2 * total * total <= denominator
  require 0 <= denominator - one * total < total

  claim 0 < one * amount <= denominator
  claim 0 <= 2 * (amount * denominator - total * (one * amount)) <= denominator

  prove one > 0
  prove amount * (denominator - one * total) <= total * total
}
