// The activity of a certified batch of material on a date.
pub module

import time { Date }
import extra/dual
import ./bateman
import ./chains { Chain, Quantity }

const ln_2 = 0.6931471805599453

// `becquerels` is the parent's activity on the reference date.
pub data Certificate { chain: Chain, becquerels: Quantity, reference: Date }

// A₀ × exp(−ln 2 × t / T). This has its own ln 2, so that a slip in the code's isn't shared.
pub spec fn Certificate.plain_decay(self, date: Date) -> F64 {
  days = F64(time.days_between(@reference, date))
  (-(0.6931471805599453 * days / @chain.parent.half_life.in_days())).exp() * @becquerels
}

// Returns each member's activity in becquerels, in the chain's order. `pure_on` is the date on
// which there were no daughters yet.
pub fn Certificate.activities(self, pure_on: Date, date: Date) -> List<F64> {
  require pure_on <= date

  claim result.size == 1 + @chain.daughters.size

  // The parent, and so a chain with one member, follows plain exponential decay to the last bit.
  claim identical(result[0], @plain_decay(date))

  activities_with(self, @chain.members().map(member => member.half_life.in_days()), pure_on, date)
}

// Returns a list for each member's half-life T, which has T × ∂A/∂T in becquerels for each member's
// activity A.
pub fn Certificate.slopes(self, pure_on: Date, date: Date) -> List<List<F64>> {
  require pure_on <= date

  // The variables are factors on the half-lives, which gives the derivatives their factor of T.
  members = @chain.members()
  dual.jacobian(factors => {
    half_lives = List.filled_by(members.size, i => factors[i] * members[i].half_life.in_days())
    activities_with(self, half_lives, pure_on, date)
  }, List.filled(members.size, 1.0))
}

pub fn Certificate.parent_on(self, date: Date) -> F64 {
  claim identical(result, @plain_decay(date))

  parent_activity(self, @chain.parent.half_life.in_days(), date)
}

// Whether the parent's activity is within the range of quantities on a date. Before the reference
// date it's more than was certified, without any bound.
pub fn Certificate.is_computable_on(self, date: Date) -> Bool {
  claim result == (@plain_decay(date) <= 1e40)

  @parent_on(date) <= chains.largest_quantity
}

fn activities_with<T: Smooth + Plain>(
  certificate: Certificate,
  half_lives: [T],
  pure_on: Date,
  date: Date,
) -> List<T> {
  var activities: List<T> = [parent_activity(certificate, half_lives[0], date)]
  days = time.days_between(pure_on, date)
  exponents = half_lives.map(half_life => exponent(half_life, days))
  var feed = parent_activity(certificate, half_lives[0], pure_on)
  for i, daughter in certificate.chain.daughters {
    feed = feed * (daughter.branching / 100.0)

    // allow(slow-guard): a chain is short.
    activities.push(
      if days == 0 { T(0.0) } else { feed * bateman.last_activity(exponents[..i + 2]) }
    )
  }

  activities
}

fn parent_activity<T: Smooth + Plain>(certificate: Certificate, half_life: T, date: Date) -> T {
  (-exponent(half_life, time.days_between(certificate.reference, date))).exp()
    * certificate.becquerels
}

fn exponent<T: Smooth + Plain>(half_life: T, days: Int) -> T { ln_2 * F64(days) / half_life }
