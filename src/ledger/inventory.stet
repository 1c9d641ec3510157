// What a source, or a set of them, holds on a date.
pub module

import time { Date }
import physics/chains { Name, Nuclide }
import ./entries { Entry, Id, Receipt }
import ./rounding
import ./sources { Ledger, Source }

// Sensitivities take several times as long as activities, so they're only computed on request.
pub type Detail = activities | sensitivities

// T × ∂A/∂T, for the half-life T of this nuclide and some activity A.
pub data Slope { nuclide: Nuclide, becquerels: F64 }

// Receipts can give one nuclide different half-lives, and each of those has its own slope.
pub data HalfLifeKey { name: Name, seconds: Text }

// A half-life is a decimal number of seconds in any unit, so 1h and 60min have the same key.
fn key_of(nuclide: Nuclide) -> HalfLifeKey {
  seconds = nuclide.half_life.count * nuclide.half_life.unit.in_seconds
  HalfLifeKey { name: nuclide.name, seconds: rounding.figure(seconds) }
}

// An activity, with a slope for each half-life that it depends on.
pub data Reading { becquerels: F64 = 0.0, slopes: Map<HalfLifeKey, Slope> = Map() }

fn Reading.add_slope(edit self, key: HalfLifeKey, slope: Slope) {
  @slopes.get_or_insert(key, Slope { ..slope, becquerels: 0.0 }).becquerels += slope.becquerels
}

fn Reading.add(edit self, other: Reading) {
  claim identical(@becquerels, old @becquerels + other.becquerels)

  @becquerels += other.becquerels
  for key, slope in other.slopes { @add_slope(key, slope) }
}

pub data Holding { by_nuclide: Map<Name, Reading> = Map(), total: Reading = Reading {} }

fn Holding.add_reading(edit self, name: Name, reading: Reading) {
  @by_nuclide.get_or_insert(name, Reading {}).add(reading)
  @total.add(reading)
}

pub fn Holding.add(edit self, other: Holding) {
  for name, reading in other.by_nuclide { @add_reading(name, reading) }
}

spec fn is_empty(holding: Holding) -> Bool {
  holding.total.becquerels == 0.0
    and every _, reading in holding.by_nuclide { reading.becquerels == 0.0 }
}

spec fn has_no_repeats(members: [Nuclide]) -> Bool {
  every i in 0..members.size {
    every j in 0..i { members[j].name != members[i].name }
  }
}

// Adds up a share of each activity, in order.
spec fn total_of(share: F64, activities: [F64]) -> F64 {
  last = activities.last() else return 0.0
  total_of(share, activities[..activities.size - 1]) + share * last
}

// The holding has this share of each member's activity, under that member's name, and nothing else.
// Each sum starts from 0.0, which changes no number but -0.0.
spec fn has_share(holding: Holding, share: F64, members: [Nuclide], activities: [F64]) -> Bool {
  holding.by_nuclide.size == activities.size and every i, activity in activities {
    members.get(i) is some(member)
      and holding.by_nuclide.get(member.name) is some(reading)
      and identical(reading.becquerels, 0.0 + share * activity)
  }
}

pub fn measure(source: Source, date: Date, detail: Detail) -> Holding {
  claim if source.fate is :disposed(on) and date > on { is_empty(result) }
  claim if not source.is_held_on(date) { is_empty(result) }

  // A source that's held has its share of the activities of the material that was received.
  claim if source.is_held_on(date) {
    certificate = source.receipt.certificate
    (share, members) = (source.share.to_float(), certificate.chain.members())
    activities = certificate.activities(source.receipt.pure_on(), date)
    identical(result.total.becquerels, total_of(share, activities))
      and if has_no_repeats(members) { has_share(result, share, members, activities) }
  }

  // With one member, that's its share of the plain exponential decay of the certified activity.
  claim if source.is_held_on(date) and source.receipt.certificate.chain.daughters.is_empty() {
    certificate = source.receipt.certificate
    expected = 0.0 + source.share.to_float() * certificate.plain_decay(date)
    identical(result.total.becquerels, expected)
      and identical(result.by_nuclide[certificate.chain.parent.name].becquerels, expected)
  }

  if not source.is_held_on(date) {
    return empty_holding(source.receipt.certificate.chain.members())
  }

  measure_share(source.receipt, source.share.to_float(), date, detail)
}

// This isn't given the source, so that a later split or disposal can't affect what it returns.
fn measure_share(receipt: Receipt, share: F64, date: Date, detail: Detail) -> Holding {
  (certificate, pure_on) = (receipt.certificate, receipt.pure_on())
  members = certificate.chain.members()
  slopes = match detail {
    :activities => List<List<F64>>()
    :sensitivities => certificate.slopes(pure_on, date)
  }

  keys = members[..slopes.size].map(member => key_of(member))
  var holding = Holding {}
  activities = certificate.activities(pure_on, date)
  for member, activity in activities {
    invariant identical(holding.total.becquerels, total_of(share, activities[..member]))
    invariant if has_no_repeats(members) {
      has_share(holding, share, members, activities[..member])
        and every later in member..members.size { not holding.by_nuclide.has(members[later].name) }
    }

    var reading = Reading { becquerels: share * activity }

    // A member doesn't depend on those that come after it.
    for ancestor, by_member in slopes.first_items(member + 1) {
      slope = Slope { nuclide: members[ancestor], becquerels: share * by_member[member] }
      reading.add_slope(keys[ancestor], slope)
    }

    holding.add_reading(members[member].name, reading)
  }

  holding
}

// Before an entry's date, every source has the activities and slopes that it had without the entry,
// and those that the entry adds have none.
pub proof fn entry_changes_no_earlier_activity(
  before: Ledger,
  entry: Entry,
  id: Id,
  date: Date,
  detail: Detail,
) {
  require date < entry.date()

  claim if before.after(entry) returns some(after)
      and after.sources.get(id) is some(now)
      and measure(now, date, detail) returns holding {
    match before.sources.get(id) {
      some(was) => if measure(was, date, detail) returns earlier { identical(holding, earlier) }
      none => is_empty(holding)
    }
  }

  if before.after(entry) is some(after) { prove sources.holds_the_same(before, after, date) }
}

fn empty_holding(members: [Nuclide]) -> Holding {
  var holding = Holding {}
  for member in members { holding.by_nuclide[member.name] = Reading {} }
  holding
}
