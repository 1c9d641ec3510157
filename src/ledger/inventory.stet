// What a source, or a set of them, holds on a date.
pub module

import time { Date }
import physics/chains { Name, Nuclide }
import ./sources { Source }

// Sensitivities take several times as long as activities, so they're only computed on request.
pub type Detail = activities | sensitivities

// T × ∂A/∂T, for the half-life T of this nuclide and some activity A.
pub data Slope { nuclide: Nuclide, becquerels: F64 }

// Receipts can give one nuclide different half-lives, and each of those has its own slope.
pub data HalfLifeKey { name: Name, days_as_bits: u64 }

// An activity, with a slope for each half-life that it depends on.
pub data Reading { becquerels: F64 = 0.0, slopes: Map<HalfLifeKey, Slope> = Map() }

fn Reading.add_slope(edit self, slope: Slope) {
  key = HalfLifeKey {
    name: slope.nuclide.name,
    days_as_bits: slope.nuclide.half_life.in_days().bits(),
  }

  @slopes.get_or_insert(key, Slope { ..slope, becquerels: 0.0 }).becquerels += slope.becquerels
}

fn Reading.add(edit self, other: Reading) {
  @becquerels += other.becquerels
  for _, slope in other.slopes { @add_slope(slope) }
}

pub data Holding { by_nuclide: Map<Name, Reading> = Map(), total: Reading = Reading {} }

fn Holding.add_reading(edit self, name: Name, reading: Reading) {
  @by_nuclide.get_or_insert(name, Reading {}).add(reading)
  @total.add(reading)
}

pub fn Holding.add(edit self, other: Holding) {
  for name, reading in other.by_nuclide { @add_reading(name, reading) }
}

pub fn measure(source: Source, date: Date, detail: Detail) -> Holding {
  claim if source.fate is :disposed(on) and date > on {
    result.total.becquerels == 0.0
      and every _, reading in result.by_nuclide { reading.becquerels == 0.0 }
  }

  certificate = source.receipt.certificate
  members = certificate.chain.members()
  if not source.is_held_on(date) { return empty_holding(members) }

  (share, pure_on) = (source.share.to_float(), source.receipt.pure_on())
  slopes = match detail {
    :activities => List<List<F64>>()
    :sensitivities => certificate.slopes(pure_on, date)
  }

  var holding = Holding {}
  for member, activity in certificate.activities(pure_on, date) {
    var reading = Reading { becquerels: share * activity }

    // A member doesn't depend on those that come after it.
    for ancestor, by_member in slopes.first_items(member + 1) {
      reading.add_slope(Slope { nuclide: members[ancestor], becquerels: share * by_member[member] })
    }

    holding.add_reading(members[member].name, reading)
  }

  holding
}

fn empty_holding(members: [Nuclide]) -> Holding {
  var holding = Holding {}
  for member in members { holding.by_nuclide[member.name] = Reading {} }
  holding
}
