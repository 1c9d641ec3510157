import physics/chains { HalfLife, Quantity, TimeUnit }
import ./entries { Portion }
import ./samples { day, disposal, ledger_of, receipt, split, split_into }
import ./shares { Weight }
import ./sources { Ledger }

fn whole_inventory(ledger: Ledger, number: Int) -> Holding {
  var all = Holding {}
  for _, source in ledger.sources { all.add(measure(source, day(number), :sensitivities)) }
  all
}

fn expect_same(actual: Reading, expected: Reading) {
  tolerance = 1e-12 * expected.becquerels
  expect (actual.becquerels - expected.becquerels).abs() <= tolerance
  expect actual.slopes.size == expected.slopes.size
  for key, slope in expected.slopes {
    expect (actual.slopes[key].becquerels - slope.becquerels).abs() <= tolerance
  }
}

fn expect_same_inventory(ledger: Ledger, unsplit: Ledger, on: Int) {
  (actual, expected) = (whole_inventory(ledger, on), whole_inventory(unsplit, on))
  expect_same(actual.total, expected.total)
  for name, reading in expected.by_nuclide { expect_same(actual.by_nuclide[name], reading) }
}

// Chooses one of the sources that can still be split, and a day on which it's held.
data Pick { source: u8, days_later: u8 }

fn Pick.source_and_day(self, ledger: Ledger) -> (Id, Int) {
  held = ledger.sources.keys().filter(id => ledger.sources[id].fate is :held)
  id = held[Int(@source) % held.size]
  (id, time.days_between(day(0), ledger.sources[id].since) + @days_later)
}

data SplitByWeight { pick: Pick, weights: [Weight; 3] }

test "splits change no nuclide's total, or its slopes, on any date" (
  steps: List<SplitByWeight>,
  on: u16,
) {
  unsplit = ledger_of([receipt("A", 3, "Pb-210")])
  var ledger = copy unsplit
  for number, step in steps {
    (id, date) = step.pick.source_and_day(ledger)
    ledger.apply(split(id, date, List.filled_by(3, i => ("{number}.{i}", step.weights[i]))))
  }

  expect_same_inventory(ledger, unsplit, on)
}

test "a part takes its share of the daughters that have already grown in" {
  ledger = ledger_of([receipt("A", 0), split("A", 100, [("B", 1), ("C", 3)])])
  whole = measure(ledger_of([receipt("A", 0)]).sources["A"], day(100), :activities)
  part = measure(ledger.sources["B"], day(100), :activities)
  expect whole.by_nuclide["Y-90"].becquerels > 990.0
  expect part.by_nuclide["Y-90"].becquerels == whole.by_nuclide["Y-90"].becquerels / 4.0
}

fn parent_of(source: Source, number: Int) -> F64 {
  name = source.receipt.certificate.chain.parent.name
  measure(source, day(number), :activities).by_nuclide[name].becquerels
}

// It splits one of the held sources by weights, or else draws that many 65,537ths of its activity.
data Draw { pick: Pick, weights: [Weight; 2]?, amount: u16, is_rest_first: Bool }

test "a part has its stated activity on its day, and no total or slope changes on any date" (
  draws: List<Draw>,
  on: u16,
) {
  unsplit = ledger_of([receipt("A", 3, "Pb-210")])
  var ledger = copy unsplit
  for number, draw in draws {
    (id, date) = draw.pick.source_and_day(ledger)
    (part, rest): (Id, Id) = ("{number}.part", "{number}.rest")
    if draw.weights is some(weights) {
      ledger.apply(split(id, date, [(part, weights[0]), (rest, weights[1])]))
      continue
    }

    // The command line refuses less than 1e-40 Bq.
    had = parent_of(ledger.sources[id], date)
    stated = Quantity.of(had * (F64(draw.amount) + 1.0) / 65_537.0) else continue
    var parts: List<(Id, Portion)> = [(part, :activity(stated)), (rest, :rest)]
    if draw.is_rest_first { parts.reverse() }
    ledger.apply(split_into(id, date, parts))
    expect (parent_of(ledger.sources[part], date) - stated).abs() <= 2e-14 * stated
    expect (parent_of(ledger.sources[rest], date) - (had - stated)).abs() <= 2e-14 * had
  }

  expect_same_inventory(ledger, unsplit, on)
}

test "a disposal changes nothing up to its date, and leaves zero after it" {
  kept = ledger_of([receipt("A", 0)])
  disposed = ledger_of([receipt("A", 0), disposal("A", 10)])
  for number in -1..=10 {
    expect whole_inventory(disposed, number) == whole_inventory(kept, number)
  }

  expect whole_inventory(disposed, each(11, 2_000_000))
    == Holding { by_nuclide: Map.of_pairs([("Sr-90", Reading {}), ("Y-90", Reading {})]) }
}

test "a nuclide that's in two chains has one total, and one slope for its half-life" {
  ledger = ledger_of([receipt("A", 0, "Pb-210"), receipt("B", 0, "Po-210")])
  all = whole_inventory(ledger, 0)
  expect all.total.becquerels == 2000.0 and all.by_nuclide["Po-210"].becquerels == 1000.0
  expect all.total.slopes.values().map(slope => slope.nuclide.name)
    == ["Pb-210", "Bi-210", "Po-210"]
}

fn tritium(id: Id, half_life: HalfLife) -> Entry {
  var entry = receipt(id, 0, "H-3")
  if edit entry is :receipt(details) { details.certificate.chain.parent.half_life = half_life }
  entry
}

test "two half-lives for one nuclide have a slope each" {
  revised = tritium("B", HalfLife { count: 12.3, unit: :years })
  total = whole_inventory(ledger_of([receipt("A", 0, "H-3"), revised]), 100).total
  expect total.slopes.values().map(slope => slope.nuclide.half_life.count) == [12.32, 12.3]
}

test "half-lives are told apart by their length, and not by how they're written" {
  ledger = ledger_of([
    tritium("A", HalfLife { count: 2.0, unit: :days }),
    tritium("B", HalfLife { count: 48.0, unit: :hours }),
    tritium("C", HalfLife { count: 2.0, unit: :years }),
  ])
  slopes = whole_inventory(ledger, 1).total.slopes.values()
  expect slopes.map(slope => slope.nuclide.half_life.in_days()) == [2.0, 730.5]
}

test "an hour and 60 minutes are one half-life" {
  ledger = ledger_of([
    tritium("A", HalfLife { count: 1.0, unit: :hours }),
    tritium("B", HalfLife { count: 60.0, unit: :minutes }),
  ])
  expect whole_inventory(ledger, 1).total.slopes.size == 1
}

type Digits = Int where 1 <= it <= 999_999_999
type Places = Int where 0 <= it <= 12

// Reads a decimal, as the command line does.
fn written(digits: Int, places: Places, unit: TimeUnit) -> HalfLife {
  HalfLife { count: "{digits}e-{places}".to_float() else panic("it's a number"), unit }
}

test "half-lives share a slope exactly when they're equal, whatever their units" (
  digits: Digits,
  places: Places,
) {
  // Each has a unit, a smaller one, and how many of those make a hundred of the first.
  conversions: List<(TimeUnit, TimeUnit, Int)> = [
    (:years, :days, 36_525),
    (:years, :hours, 876_600),
    (:days, :hours, 2400),
    (:days, :minutes, 144_000),
    (:hours, :minutes, 6000),
    (:hours, :seconds, 360_000),
    (:minutes, :seconds, 6000),
    (:seconds, :milliseconds, 100_000),
    (:milliseconds, :microseconds, 100_000),
  ]

  for (unit, smaller, per_hundred) in conversions {
    ledger = ledger_of([
      tritium("A", written(digits * 100, places, unit)),
      tritium("same", written(digits * per_hundred, places, smaller)),
      tritium("longer", written((digits + 1) * 100, places, unit)),
    ])
    slopes = whole_inventory(ledger, 0).total.slopes.values()
    expect slopes.map(slope => slope.nuclide.half_life.unit) == [unit, unit]
  }
}
