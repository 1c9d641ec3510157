import ./catalog
import ./chains { Daughter, HalfLife, Nuclide }

fn day(number: Int) -> Date {
  Date { year: 2000, month: 1, day: 1 }.plus_days(number) else panic("it's before the year 10000")
}

fn nuclide(days: Quantity) -> Nuclide {
  Nuclide { name: "X-1", half_life: HalfLife { count: days, unit: :days } }
}

fn certified(take chain: Chain) -> Certificate {
  Certificate { chain, becquerels: 1000.0, reference: day(0) }
}

fn from_catalog(parent: Str) -> Certificate {
  certified(catalog.find(parent) else panic("it's in the catalog"))
}

fn is_close(actual: F64, expected: F64, tolerance: F64 = 1e-12) -> Bool {
  (actual - expected).abs() <= tolerance * expected.abs()
}

test "one member decays exponentially, before and after the reference date" (
  half_life_index: u16,
  days: i16,
) {
  half_life = 400.0 + F64(half_life_index) / 7.0
  certificate = certified(Chain { parent: nuclide(half_life) })
  activities = certificate.activities(day(-40_000), day(days))
  expect activities.size == 1
  expect is_close(activities[0], 1000.0 * (0.5).pow(F64(days) / half_life))
}

test "on the reference date there's just the certified activity" {
  expect from_catalog("Pb-210").activities(day(0), day(0)) == [1000.0, 0.0, 0.0]
}

test "a daughter grows in by its branching fraction" {
  (parent_rate, daughter_rate) = ((2.0).ln() / 65.94, (2.0).ln() / 6.007)
  expected = 1000.0 * 0.876 * daughter_rate / (daughter_rate - parent_rate)
    * ((-24.0 * parent_rate).exp() - (-24.0 * daughter_rate).exp())
  expect is_close(from_catalog("Mo-99").activities(day(0), day(1))[1], expected)
}

test "radium's short-lived daughters reach equilibrium" {
  activities = from_catalog("Ra-226").activities(day(0), day(100))
  for i in 1..6 {
    expect is_close(activities[i], activities[0], tolerance: 1e-5)
  }

  expect activities[0] / 100.0 > activities[6] > activities[7] > activities[8] > 0.0
}

test "daughters can grow in from before the reference date" {
  certificate =
    certified(Chain { parent: nuclide(2.0), daughters: [Daughter { nuclide: nuclide(1.0) }] })

  // The parent began with 2000, and the daughter has 2000 × 2 × (1/2 - 1/4).
  activities = certificate.activities(day(-2), day(0))
  expect activities[0] == 1000.0 and is_close(activities[1], 1000.0)
  expect certificate.is_computable_on(day(-2)) and not certificate.is_computable_on(day(-300))
}

test "the most extreme chains give finite activities and slopes" {
  extremes = [
    HalfLife { count: chains.smallest_quantity, unit: :microseconds },
    HalfLife { count: 1.0, unit: :days },
    HalfLife { count: chains.largest_quantity, unit: :years },
  ]

  parent = Nuclide { name: "X-1", half_life: extremes[each(0..3)] }
  daughter = Daughter { nuclide: Nuclide { name: "X-2", half_life: extremes[each(0..3)] } }
  certificate = Certificate {
    chain: Chain { parent, daughters: List.filled(chains.max_members - 1, daughter) },
    becquerels: chains.largest_quantity,
    reference: day(0),
  }

  date = day(each(0, 1, 2_900_000))
  expect certificate.activities(day(0), date).all(activity => 0.0 <= activity <= 1.001e40)
  expect certificate.slopes(day(0), date).all(slopes => slopes.all(slope => slope.is_finite()))
}

test "one member's slope is its activity times ln 2 for each half-life that has passed" {
  slopes = certified(Chain { parent: nuclide(10.0) }).slopes(day(0), day(30))
  expect is_close(slopes[0][0], 125.0 * 3.0 * (2.0).ln())
}

fn with_half_lives(days: [F64]) -> Certificate {
  daughters = days[1..].map(count => Daughter { nuclide: nuclide(count), branching: 90.0 })
  certified(Chain { parent: nuclide(days[0]), daughters })
}

// With so few to choose from, a chain often has equal half-lives, or nearly equal ones.
table Pace | days: F64 {
  fleeting | 1e-6
  quick    | 2.0
  steady   | 30.0
  similar  | 30.000001
  lasting  | 1e6
}

test "slopes agree with nudging each half-life" (paces: [Pace; 5], days: u8) {
  half_lives = paces.map(pace => pace.days)
  (pure_on, date) = (day(if paces[0] is :fleeting { 0 } else { -3 }), day(days))
  activities = with_half_lives(half_lives).activities(pure_on, date)
  for nudged, slopes in with_half_lives(half_lives).slopes(pure_on, date) {
    var longer = copy half_lives, shorter = copy half_lives
    longer[nudged] *= 1.0 + 1e-6
    shorter[nudged] *= 1.0 - 1e-6
    above = with_half_lives(longer).activities(pure_on, date)
    below = with_half_lives(shorter).activities(pure_on, date)
    for member, slope in slopes {
      expect (slope - (above[member] - below[member]) / 2e-6).abs() <= 1e-6 * activities[member]
      if member < nudged { expect slope == 0.0 }
    }
  }
}
