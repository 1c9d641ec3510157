// Nuclides, their half-lives, and the chains that they decay through.
pub module

// Activities and half-lives have to lie in this range. It's far wider than anything physical, and
// keeps every step of the decay calculation finite.
pub const smallest_quantity = 1e-40
pub const largest_quantity = 1e40

pub type Quantity = F64 where smallest_quantity <= it <= largest_quantity

// The longest natural series has 14 radioactive members. Accuracy is tested up to this many.
pub const max_members = 20

pub table TimeUnit | symbol: Str | in_seconds: F64 {
  microseconds     | "us"        | 1e-6
  milliseconds     | "ms"        | 1e-3
  seconds          | "s"         | 1.0
  minutes          | "min"       | 60.0
  hours            | "h"         | 3600.0
  days             | "d"         | 86_400.0
  years            | "y"         | 31_557_600.0  // 365.25 days
}

// This keeps the unit that it was given in, so that a report shows the figure that was used.
pub data HalfLife { count: Quantity, unit: TimeUnit }

pub fn HalfLife.in_days(self) -> F64 { @count * (@unit.in_seconds / TimeUnit.days.in_seconds) }

// A nuclide has one spelling, such as Co-60 or Tc-99m, so that its total is never split in two.
pub type Name = Text where is_name(it)

fn is_name(text: Str) -> Bool {
  (element, some(isotope)) = text.cut('-') else return false
  (mass, isomer) = isotope.cut('m')
  element.bytes is ['A'..='Z'] | ['A'..='Z', 'a'..='z']
    and mass.bytes is ['1'..='9', ..]
    and mass.size <= 3
    and mass.bytes.all(byte => byte.is_digit())
    and (isomer else "").bytes is [] | ['2'..='9']
}

pub data Nuclide { name: Name, half_life: HalfLife }

pub type Percent = F64 where 0.0 < it <= 100.0

// `branching` is how many of the previous member's decays give this one.
pub data Daughter { nuclide: Nuclide, branching: Percent = 100.0 }

// A parent, and the daughters that follow from it in order.
pub data Chain { parent: Nuclide, daughters: Daughters = [] }

pub type Daughters = List<Daughter> where it.size < max_members

pub fn Chain.members(self) -> List<Nuclide> {
  claim result.size == 1 + @daughters.size and identical(result[0], @parent)
  claim every i, daughter in @daughters { identical(result[i + 1], daughter.nuclide) }

  [@parent] + @daughters.map(daughter => daughter.nuclide)
}

test "a nuclide's name has one spelling" {
  expect is_name(each("H-3", "Co-60", "Tc-99m", "Hf-178m2"))
  expect not is_name(each("", "Co", "Co-", "co-60", "CO-60", "Co60", "Co-060", "Co-6000", "Co-60x"))
}

expect HalfLife { count: 36.0, unit: :hours }.in_days() == 1.5
expect HalfLife { count: 2.0, unit: :years }.in_days() == 730.5
