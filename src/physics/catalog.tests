test "a chain is found by its parent" {
  expect find("Sr-90").map(chain => chain.members().map(member => member.name)) == ["Sr-90", "Y-90"]
  expect find("Y-90") is none
  for chain in all { expect find(chain.parent.name) == chain }
}

fn mass_number(nuclide: Nuclide) -> Int {
  (_, some(isotope)) = nuclide.name.cut('-') else panic("a name has a hyphen")
  isotope.cut('m').0.to_int() else panic("a name has a mass number")
}

// Specific activities in TBq per gram, to two digits. Like the half-lives they're from memory, but
// they're a different quantity, so a wrong unit or a misplaced point wouldn't be in both.
const specific_activities: List<(Text, F64)> = [
  ("H-3", 3.6e2),
  ("C-14", 1.6e-1),
  ("Na-22", 2.3e2),
  ("Fe-55", 8.8e1),
  ("Co-57", 3.1e2),
  ("Co-60", 4.2e1),
  ("Ni-63", 2.1),
  ("Ge-68", 2.6e2),
  ("Se-75", 5.4e2),
  ("Kr-85", 1.5e1),
  ("Sr-90", 5.1),
  ("Mo-99", 1.8e4),
  ("Ru-106", 1.2e2),
  ("I-125", 6.4e2),
  ("Ba-133", 9.4),
  ("Cs-137", 3.2),
  ("Eu-152", 6.5),
  ("Ir-192", 3.4e2),
  ("Pb-210", 2.8),
  ("Po-210", 1.7e2),
  ("Ra-226", 3.7e-2),
  ("Am-241", 1.3e-1),
]

test "each parent's half-life agrees with its specific activity" {
  expect all.size == specific_activities.size
  for (name, expected) in specific_activities {
    parent = (find(name) else panic("it's in the catalog")).parent
    atoms = 6.02214e23 / F64(mass_number(parent))
    terabecquerels = atoms * (2.0).ln() / (parent.half_life.in_days() * 86_400.0) / 1e12

    // Rounding to two digits is worth up to 5%.
    expect (terabecquerels / expected - 1.0).abs() <= 0.05
  }
}

test "a daughter keeps its predecessor's mass number, or has lost an alpha particle" {
  for chain in all {
    masses = chain.members().map(member => mass_number(member))
    for i in 1..masses.size { expect masses[i - 1] - masses[i] is 0 | 4 }
  }
}

test "a nuclide has the same half-life in every chain" {
  members = all.flat_map(chain => chain.members())
  for first in members {
    expect members.all(second => second.name != first.name or second == first)
  }
}
