// The chains of common sealed sources. A receipt keeps its own copy of its chain, so a change here
// affects only sources that are received later.
pub module

import ./chains { Chain, Daughter, HalfLife, Name, Nuclide, Percent, Quantity, TimeUnit }

pub const all: List<Chain> = [
  Chain { parent: nuclide("H-3", 12.32, :years) },
  Chain { parent: nuclide("C-14", 5700.0, :years) },
  Chain { parent: nuclide("Na-22", 2.6018, :years) },
  Chain { parent: nuclide("Fe-55", 2.744, :years) },
  Chain { parent: nuclide("Co-57", 271.74, :days) },
  Chain { parent: nuclide("Co-60", 1925.28, :days) },
  Chain { parent: nuclide("Ni-63", 101.2, :years) },
  Chain {
    parent: nuclide("Ge-68", 270.93, :days),
    daughters: [daughter("Ga-68", 67.71, :minutes)],
  },
  Chain { parent: nuclide("Se-75", 119.78, :days) },
  Chain { parent: nuclide("Kr-85", 10.739, :years) },
  Chain { parent: nuclide("Sr-90", 28.79, :years), daughters: [daughter("Y-90", 64.05, :hours)] },
  Chain {
    parent: nuclide("Mo-99", 65.94, :hours),
    daughters: [daughter("Tc-99m", 6.007, :hours, branching: 87.6)],
  },
  Chain {
    parent: nuclide("Ru-106", 371.8, :days),
    daughters: [daughter("Rh-106", 30.07, :seconds)],
  },
  Chain { parent: nuclide("I-125", 59.407, :days) },
  Chain { parent: nuclide("Ba-133", 10.551, :years) },
  Chain {
    parent: nuclide("Cs-137", 30.08, :years),
    daughters: [daughter("Ba-137m", 2.552, :minutes, branching: 94.7)],
  },
  Chain { parent: nuclide("Eu-152", 13.517, :years) },
  Chain { parent: nuclide("Ir-192", 73.829, :days) },
  Chain { parent: lead_210, daughters: below_lead_210 },
  Chain { parent: polonium_210 },
  // The side branches, of about 0.02% each, rejoin the chain and are left out.
  Chain {
    parent: nuclide("Ra-226", 1600.0, :years),
    daughters: [
      daughter("Rn-222", 3.8235, :days),
      daughter("Po-218", 3.098, :minutes),
      daughter("Pb-214", 26.8, :minutes),
      daughter("Bi-214", 19.9, :minutes),
      daughter("Po-214", 164.3, :microseconds),
      Daughter { nuclide: lead_210 },
    ] + below_lead_210,
  },
  Chain { parent: nuclide("Am-241", 432.6, :years) },
]

const lead_210 = nuclide("Pb-210", 22.2, :years)
const polonium_210 = nuclide("Po-210", 138.376, :days)

const below_lead_210: List<Daughter> = [
  daughter("Bi-210", 5.012, :days),
  Daughter { nuclide: polonium_210 },
]

fn nuclide(take name: Name, count: Quantity, unit: TimeUnit) -> Nuclide {
  Nuclide { name, half_life: HalfLife { count, unit } }
}

fn daughter(
  take name: Name,
  count: Quantity,
  unit: TimeUnit,
  branching: Percent = 100.0,
) -> Daughter {
  Daughter { nuclide: nuclide(name, count, unit), branching }
}

pub fn find(parent: Str) -> Chain? { all.first_where(chain => chain.parent.name == parent) }
