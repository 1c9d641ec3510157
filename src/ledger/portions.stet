// The shares that a split's weights or activities come to.
//
// Here `parent` is the activity of the chain's parent on the day of the split, in all the material
// that was received. A part with a stated activity gets that fraction of the material, and so of
// its daughters too.
pub module

import big { Integer }
import ./counts
import ./entries { Parts, Portion }
import ./shares { Share, Weight }

// Weights always fit. Activities have to come to less than the source has.
pub spec fn fit(whole: Share, parent: F64, parts: Parts) -> Bool {
  entries.is_by_weight(parts)
    or whole.exceeds(
      counts.of(parent).value(),
      parts.sum(part => if part.portion is :activity(stated) {
        counts.of(stated).value()
      } else {
        0
      }),
    )
}

// The shares add up to the whole. They're in proportion to the weights, or else each part that was
// given an activity has it.
pub spec fn divides(whole: Share, parent: F64, parts: Parts, part_shares: [Share]) -> Bool {
  if entries.is_by_weight(parts) {
    weights = parts.map(part => if part.portion is :weight(weight) { weight } else { 1 })
    return shares.divides(whole, weights, part_shares)
  }

  part_shares.size == parts.size
    and shares.add_up_to(whole, part_shares)
    and every i, part in parts {
      if part.portion is :activity(stated) {
        part_shares[i].comes_to(counts.of(parent).value(), counts.of(stated).value())
      }
    }
}

// Returns each part's share, or none if the activities would leave nothing for the rest.
pub fn divide(whole: Share, parent: F64, parts: Parts) -> List<Share>? {
  if entries.is_by_weight(parts) {
    return whole.divide(parts.map(part => weight_of(part.portion)))
  }

  whole.carve(counts.of(parent), parts.map(part => count_of(part.portion)))
}

fn weight_of(portion: Portion) -> Weight {
  :weight(weight) = portion else panic("a split has weights alone, or none")
  weight
}

fn count_of(portion: Portion) -> Integer? {
  :activity(becquerels) = portion else return none
  counts.of(becquerels)
}
