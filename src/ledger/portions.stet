// The shares that a split's weights or activities come to.
//
// Here `parent` is the activity of the chain's parent on the day of the split, in all the material
// that was received. A part with a stated activity gets that fraction of the material, and so of
// its daughters too.
pub module

import big { Integer }
import ./counts
import ./entries { Part, Parts, Portion }
import ./shares { Share, Weight }

spec fn stated_count(part: Part) -> Int {
  if part.portion is :activity(stated) { counts.value(stated) } else { 0 }
}

// Weights always fit. Activities have to come to less than the source has.
pub spec fn fit(whole: Share, parent: F64, parts: Parts) -> Bool {
  entries.is_by_weight(parts)
    or whole.exceeds(counts.value(parent), parts.sum(part => stated_count(part)))
}

// The shares add up to the whole. They're in proportion to the weights, or else each part that was
// given an activity has it.
pub spec fn divides(whole: Share, parent: F64, parts: Parts, part_shares: [Share]) -> Bool {
  if entries.is_by_weight(parts) {
    weights = parts.map(part => if part.portion is :weight(weight) { weight } else { 1 })
    return shares.divides(whole, weights, part_shares)
  }

  part_shares.size == parts.size
    and shares.add_up_to(whole, part_shares)
    and every i, part in parts {
      if part.portion is :activity(stated) {
        part_shares[i].comes_to(counts.value(parent), counts.value(stated))
      }
    }
}

// Returns each part's share, or none if the activities would leave nothing for the rest.
pub fn divide(whole: Share, parent: F64, parts: Parts) -> List<Share>? {
  claim (result is not none) == fit(whole, parent, parts)
  claim if result is some(part_shares) { divides(whole, parent, parts, part_shares) }

  if entries.is_by_weight(parts) {
    return whole.divide(parts.map(part => weight_of(part.portion)))
  }

  var amounts = List<Integer?>()
  for i, part in parts {
    invariant amounts.size == i
    invariant shares.sum_of(amounts) == parts[..i].sum(earlier => stated_count(earlier))
    invariant every j in 0..i {
      if parts[j].portion is :activity(stated) {
        amounts[j] is some(amount) and amount.value() == counts.value(stated)
      }
    }

    amounts.push(if part.portion is :activity(stated) { counts.of(stated) } else { none })
  }

  whole.carve(counts.of(parent), amounts)
}

fn weight_of(portion: Portion) -> Weight {
  :weight(weight) = portion else panic("a split has weights alone, or none")
  weight
}
