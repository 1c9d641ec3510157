// The Bateman equations, in a form that keeps its accuracy for any half-lives.
//
// With x = decay constant × time for each member, the last member's activity is the parent's
// starting activity times
//
//     x₁ ⋯ xₖ × Σᵢ exp(-xᵢ) / Πⱼ≠ᵢ (xⱼ - xᵢ)
//
// Computed as written, that divides by zero if two half-lives are equal, and cancels to noise if
// they're close or the time is short. But the sum is a divided difference of exp(-x), so it can be
// built up from runs of neighboring x's: by a subtraction where a run is wide, and by a series of
// positive terms where it's narrow.

// A run counts as wide if its x's are further apart than this on average. A subtraction then loses
// less than a bit.
const wide_gap = 4.0

// In a smaller answer than this, the steps may have run out of digits. It's far too small to
// report.
const underflow = 1e-200

// Returns the activity of a chain's last member, as a fraction of the parent's activity when it
// was pure, if nothing branches off. `exponents` has each member's x, in the chain's order.
internal fn last_activity<T: Smooth + Plain>(exponents: [T]) -> T {
  require exponents.size > 0, exponents.all(x => x.real() > 0.0)

  sorted = exponents.sorted_by(x => x.real())

  // After each pass, runs[first] is the answer for a chain of sorted[first..=first + gaps]. The
  // slowest member leads such a chain, so the answer is at most 1, and nothing can overflow.
  var runs = sorted.map(x => (-x).exp())
  for gaps in 1..sorted.size {
    for first in 0..sorted.size - gaps {
      last = first + gaps
      width = sorted[last] - sorted[first]
      runs[first] = if width.real() > wide_gap * F64(gaps) {
        (sorted[last] * runs[first] - sorted[first + 1] * runs[first + 1]) / width
      } else {
        narrow_run(sorted[first..last + 1])
      }
    }
  }

  // Subtracting two such steps can give less than nothing.
  if -underflow < runs[0].real() < 0.0 { return T(0.0) }

  // The order only matters in that the product leaves out the real parent, and not the slowest.
  runs[0] * (sorted[0] / exponents[0])
}

// The same answer for sorted x's that are close together, by a Taylor series around the largest.
fn narrow_run<T: Smooth + Plain>(sorted: [T]) -> T {
  gaps = sorted.size - 1
  largest = sorted[gaps]
  var scale = (-largest).exp()
  for i in 1..sorted.size { scale = scale * sorted[i] / F64(i) }

  // The term of degree n is at most widthⁿ / n!, so this many leave out less than rounding does.
  width = (largest - sorted[0]).real()
  degrees = 25 + ((3.0 * width).ceil().to_int() else panic("the run is narrow"))

  // terms[i] is the sum of every product of `degree` distances from sorted[..=i] to the largest,
  // times gaps! / (gaps + degree)!.
  var terms = List.filled(sorted.size, T(1.0)), sum = T(1.0)
  for degree in 1..=degrees {
    var term = T(0.0)
    for i, x in sorted {
      term = term + (largest - x) * terms[i] / F64(gaps + degree)
      terms[i] = term
    }

    sum = sum + term
  }

  scale * sum
}
