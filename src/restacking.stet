// Rewrites a file's rows as if they had been sieved on another stack.
import ./curves { Curve, Weights }
import ./estimates { Point }
import ./sheets { Sheet, Specimen }
import ./sieves { Stack }

// Each has an item for each of the new stack's sieves, which says where that is in the file.
pub type Method = merge(List<Size>) | estimate(List<Point>)

pub data Restacking { stack: Stack, method: Method }

pub fn Restacking.specimen(self, take specimen: Specimen) -> Specimen {
  claim result == Specimen { ..old specimen, weights: @weights((old specimen).weights) }

  specimen.weights = @weights(specimen.weights)
  specimen
}

pub fn Restacking.weights(self, weights: Weights) -> Weights {
  match @method {
    :merge(kept) => merged(weights, kept)
    :estimate(points) => estimates.estimated(weights, points)
  }
}

pub fn Restacking.sheet(self, take sheet: Sheet) -> Sheet {
  if sheet.stack == @stack { return sheet }

  Sheet { stack: @stack, specimens: sheet.specimens.map(specimen => @specimen(specimen)) }
}

// What stayed on any other sieve joins the next finer one that's kept, or the pan.
pub fn merged(weights: Weights, kept: [Size]) -> Weights {
  claim result.total == weights.total and result.fractions.size == kept.size + 1
  claim every i, sieve in kept { result.coarser(i) == weights.coarser(sieve) }

  totals = weights.running_totals()
  curves.from_running_totals(kept.map(sieve => totals[sieve]), weights.total)
}

// Only proportions count, with estimates or without.
pub proof fn scaling_changes_nothing(
  restacking: Restacking,
  light: Weights,
  heavy: Weights,
  factor: Int,
) {
  require heavy.is_multiple_of(light, factor)
  claim if restacking.weights(light) returns a and restacking.weights(heavy) returns b {
    if a.fractions.size == restacking.stack.sieves.size + 1 {
      Curve(restacking.stack, a) == Curve(restacking.stack, b)
    }
  }

  if restacking.weights(light) returns a and restacking.weights(heavy) returns b {
    if a.fractions.size == restacking.stack.sieves.size + 1 {
      prove every i in 0..restacking.stack.sieves.size {
        a.coarser(i) * b.total == b.coarser(i) * a.total
      } by {
        match restacking.method {
          :merge(kept) => curves.running_total_scales(light, heavy, factor, kept[i])
          :estimate(points) => estimates.scaling_changes_nothing(light, heavy, factor, points[i])
        }
      }

      curves.equal_shares_make_one_curve(restacking.stack, a, b)
    }
  }
}
