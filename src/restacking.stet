// Rewrites a file's rows as if they had been sieved on another stack.
import ./curves { Weights }
import ./estimates { Point }
import ./sheets { Sheet, Specimen }
import ./sieves { Stack }

// Each has an item for each of the new stack's sieves, which says where that is in the file.
pub type Method = merge(List<Size>) | estimate(List<Point>)

pub data Restacking { stack: Stack, method: Method }

pub fn Restacking.specimen(self, take specimen: Specimen) -> Specimen {
  specimen.weights = match @method {
    :merge(kept) => merged(specimen.weights, kept)
    :estimate(points) => estimates.estimated(specimen.weights, points)
  }

  specimen
}

pub fn Restacking.sheet(self, take sheet: Sheet) -> Sheet {
  if sheet.stack == @stack { return sheet }

  Sheet { stack: @stack, specimens: sheet.specimens.map(specimen => @specimen(specimen)) }
}

// What stayed on any other sieve joins the next finer one that's kept, or the pan.
pub fn merged(weights: Weights, kept: [Size]) -> Weights {
  totals = weights.running_totals()
  curves.from_running_totals(kept.map(sieve => totals[sieve]), weights.total)
}
