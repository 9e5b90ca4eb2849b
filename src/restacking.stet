// Rewrites a file's rows as if they had been sieved on another stack.
import ./curves { Weights }
import ./sheets { Sheet, Specimen }
import ./sieves { Stack }

// `kept` has the position in the file of each of the new stack's sieves.
pub data Restacking { stack: Stack, kept: List<Size> }

pub fn Restacking.specimen(self, take specimen: Specimen) -> Specimen {
  specimen.weights = merged(specimen.weights, @kept)
  specimen
}

pub fn Restacking.sheet(self, take sheet: Sheet) -> Sheet {
  if sheet.stack == @stack { return sheet }

  Sheet { stack: @stack, specimens: sheet.specimens.map(specimen => @specimen(specimen)) }
}

// What stayed on any other sieve joins the next finer one that's kept, or the pan.
pub fn merged(weights: Weights, kept: [Size]) -> Weights {
  totals = weights.running_totals()
  curves.from_running_totals(kept.map(sieve => totals[sieve]), weights.total)
}
