// Rewrites a file's rows as if they had been sieved on another stack.
import ./curves { Nanograms, Weights }
import ./sheets { Sheet, Specimen }
import ./sieves { Stack }

// `kept` has the position in the file of each of the new stack's sieves.
pub data Restacking { stack: Stack, kept: List<Size> }

pub fn Restacking.specimen(self, take specimen: Specimen) -> Specimen {
  specimen.weights = merged(specimen.weights, @kept)
  specimen
}

pub fn Restacking.sheet(self, take sheet: Sheet) -> Sheet {
  if sheet.stack == @stack { return sheet }

  Sheet { stack: @stack, specimens: sheet.specimens.map(specimen => @specimen(specimen)) }
}

// What stayed on any other sieve joins the next finer one that's kept, or the pan.
pub fn merged(weights: Weights, kept: [Size]) -> Weights {
  totals = running_totals(weights)
  from_running_totals(kept.map(sieve => totals[sieve]), weights.total)
}

// The weight that's coarser than each sieve, and then the total.
fn running_totals(weights: Weights) -> List<Nanograms> {
  var totals = copy weights.fractions
  for i in 1..totals.size { totals[i] += totals[i - 1] }
  totals
}

fn from_running_totals(coarser: [Nanograms], total: Nanograms) -> Weights {
  fractions = List.filled_by(coarser.size + 1, i => {
    Nanograms((coarser.get(i) else total) - if i == 0 { 0 } else { coarser[i - 1] })
  })

  Weights(fractions) catch _ { panic("the total is more than zero") }
}
