// A stack of sieves, placed on the phi scale.
//
// A size of d millimeters is -log2(d) phi, so one phi finer is half the size. Every length on that
// scale is kept as a whole number of millionths, so that sums are exact in any order.

pub const one_phi = 1_000_000

// The openings that a `Millimeters` can hold are all within 34 phi of 1 mm.
const max_phi = 34 * one_phi

// No stack is longer than this, counting the fractions at its two open ends.
pub const max_span = 2 * max_phi + one_phi

pub type Millimeters = Decimal(9)
pub type Phi = Int where -max_phi <= it <= max_phi
pub type Span = Int where 0 <= it <= max_span

// `width` is how far a grain moves when it crosses this sieve: from the middle of the fraction
// above it to the middle of the fraction below.
pub data Sieve { opening: Millimeters, phi: Phi, width: Span }

// The sieves, coarsest first.
pub type Stack { pub readonly sieves: List<Sieve> }
  claim @sieves.sum(sieve => sieve.width) <= max_span
  claim every i, sieve in @sieves {
    sieve.opening > 0 and every j in 0..i { @sieves[j].opening > sieve.opening }
  }

pub table StackError | message: Str {
  empty              | "there has to be at least one sieve"
  not_positive       | "a sieve's opening has to be more than 0 mm"
  out_of_order       | "each sieve has to be finer than the one before it"
}

pub fn Stack.new(openings: [Millimeters]) -> Stack {
  // Only a stack that can't exist is refused.
  claim succeeds
    == (openings.size > 0
      and (every opening in openings { opening > 0 })
      and every i in 1..openings.size {
        openings[i - 1] > openings[i] and phi_of(openings[i - 1]) < phi_of(openings[i])
      })

  claim if succeeds {
    result.sieves.size == openings.size and every i, sieve in result.sieves {
      sieve.opening == openings[i] and sieve.phi == phi_of(openings[i])
    }
  }

  // A sieve's width is the way between the middles of the fractions on each side, rounded down.
  claim if succeeds {
    every i, sieve in result.sieves {
      sieve.width == twice_between_middles(result.sieves.map(each => each.phi), i, i + 1) / 2
    }
  }

  // Every sieve counts for something.
  claim if succeeds {
    every sieve in result.sieves { sieve.width > 0 }
  }

  if openings.is_empty() { fail StackError.empty }
  if openings.any(opening => opening <= 0) { fail StackError.not_positive }

  phis = openings.map(phi_of)
  var sieves = List<Sieve>()
  for i, phi in phis {
    // The widths so far add up to the way from the first fraction's middle to this one's.
    invariant 2 * sieves.sum(sieve => sieve.width) <= twice_middle(phis, i) - twice_middle(phis, 0)

    // The top fraction and the pan have no second edge, so each is taken to be one phi wide.
    above = if i > 0 { phis[i - 1] } else { phi - one_phi }
    below = if i + 1 < phis.size { phis[i + 1] } else { phi + one_phi }
    if not (above < phi < below) { fail StackError.out_of_order }

    // The places show this too, but a proof can't see into the logarithm.
    if i > 0 and openings[i - 1] <= openings[i] { fail StackError.out_of_order }
    sieves.push(Sieve { opening: openings[i], phi, width: (below - above) / 2 })
  }

  Stack { sieves }
}

pub fn Stack.widths(self) -> List<Span> { @sieves.map(sieve => sieve.width) }

spec fn twice_middle(phis: [Phi], fraction: Int) -> Int {
  if phis.size == 0 { return 0 }
  if fraction <= 0 { return 2 * phis[0] - one_phi }
  if fraction >= phis.size { return 2 * phis[phis.size - 1] + one_phi }
  phis[fraction - 1] + phis[fraction]
}

spec fn twice_between_middles(phis: [Phi], from: Int, to: Int) -> Int {
  twice_middle(phis, to) - twice_middle(phis, from)
}

fn phi_of(opening: Millimeters) -> Phi {
  require opening > 0

  millionths = (-F64(opening).log2() * F64(one_phi)).round()
  millionths.to_int(-max_phi, max_phi) else panic("every opening is within 34 phi of 1 mm")
}

// The opening in millimeters, as it's written on the sieve.
pub fn Sieve.label(self) -> Text { @opening.text().without_trailing_zeros() }
