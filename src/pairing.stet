// Chooses the sieves that a run uses, and says how each file is brought onto them.
import ./curves { Curve, Weights }
import ./estimates { Point }
import ./restacking { Restacking }
import ./sharing { Place, are_the_same }
import ./sieves { Millimeters, Stack }

// Stacks that differ have to yield at least this many sieves.
pub const fewest_sieves = 3

pub data TooFewSieves { count: Size, count_with_estimates: Size }

// `places` has the place of each of the samples' sieves.
pub type Pairing {
  pub readonly references: Stack,
  pub readonly samples: Stack,
  pub readonly stacks_differ: Bool,
  pub readonly places: List<Place>,
  pub readonly may_estimate: Bool,
}
  claim @stacks_differ == (@references != @samples)
  claim @places.size == @samples.sieves.size
  claim every own, place in @places { sharing.is_place(@references, @samples, own, place) }

pub fn Pairing.new(references: Stack, samples: Stack, may_estimate: Bool) -> Pairing {
  claim if succeeds {
    result.references == references
      and result.samples == samples
      and result.may_estimate == may_estimate
  }

  claim if references == samples { succeeds }

  stacks_differ = references != samples
  if not stacks_differ {
    places = List.filled_by(samples.sieves.size, own => Place.shared(own))
    return Pairing { references, samples, stacks_differ, places, may_estimate }
  }

  places = List.filled_by(samples.sieves.size, own => sharing.place_of(references, samples, own))
  count = places.count(place => is_used(place, may_estimate))
  if count < fewest_sieves {
    fail TooFewSieves { count, count_with_estimates: places.count(place => is_used(place, true)) }
  }

  Pairing { references, samples, stacks_differ, places, may_estimate }
}

table is_used(place: Place, may_estimate: Bool) -> Bool {
  :shared(_) | _     => true
  :below(_)  | true  => true
  :below(_)  | false => false
  :outside   | _     => false
}

// The positions of the samples' sieves that are used.
fn Pairing.used(self) -> List<Size> {
  claim every own in result { own < @places.size }
  claim every own, place in @places {
    result.has(own) == (place is :shared(_) or (@may_estimate and place is :below(_)))
  }

  List.filled_by(@places.size, own => Size(own)).filter(own => is_used(@places[own], @may_estimate))
}

// For each sieve that's used, whether the references' shares there are estimates.
pub fn Pairing.estimated(self) -> List<Bool> {
  claim result.size == @used().size
  claim every i, own in @used() { result[i] == (@places[own] is not :shared(_)) }
  claim if not @may_estimate { not result.has(true) }

  @used().map(own => @places[own] is :below(_))
}

// The opening that's used and shown for one of the samples' sieves.
fn Pairing.opening(self, own: Size) -> Millimeters {
  if @places[own] is :shared(other) { return @references.sieves[other].opening }
  @samples.sieves[own].opening
}

// Where one of the samples' sieves is on the references' curves.
fn Pairing.point(self, own: Size) -> Point {
  match @places[own] {
    :shared(sieve) => Point { sieve }
    :below(sieve) => {
      (coarser, finer) = (@references.sieves[sieve].opening, @references.sieves[sieve + 1].opening)
      Point { sieve, onward: estimates.way_between(coarser, @opening(own), finer) }
    }
    :outside => panic("a sieve that's outside is never used")
  }
}

fn Pairing.stack(self) -> Stack {
  if not @stacks_differ { return @references }
  Stack(@used().map(own => @opening(own))) catch _ { panic("the sieves used are in order") }
}

pub fn Pairing.for_samples(self) -> Restacking {
  // A sample is never estimated.
  claim result.method == :merge(@used())

  Restacking { stack: @stack(), method: :merge(@used()) }
}

// Estimating rounds every share, so it's only done if some sieve needs it.
pub fn Pairing.for_references(self) -> Restacking {
  // Nothing is estimated unless that was asked for, and then only where `estimated` says so.
  claim match result.method {
    :merge(kept) => kept.size == @used().size
      and every i, own in @used() { are_the_same(@references, kept[i], @samples, own) }
    :estimate(points) => @may_estimate
      and @estimated().has(true)
      and points.size == @used().size
      and every i, own in @used() {
        if @estimated()[i] {
          @places[own] == :below(points[i].sieve)
        } else {
          are_the_same(@references, points[i].sieve, @samples, own) and points[i].onward == 0
        }
      }
  }

  points = @used().map(own => @point(own))
  Restacking {
    stack: @stack(),
    method: if @estimated().has(true) {
      :estimate(points)
    } else {
      :merge(points.map(point => point.sieve))
    },
  }
}

// Without estimates, a reference's own sand is at distance zero from it, whatever other sieves
// either went through and however much of it was sieved.
pub proof fn own_sand_is_at_zero(paired: Pairing, reference: Weights, sample: Weights) {
  require not paired.may_estimate
  require every own in 0..paired.samples.sieves.size {
    every other in 0..paired.references.sieves.size {
      if are_the_same(paired.references, other, paired.samples, own) {
        sample.coarser(own) * reference.total == reference.coarser(other) * sample.total
      }
    }
  }

  claim if paired.for_samples() returns ours and paired.for_references() returns theirs {
    if ours.weights(sample) returns a and theirs.weights(reference) returns b {
      curves.distance(Curve(ours.stack, a), Curve(theirs.stack, b)) == 0
    }
  }

  if paired.for_samples() returns ours and paired.for_references() returns theirs {
    if ours.weights(sample) returns a and theirs.weights(reference) returns b {
      curves.equal_shares_make_one_curve(ours.stack, a, b)
    }
  }
}
