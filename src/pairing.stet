// Chooses the sieves that a run uses, and says how each file is brought onto them.
import ./estimates { Point }
import ./restacking { Restacking }
import ./sharing { Place }
import ./sieves { Millimeters, Stack }

// Stacks that differ have to yield at least this many sieves.
pub const fewest_sieves = 3

pub data TooFewSieves { count: Size, count_with_estimates: Size }

// `places` has the place of each of the samples' sieves.
pub type Pairing {
  pub readonly references: Stack,
  pub readonly samples: Stack,
  pub readonly places: List<Place>,
  pub readonly may_estimate: Bool,
}

pub fn Pairing.new(references: Stack, samples: Stack, may_estimate: Bool) -> Pairing {
  places = List.filled_by(samples.sieves.size, own => sharing.place_of(references, samples, own))
  count = places.count(place => is_used(place, may_estimate))
  if references != samples and count < fewest_sieves {
    fail TooFewSieves { count, count_with_estimates: places.count(place => is_used(place, true)) }
  }

  Pairing { references, samples, places, may_estimate }
}

table is_used(place: Place, may_estimate: Bool) -> Bool {
  :shared(_) | _     => true
  :below(_)  | true  => true
  :below(_)  | false => false
  :outside   | _     => false
}

// The positions of the samples' sieves that are used.
fn Pairing.used(self) -> List<Size> {
  List.filled_by(@places.size, own => Size(own)).filter(own => is_used(@places[own], @may_estimate))
}

// For each sieve that's used, whether the references' shares there are estimates.
pub fn Pairing.estimated(self) -> List<Bool> { @used().map(own => @places[own] is :below(_)) }

// The opening that's used and shown for one of the samples' sieves.
fn Pairing.opening(self, own: Size) -> Millimeters {
  if @places[own] is :shared(other) { return @references.sieves[other].opening }
  @samples.sieves[own].opening
}

// Where one of the samples' sieves is on the references' curves.
fn Pairing.point(self, own: Size) -> Point {
  match @places[own] {
    :shared(sieve) => Point { sieve }
    :below(sieve) => {
      (coarser, finer) = (@references.sieves[sieve].opening, @references.sieves[sieve + 1].opening)
      Point { sieve, onward: estimates.way_between(coarser, @opening(own), finer) }
    }
    :outside => panic("a sieve that's outside is never used")
  }
}

fn Pairing.stack(self) -> Stack {
  Stack(@used().map(own => @opening(own))) catch _ { panic("the sieves used are in order") }
}

pub fn Pairing.for_samples(self) -> Restacking {
  Restacking { stack: @stack(), method: :merge(@used()) }
}

// Estimating rounds every share, so it's only done if some sieve needs it.
pub fn Pairing.for_references(self) -> Restacking {
  points = @used().map(own => @point(own))
  Restacking {
    stack: @stack(),
    method: if @estimated().has(true) {
      :estimate(points)
    } else {
      :merge(points.map(point => point.sieve))
    },
  }
}
