// Chooses the sieves that a run uses, and says how each file is brought onto them.
import ./restacking { Restacking }
import ./sharing { Place }
import ./sieves { Millimeters, Stack }

// Stacks that differ have to yield at least this many sieves.
pub const fewest_sieves = 3

pub data TooFewSieves { count: Size }

// `places` has the place of each of the samples' sieves.
pub type Pairing {
  pub readonly references: Stack,
  pub readonly samples: Stack,
  pub readonly places: List<Place>,
}

pub fn Pairing.new(references: Stack, samples: Stack) -> Pairing {
  places = List.filled_by(samples.sieves.size, own => sharing.place_of(references, samples, own))
  count = places.count(place => place is :shared(_))
  if references != samples and count < fewest_sieves { fail TooFewSieves { count } }
  Pairing { references, samples, places }
}

// The positions of the samples' sieves that are used.
pub fn Pairing.used(self) -> List<Size> {
  List.filled_by(@places.size, own => Size(own)).filter(own => @places[own] is :shared(_))
}

// The opening that's used and shown for one of the samples' sieves.
pub fn Pairing.opening(self, own: Size) -> Millimeters {
  if @places[own] is :shared(other) { return @references.sieves[other].opening }
  @samples.sieves[own].opening
}

pub fn Pairing.stack(self) -> Stack {
  Stack(@used().map(own => @opening(own))) catch _ { panic("the sieves used are in order") }
}

pub fn Pairing.for_samples(self) -> Restacking { Restacking { stack: @stack(), kept: @used() } }

pub fn Pairing.for_references(self) -> Restacking {
  kept = @places.filter_map(place => if place is :shared(other) { other } else { none })
  Restacking { stack: @stack(), kept }
}
