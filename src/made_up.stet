// Makes up plausible beaches, riverbeds and class samples, as the lines of a sheet.
import random { Rng }
import ./ranking { Count }
import ./sheets { Kind }

pub table Collection | usual_count: Count {
  references         | 20_000
  samples            | 300
}

// In millimeters. As in a real lab, the sieves are closest together where most sand falls.
const openings = [
  16.0, 8.0, 4.0, 2.8, 2.0, 1.4, 1.0, 0.85, 0.71, 0.6,
  0.5, 0.425, 0.355, 0.3, 0.25, 0.212, 0.18, 0.125, 0.09, 0.063,
]

const namesakes: List<Text> = [
  "Alder", "Curlew", "Dunlin", "Gull", "Hazel", "Heron", "Juniper", "Marram",
  "Otter", "Plover", "Rowan", "Samphire", "Seal", "Tern", "Thrift", "Willow",
]

table landforms(kind: Kind) -> List<Text> {
  :beach    => ["Bay", "Cove", "Sands", "Spit", "Strand"]
  :riverbed => ["Bend", "Brook", "Creek", "Ford", "Reach"]
}

// A bell-shaped population of grains. `middle` and `spread` are in phi.
data Population { share: F64, middle: F64, spread: F64 }

// Passes each line to `add`. The same seed gives the same lines, and a larger count only adds more.
pub fn write<E>(collection: Collection, count: Count, seed: Int, add: fn([u8]) fails E) {
  var rng = random.stream(seed, Int(collection))
  labels = if collection is :references { "name,kind" } else { "name" }
  add("{labels},{openings.map(opening => "{opening}").join(",")},pan\n")

  for number in 1..=count {
    kind: Kind = if rng.chance(0.5) { :beach } else { :riverbed }
    var line = match collection {
      :references => "{place_name(kind, edit rng)} {number},{kind.name}"
      :samples => "student-{number.zero_pad(3)}"
    }

    for grams in sieve(populations(kind, edit rng), edit rng) { line.add(",{grams.to_fixed(2)}") }
    line.push('\n')
    add(line)
  }
}

fn place_name(kind: Kind, edit rng: Rng) -> Text {
  forms = landforms(kind)
  "{namesakes[rng.below(namesakes.size)]} {forms[rng.below(forms.size)]}"
}

// Waves sort sand well, wash out the mud and leave a little shell. A river sorts it poorly, and
// often has both gravel and silt.
fn populations(kind: Kind, edit rng: Rng) -> List<Population> {
  match kind {
    :beach => [
      Population {
        share: 1.0,
        middle: 1.6 + 0.6 * rng.normal(),
        spread: between(0.25, 0.65, edit rng),
      },
      Population { share: between(0.0, 0.08, edit rng), middle: -0.5, spread: 0.8 },
    ]
    :riverbed => [
      Population {
        share: 1.0,
        middle: 1.1 + 0.8 * rng.normal(),
        spread: between(0.55, 1.3, edit rng),
      },
      Population { share: between(0.0, 0.7, edit rng).powi(2), middle: -2.2, spread: 1.0 },
      Population { share: between(0.01, 0.12, edit rng), middle: 3.8, spread: 0.8 },
    ]
  }
}

fn between(low: F64, high: F64, edit rng: Rng) -> F64 { low + (high - low) * rng.float() }

// A logistic curve, scaled to be close to the normal distribution's.
fn Population.share_coarser_than(self, phi: F64) -> F64 {
  @share / (1.0 + (-1.7 * (phi - @middle) / @spread).exp())
}

// Returns the grams on each sieve and in the pan, for a scoop of about 100 g. Each is up to a
// tenth off, as no sieving is perfect.
fn sieve(mixture: [Population], edit rng: Rng) -> List<F64> {
  whole = mixture.sum(population => population.share)
  scoop = between(80.0, 120.0, edit rng)
  var grams = List<F64>(), above = 0.0
  for opening in openings {
    coarser = mixture.sum(population => population.share_coarser_than(-opening.log2())) / whole
    grams.push(scoop * (coarser - above))
    above = coarser
  }

  grams.push(scoop * (1.0 - above))
  grams.map(weight => weight * between(0.9, 1.1, edit rng))
}
