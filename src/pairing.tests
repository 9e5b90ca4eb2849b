// These compare a pairing with a slow model of the rules, on stacks that have many close sieves.
import random { Rng }
import ./curves { Curve, Nanograms, Weights }
import ./sheets { Specimen }

const pool: List<Millimeters> = [
  16, 4.75, 4.121, 4.12, 4, 3.9, 2.061, 2, 1.03, 1.02, 1.01, 1.000002, 1.000001, 1, 0.6,
  0.505, 0.5, 0.252, 0.25, 0.248, 0.18, 0.15, 0.125, 0.122, 0.063, 0.0625, 0.038,
]

fn any_openings(edit rng: Rng) -> List<Millimeters> {
  (chance, certain) = (0.1 + 0.5 * rng.float(), pool[rng.below(pool.size)])
  pool.filter(opening => opening == certain or rng.chance(chance))
}

// Some have nearly all their sand in one fraction, where an estimate is most sensitive.
fn any_sand(edit rng: Rng, sieves: Size) -> List<Nanograms> {
  heaviest = [1, 3, 10_000, 1 << 45][rng.below(4)]
  var fractions = List.filled_by(sieves + 1, _ => Nanograms(rng.below(heaviest)))
  fractions[rng.below(fractions.size)] += 1 + rng.below(100)
  fractions
}

fn are_close(a: Millimeters, b: Millimeters) -> Bool {
  max(a.units, b.units) * 100 <= min(a.units, b.units) * 103
}

// Each sieve that's used, as its opening in the samples' file and the opening that's shown.
fn model_sieves(
  references: [Millimeters],
  samples: [Millimeters],
  may_estimate: Bool,
) -> List<(Millimeters, Millimeters)> {
  var used = List<(Millimeters, Millimeters)>()
  for own in samples {
    same = references.first_where(other => {
      other == own
        or (are_close(own, other)
          and references.count(each => are_close(own, each)) == 1
          and samples.count(each => are_close(each, other)) == 1)
    })

    if same is some(other) {
      used.push((own, other))
    } else if may_estimate and references[0] > own > references[references.size - 1] {
      used.push((own, own))
    }
  }

  used
}

// Moves each weight to the first sieve that's kept and is no coarser than its own, or to the pan.
fn merged_by_hand(openings: [Millimeters], sand: [Nanograms], kept: [Millimeters]) -> Weights {
  var fractions = List.filled(kept.size + 1, Nanograms(0))
  for i, weight in sand {
    to = kept.find_where(opening => i < openings.size and opening <= openings[i]) else kept.size
    fractions[to] += weight
  }

  Weights(fractions)
}

fn model_share(openings: [Millimeters], sand: [Nanograms], opening: Millimeters) -> F64 {
  i = openings.find_last_where(each => each >= opening) else panic("it's within the stack")
  above = F64(sand[..i + 1].sum()) / F64(sand.sum())
  if openings[i] == opening { return above }

  (from, here, to) = (F64(openings[i]).log2(), F64(opening).log2(), F64(openings[i + 1]).log2())
  above + F64(sand[i + 1]) / F64(sand.sum()) * (from - here) / (from - to)
}

fn restacked(restacking: Restacking, sand: [Nanograms]) -> Weights {
  restacking.specimen(Specimen { name: "a", kind: none, weights: Weights(sand) }).weights
}

test "any two stacks are paired as the model says" (seed: Int, may_estimate: Bool) {
  var rng = random.new(seed)
  for _ in 0..10 {
    (references, samples) = (any_openings(edit rng), any_openings(edit rng))
    used = model_sieves(references, samples, may_estimate)
    if references != samples and used.size < 3 {
      count_with_estimates = model_sieves(references, samples, true).size
      expect Pairing(Stack(references), Stack(samples), may_estimate) fails e
        and e == TooFewSieves { count: used.size, count_with_estimates }
      continue
    }

    paired = Pairing(Stack(references), Stack(samples), may_estimate)
    shown = used.map(sieve => sieve.1)
    expect paired.for_samples().stack == Stack(shown)
    expect paired.for_references().stack == Stack(shown)
    expect paired.estimated().count(is_estimated => is_estimated)
      == used.size - model_sieves(references, samples, false).size

    sample = any_sand(edit rng, samples.size)
    expect restacked(paired.for_samples(), sample)
      == merged_by_hand(samples, sample, used.map(sieve => sieve.0))

    reference = any_sand(edit rng, references.size)
    weights = restacked(paired.for_references(), reference)
    if not paired.estimated().has(true) {
      expect weights == merged_by_hand(references, reference, shown)
    }

    // An area is rounded down, as ever. The hundredths allow for the model's own floats.
    for i, area in Curve(Stack(shown), weights).areas {
      exact = model_share(references, reference, shown[i]) * F64(Stack(shown).sieves[i].width)
      expect exact - 1.01 < F64(area) < exact + 0.01
    }
  }
}
