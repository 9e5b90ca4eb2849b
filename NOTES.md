# Notes

## Open questions
- **How large are the grains on the top sieve and in the pan?** The spec doesn't say, and sieving
  can't tell. Each of those two fractions is taken to be one phi wide, so the first reaches up to
  twice the coarsest opening and the pan down to half of the finest. That understates the distance
  between samples that differ mostly in gravel or mud.
- **May a sample use other sieves than the references?** The spec speaks of a shared set, so such a
  file is refused, and no curve is interpolated.

## Rules that must always hold
1. I get exactly the distances and the ranking that checking one reference at a time would give.
2. My sample is at distance zero from itself.
3. Only proportions count: doubling all my weights changes nothing.
4. No reference that's closer is left off my list, and none is listed twice.
5. The distance is how far my sand would have to move along the size scale to match the reference,
   however unevenly the sieves are spaced.
6. A file with a mistake in it is refused, with its line. I'm never given a ranking built on a guess.
