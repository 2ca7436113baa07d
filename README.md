# dishcal

A Stet package that works out each radio dish's gain and phase error from the signals of all dish pairs, and isolates the faulty dishes. It returns the corrected measurements, the errors that remain, and a verdict on each dish. It can also set aside stray interference that nobody flagged, and choose its own reference dish. It reaches nothing outside itself. A large prediction uses up to four threads, and its answer is the same on any number of cores.

## Using it
Add it to your program with `stet add PATH/TO/THIS/FOLDER radio/dishcal`.

```stet
import radio/dishcal { Complex, Measurement, Options, Position, Source }

fn main() {
  dishes = [0.0, 30.0, 110.0, 250.0].map(u => Position { u, v: 0.0, w: 0.0 })
  sources = [Source { l: 0.0, m: 0.0, flux: 10.0 }]
  measurements = [
    Measurement { first: 0, second: 1, value: Complex { re: 20.0, im: 0.0 } },
    Measurement { first: 0, second: 2, value: Complex { re: 0.0, im: -10.0 } },
    Measurement { first: 1, second: 2, value: Complex { re: 0.0, im: -20.0 } },
    Measurement { first: 2, second: 3, value: Complex { re: 1e9, im: 0.0 }, flags: 4 },
  ]

  prediction = dishcal.predict(dishes, sources, 1.4e9)
  result = dishcal.calibrate(prediction, measurements, Options { reference: 0 })

  for dish, verdict in result.dishes {
    if verdict is :solved(solution) {
      (gain, phase) = (solution.gain.amplitude(), solution.gain.phase().to_degrees())
      Console.print("dish {dish}: gain {gain.to_fixed(1)} at {phase.to_fixed(0)} degrees")
    }
  }

  Console.print("faulty: {result.faulty()}, unsolved: {result.unsolved()}")
}
```
```text
dish 0: gain 1.0 at 0 degrees
dish 1: gain 2.0 at 0 degrees
dish 2: gain 1.0 at 90 degrees
faulty: [], unsolved: [3]
```

demo/main.stet is a larger example, with noise and a broken dish. Build it with `stet build demo/main.stet -o tmp/demo`, and run `tmp/demo`.

**`predict(dishes, sources, frequency)`** works out what each pair should see. Positions are (u, v, w) in meters, with w toward the center of the field, and the frequency is in hertz. A source is a point at the direction cosines (l, m). The pair (p, q) sees the sum of `flux * exp(-2 pi i (u l + v m + w (n - 1)))`, where (u, v, w) is p's position minus q's, in wavelengths. If your correlator has the opposite sign, negate the positions. A pair's prediction is right wherever the other dishes are, so a subarray may give any number of absent dishes a finite placeholder position.

**`calibrate(prediction, measurements, options)`** fits `measured = gain[p] * predicted * conjugate(gain[q])` by least squares, with each dish weighted so that a loud one has no more say than a quiet one. A measurement is flagged if any bit of its `flags` is set. A pair may be missing, swapped or repeated.

| In the result | What it is |
|-|-|
| `dishes[d]` | `:solved(solution)`, `:faulty(misfit)` or `:unsolved(reason)`. A solution has a `gain`, a `misfit` and a `correction()`, which is 1 / gain. |
| `measurements[i]` | The measurement's dishes and flags, `is_outlier`, and `corrected`, which has the corrected `value` and its `residual` from the prediction. `corrected` is none unless both dishes were solved. |
| `reference` | The dish that was the reference, whether you named it or `choose_reference` chose it. |
| `faulty()`, `unsolved()` | Those dishes' numbers. |
| `outliers()` | The places of the measurements that `max_residual` set aside, in rising order. |

A dish's *misfit* is the root-mean-square error of its pairs as a share of their size, from 0 to 1. While any reaches `max_misfit`, the worst dish is set aside as faulty and the rest are solved again.

**Where some pairs should see far more than others, a misfit is also taken with the pairs leveled, and the larger one counts.** Otherwise a few bright pairs would decide it. Leveling scales the pairs so that each counts alike, except that one fades out if it should see under 20 times the noise, and isn't a dish's brightest. It's done when most of some dish's pairs should see under a fifth of what the array's brightest does, as they do under an extended source. The leveled pairs get a fit of their own, which is judged first and shapes no gain.

An extended source has these limits:
- **A dense core under an extended source often fails with `:not_settled`, even without noise.** Its bright pairs leave the gains barely tied to those of the outer dishes.
- Leveling tells the noise from loops of four dishes. That takes twelve dishes with all of their pairs, or more if some are unusable, and no more than about an eighth of them broken. Otherwise a broken dish may be trusted, or sound ones blamed.
- That can also happen to a dish with only a few pairs above the noise. In 900 simulations each, of 24 to 80 dishes with one dead or scrambled, just that one was faulty in all of them when every pair saw 100 times the noise, in all but one at 10 times, and in all but five at 5 times.
- A usable pair may hold mostly noise. If only such pairs join a dish or a cluster to the rest, or close the odd loops, the gains that they decide are as wrong as they are, and no misfit need show it. Heavy noise can also leave several locally best fits. The search starts from the brightest pairs, and isn't sure to find the best.

A misfit isn't an error bar. A dish with few pairs fits well whatever it measures, and its partners can get the blame. In 3,000 simulations each, with two broken dishes and a tenth of the pairs flagged, exactly those two were listed in 89% of the runs with 8 dishes, 99.6% with 12, and all of them with 16, 24 or 64. With one broken dish among 64 and nine pairs in ten flagged, it got a correction in 3% of the runs.

**For a large array, set `min_partners` to 4.** A dish's *partners* are the other dishes with which it shares a usable pair. A dish with fewer than `min_partners` of them, not counting faulty or left-out ones, is left out. It's unsolved as `:too_few_partners`, as is a dish that's only linked through left-out ones. A dish with no chain to the reference at all is still `:no_chain`.

The rule only counts pairs, so it can't catch a broken dish that has enough partners and happens to fit them, or a fault that looks just like a gain. Nor does it stop a sound dish from being blamed, and it leaves out sound dishes as readily as dead ones. In 3,000 simulations each, a dead dish among 64 was trusted every time with one pair left, in 9% of the runs with two, and in 0.7% with three. A setting of 4 stopped all of those, but not the one run in which it fitted four pairs. With nine pairs in ten flagged, that setting cost about ten dishes, and in a sixth of the runs the reference, and so all of them.

**To keep dishes through stray interference, set `max_residual`** to about five times the root-mean-square noise of a corrected measurement. Without it, a wild value costs one of its two dishes. With it, a usable measurement between two solved dishes is an *outlier* if its residual is larger than that. A borderline one that keeps going in and out of the fit stays out. An outlier counts as missing for gains, misfits, chains, odd loops and partners, and stays an outlier if that leaves a dish unsolved. It keeps its own flags, and is still corrected if both of its dishes are solved.

At most a quarter of a solved dish's usable measurements with solved dishes may be outliers. A dish that would need more is faulty. Its misfit counts all of its measurements, and may be under `max_misfit`. A faulty dish's measurements are never outliers, and there are none at all if the reference is faulty.

If the setting is too low, good measurements become outliers, and then sound dishes become faulty. With 64 dishes, twice the noise cost 2% of the measurements, and 1.2 times the noise cost 20 dishes. At the noise or below, the reference is found faulty or the call fails with `:poor_fit`. If it's too high, interference under it stays in the fit, and can still cost a dish.

**With few pairs, the majority is believed, and it can be wrong.** If a fit of all the measurements keeps to both limits, it stands, so a `max_residual` over every residual changes nothing, with one exception. That fit is given up if it hasn't settled after 200 rounds and rough gains make some value over 30 times as large as the limit allows, or 1,000 times on a faint pair. If it doesn't stand, each dish starts from the gain that most of its partners agree on, and the measurements that disagree are the first to go. The dish that's furthest over its quarter is blamed first. So:
- A dish with fewer than four measurements can't lose any, and one wild value still costs a dish.
- A wild value that no other pair contradicts, such as the only link to a dish or a cluster, goes unnoticed and spoils their gains. Of two such links that disagree, or two odd loops, the wild one may be believed.
- The search isn't sure to find the answer with the fewest outliers. When dishes have only about six partners, it sometimes blames a sound one.
- Under an extended source, only the pairs above the noise can outvote a wild value. In 8,000 rings, grids and three-armed arrays of 24 to 32 dishes, one wild value cost a good measurement, a dish or the call in 0.6%.

In 3,000 simulations each, with 5% of a full array's pairs hit, every dish was solved and just the hits were outliers in 93% to 95% of the runs with 9 or 16 dishes, where chance often takes a dish over its quarter. That rose to 98% with 24, 99.8% with 32, and all of them with 64. Two dead dishes among those 64 were also told from the hits every time.

**If you can't know which dishes are sound, set `choose_reference`.** The dishes are ranked by how many usable measurements each has, most first. Each copy of a repeated pair counts, and in a tie the lower number comes first. They're tried as the reference in that order, each afresh, and the first that comes out solved itself is chosen. The result is exactly that of a call that names it, and "the reference" on this page then means that dish.

- **At most five dishes are tried.** If none of those is solved, the first is chosen and no dish is solved, even if a sixth would have been.
- If a try fails, the call fails with that problem.
- The choice doesn't look for the most solved dishes. If the array is in separate clusters, it may be in a small one.

| Option | Default | |
|-|-|-|
| `reference` | 0 | The dish whose phase is zero. If it's faulty, the rest are unsolved, so name another or set `choose_reference`. |
| `max_misfit` | 0.3 | Keep it above the noise's share of a measurement. Raise it for faint sources, and lower it to catch milder faults. |
| `tolerance` | 1e-9 | How near to its best value each gain should be, as a share of itself. The search estimates that, and has been seen to miss by about twice as much. |
| `max_rounds` | 100,000 | A full array needs about 20, and a long thin chain of pairs may need more than the default. So may an array that hangs on a few faint pairs, even without noise. |
| `min_partners` | 0 | How many partners a dish needs. 0 leaves no dish out. The reference gets no exception, so choose one that has many. |
| `max_residual` | infinity | The largest size of residual to accept, in the fluxes' units. It has to be over zero. Infinity sets no measurement aside. |
| `choose_reference` | false | Whether to try up to five dishes as the reference. `reference` then plays no part, but still has to be in range. |

Both calls fail with a `Problem` that prints its reason. Apart from bad input, that's `:poor_fit` if half of the dishes in the first fit would be faulty, `:not_settled` if the rounds run out, and `:out_of_range` if 64-bit floats can't hold the numbers. NOTES.md has the finer rules.

## Speed
Both the sum over sources and the dish-by-dish updates are vector code. bench/observation.stet times two whole observations, with a prediction and 8 sets of measurements at each frequency. Each set has noise, flags and two faulty dishes. These are its times for a call, on four cores of an AMD EPYC with AVX-512. To time your own machine, run `stet build bench/observation.stet -o tmp/observation`, and then `tmp/observation`.

| | `predict` | `predict` on one core | `calibrate` |
|-|-|-|-|
| 64 dishes, 1,000 sources | 0.08 ms | 0.15 ms | 0.028 ms |
| 197 dishes, 10,000 sources | 2.9 ms | 10 ms | 0.26 ms |

That program peaks at about 10 MB. With only AVX2, `predict` takes two or three times as long, and `calibrate` up to one and a half times. bench/main.stet compares single calls with the plain version, which takes about 12 ms and 1,100 ms.

With `min_partners` at 4, `calibrate` takes up to a tenth longer. `predict` works a pair out again, on one thread, if it's far from the middle of the array for its length. With half of the dishes at a placeholder, it takes up to ten times as long. A wide array under bright sources that are tens of degrees off center can take two or three times as long.

These times for `calibrate` come from bench/main.stet, on a slower and busier Intel Xeon. The hits are from 10 to 1e6 on a signal of about 10. Other sizes, up to 1e150, took at most 1.7 times as long.

| | Clean, without `max_residual` | Clean, with it | 5% of the pairs hit | And two faulty dishes |
|-|-|-|-|-|
| 64 dishes | 0.031 ms | 0.047 ms | 1.3 ms | 3.3 ms |
| 197 dishes | 0.46 ms | 0.80 ms | 13 ms | 47 ms |

Under an extended source, a call may make two fits, and need a thousand rounds or more. With 64 dishes on the Xeon, a ring takes 5 ms, or 7 ms with `max_residual`, and a core with a dead dish takes 0.08 ms. With 4,096 dishes and one dead, a call took 6 s.

Each faulty dish starts the search for outliers again, which adds 10 to 15 ms with 197 dishes. So a `max_residual` that's too low can take a third of a second there.

With `choose_reference`, a call whose first dish is solved takes up to a fifth longer than one that names it, or 1.5 times as long with 31 copies of each pair. A try that finds its reference faulty can cost several ordinary calls. With the first four dishes dead, a call on the EPYC took 0.6 ms with 64 dishes, 2.3 ms with 197 and 4.4 s with 4,096.

`calibrate` runs on the calling thread, so give separate frequencies to separate threads if you have cores to spare. It's fastest when the measurements come as (0, 1), (0, 2) and so on, with bad ones flagged and not left out.

It has two solvers, and chooses for itself. The quick one needs at least 16 dishes, with a good share of their pairs and more signal than noise. It does most of its rounds in 32-bit floats, so fluxes and measurements should be between about 1e-7 and 1e15, and it corrects its answer in 64-bit ones. Anything else goes to the general solver, which takes three to eight times as long on a full array. So does a `max_rounds` under 200 or a `tolerance` under 1e-12.

Memory grows with the square of the number of dishes. A run with 4,096 dishes and 2,000 sources took 1 s and 1.0 GB. With `max_residual` and 5% of the pairs hit, that many dishes took 27 s and 3 GB on the Xeon. Without it, flag strong interference first: an unflagged value 100,000 times too large is isolated, but can use up `max_rounds` on the way, which takes about half a second for each such value with 197 dishes.

**With thousands of dishes, a call can take a minute or more** if there are dead dishes under `max_residual`, or a wild value without it.

## What's proved
These are about the public `calibrate`, whichever solver it uses. The claims are in dishcal.stet, proved.stet and core/ranking.stet.

A measurement is *usable* if it isn't flagged, joins two different dishes, isn't zero, and should see over 1e-4 of the total flux. A *chain* is a path of usable pairs from a dish to the reference. An *odd loop* is a closed path with an odd number of pairs, such as a triangle.

**Flagged measurements**
- If a call returns a result, changing, adding or removing flagged measurements changes no verdict and no gain, by even a bit, and leaves the same reference and the same outliers. Nor can it make the call fail or panic, whatever they hold, as long as their dishes exist.
- Every measurement comes back in its place, with its own dishes and exactly its own flags.

**The reference**
- Every result names a dish that exists, which is `reference` unless `choose_reference` is on.
- A result is the same, to the bit, as that of a call with `choose_reference` off and that dish as `reference`.
- The dishes to try are the five that rank highest by their usable measurements, in order, or all of them if there are fewer.
- The chosen dish is the first of those that comes out solved when it's the reference. If none does, it's the one that ranks highest.
- If a try fails before a dish has been chosen, the call fails with that problem. Good input fails in no other way.

**Outliers,** in every result
- A usable measurement between two solved dishes is an outlier if its residual is over `max_residual`.
- At most a quarter of a solved dish's usable measurements with solved dishes are outliers.
- An outlier is usable, and neither of its dishes is faulty. There are none if `max_residual` is infinite.
- `outliers()` lists just the places of those that say they're outliers, in rising order.

**Chains,** in every result
- A dish with no chain is in `unsolved()`, as `:no_chain`, and has no correction.
- If each of a dish's chains needs an outlier or passes through a faulty dish, it's either `:no_chain` or faulty itself.
- A dish that has a chain with no outlier and no faulty dish on it is never `:no_chain`. It's `:too_few_partners` exactly if `min_partners` leaves out that dish, or a dish on each such chain.
- The dishes that remain are all solved if their usable pairs with each other, without the outliers, have an odd loop. Otherwise they're all `:ambiguous`.
- If every pair has a usable measurement that isn't an outlier, each dish is either solved or faulty. That needs a reference that isn't faulty, and enough dishes that aren't: at least three, and more than `min_partners`.

**Partners,** in every result, with outliers counted as missing
- Every solved dish has at least `min_partners` solved partners.
- No dish is left out needlessly. Those that are kept are the largest group with no faulty dish in which each has that many partners. With `min_partners` at 0, no dish is `:too_few_partners`.

**Values,** in every result
- A measurement has a corrected value exactly when both of its dishes were solved. That's its own value times its first dish's correction and the conjugate of its second's, and its residual is that minus its own pair's prediction.
- A correction times its gain is 1 to about 14 digits, for gains from 1e-12 to 1e12.
- A solved dish's reported misfit is under `max_misfit`. Without `max_residual`, a faulty dish's isn't.

**Failures**
- A call with a bad measurement or option never returns a result, and a failure only names one that's really bad. Good input can only fail with `:poor_fit`, `:not_settled` or `:out_of_range`.
- No call runs forever.

### Where the proofs stop
- They don't say that a gain or a misfit has the right value, and so they don't say which dishes are faulty. A version that always blamed the reference, or always failed with `:not_settled`, would keep them all.
- They don't say that an outlier deserves to be one, or that outliers and faulty dishes have no effect on the gains.
- They don't say that the solvers, or the search for outliers, never panic.
- They don't say that the predictions are right. They take them as `Prediction.at` gives them, both for residuals and to tell which pairs are usable.

## What's checked on every call
- That the gains have settled, and that none is zero or infinite. Otherwise the call fails. Settling is an estimate: the steps have to be small, and a second search from a nudged start has to end in the same place.
- That the quick solver is right about which dishes are linked, and that they have an odd loop. Otherwise the general solver decides. The rules about chains rest on the proofs of that check and of the general solver's search for chains.

## What's only tested
- **Corrections match the plain version's to one part in a million,** with the default tolerance and however faint the usable pairs, and the reference, verdicts and outliers are the same. The plain version (tests/plain.stet) takes a sine for each pair and source, follows the general solver's method one number at a time, and shares no code with the package. The two are compared on random arrays with noise, flags, faults, wild values, faint pairs, extended sources, any `min_partners` and a range of `max_residual`, and at both sizes in the table on the real vector instructions. The two may differ in these cases:
  - Noise keeps a search from settling, or a misfit or a residual is within rounding of its limit. Rounding can then decide what's set aside.
  - Wild values are over about 1e60, where the plain version can overflow.
  - Phases are very large. Both versions round one to about 1e-16 of its size, and on the faintest pairs that reaches one part in a million at about 100,000 turns.
- That the quick solver finds the general one's gains, and gives up on arrays that don't suit it.
- That textbook StEFCal finds the same corrections, on random arrays without faults and on the full-size ones with them. Faults can leave several locally best fits, and then StEFCal may end at a different one. Neither method is sure to find the best.
- The predictions, that no dish's position spoils another pair's, and that the number of cores changes no answer.
- That the true gains are found, that the right dishes are set aside, and that the rest then come out just as if those had been flagged.
- That under an extended source, a sound array with mild noise gets gains near the true ones, with any reference and order. And that one dead or scrambled dish is the only faulty one, in a large array whose pairs are all well above the noise.
- That a `max_residual` over every usable measurement's residual changes nothing, if no dish is faulty, apart from the exception above.
- That flagging the outliers and the faulty dishes' measurements, and calling again without `max_residual`, solves the same dishes with the same gains.
- That the right measurements are outliers, that one within the limit only stays out if it's borderline, and that a faulty reference leaves none.
- That gains which only faint pairs tie down are within the tolerance, or else the call fails.
- That too few rounds give a failure and never other gains, if no dish is faulty. With faults among 16 or more dishes, that they never get a dish blamed whose measurements are all good.
- That bad input is refused with the same problem whether `choose_reference` is on or off.
- That a left-out dish's pairs play no part in a later fit.
- That `:poor_fit` comes at half of the dishes in the first fit.
- That good input gives a result, and that values of any size give no panic, and no correction that leaves large residuals.
- That `predict` refuses bad input.

All of the test data is simulated.
