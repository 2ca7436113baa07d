# dishcal

Every pair of dishes in a radio telescope measures a complex number, which both dishes' electronics distort. This Stet package takes those measurements and a list of known sky sources, and works out each dish's gain and phase error. It returns the corrected measurements, the errors that remain, and the dishes that fit too badly to trust. It reaches nothing outside itself.

## Calibrating an array
Add the package to your program with `stet add PATH/TO/THIS/FOLDER radio/dishcal`. Then put this in src/main.stet, and run it with `stet run`.

```stet
import radio/dishcal { Complex, Measurement, Options, Position, Source }

fn main() {
  dishes = [0.0, 30.0, 110.0, 250.0].map(u => Position { u, v: 0.0, w: 0.0 })
  sources = [Source { l: 0.0, m: 0.0, flux: 10.0 }]
  measurements = [
    Measurement { first: 0, second: 1, value: Complex { re: 20.0, im: 0.0 } },
    Measurement { first: 0, second: 2, value: Complex { re: 0.0, im: -10.0 } },
    Measurement { first: 1, second: 2, value: Complex { re: 0.0, im: -20.0 } },
    Measurement { first: 2, second: 3, value: Complex { re: 1e9, im: 0.0 }, flags: 4 },
  ]

  prediction = dishcal.predict(dishes, sources, 1.4e9)
  result = dishcal.calibrate(prediction, measurements, Options { reference: 0 })

  for dish, verdict in result.dishes {
    if verdict is :solved(solution) {
      (gain, phase) = (solution.gain.amplitude(), solution.gain.phase().to_degrees())
      Console.print("dish {dish}: gain {gain.to_fixed(1)} at {phase.to_fixed(0)} degrees")
    }
  }

  Console.print("faulty: {result.faulty()}, unsolved: {result.unsolved()}")
}
```
```text
dish 0: gain 1.0 at 0 degrees
dish 1: gain 2.0 at 0 degrees
dish 2: gain 1.0 at 90 degrees
faulty: [], unsolved: [3]
```

Dish 3 is unsolved because its only measurement is flagged. demo/main.stet is a larger example, with noise and a broken dish, which you can run from this folder with `stet run demo/main.stet`.

**`predict(dishes, sources, frequency)`** works out what each pair should see. Positions are (u, v, w) in meters, with w toward the center of the field, and the frequency is in hertz. A source is a point at the direction cosines (l, m). The pair (p, q) sees the sum of `flux * exp(-2 pi i (u l + v m + w (n - 1)))`, where (u, v, w) is p's position minus q's, in wavelengths. If your correlator has the opposite sign, negate the positions. Absent dishes may have any finite placeholder position, if you flag or omit their measurements.

**`calibrate(prediction, measurements, options)`** fits `measured = gain[p] * predicted * conjugate(gain[q])` by least squares, weighted so that a loud dish has no more say than a quiet one. A pair may be missing, swapped or repeated. A measurement is flagged if any bit of its `flags` is set. It's *usable* if it isn't flagged, joins two different dishes, isn't zero, and should see over 1e-4 of the total flux. Only usable measurements shape the gains.

### Reading the result
`result.dishes` has one of three verdicts for each dish.

- **`:solved(solution)`** gives its `gain`, its `correction()`, which is 1 / gain, and its `misfit`. A misfit is the root-mean-square error of the dish's pairs as a share of their size, from 0 to 1.
- **`:faulty(misfit)`** means that it fits too badly to trust. While any misfit reaches `max_misfit`, the worst dish is set aside and the rest are solved again.
- **`:unsolved(reason)`** means that its gain can't be worked out. With `:no_chain`, it has no *chain*, which is a path of usable pairs to the reference dish. With `:ambiguous`, the linked dishes have no *odd loop* of pairs, such as a triangle, so many gains fit equally well. With `:too_few_partners`, `min_partners` left it out.

`result.faulty()` and `result.unsolved()` list those dishes, and `result.reference` is the dish whose phase is zero.

`result.measurements` has each measurement in its place, with its own dishes and flags. If both dishes were solved, `corrected` has the corrected `value` and its `residual` from the prediction. `is_outlier` says whether `max_residual` set it aside, and `result.outliers()` lists those places.

Both calls can fail with a `Problem` that prints its reason. Apart from bad input, that's `:poor_fit` if half of the dishes in the first fit would be faulty, `:not_settled` if the rounds run out, and `:out_of_range` if 64-bit floats can't hold the numbers.

## Options
| Option | Default | When to set it |
|-|-|-|
| `reference` | 0 | Name a sound dish with many pairs. If it's faulty or left out, no dish is solved. |
| `choose_reference` | false | Turn it on if you can't know which dishes are sound. |
| `max_misfit` | 0.3 | Raise it for faint sources, and lower it to catch milder faults. Keep it above the noise's share of a measurement. |
| `min_partners` | 0 | Set it to 4 for a large array, so that a dish with too few pairs to check it isn't trusted. |
| `max_residual` | infinity | To keep dishes through stray interference, set it to about five times the root-mean-square noise of a corrected measurement, in the fluxes' units. |
| `tolerance` | 1e-9 | It says how near each gain should be to its best value, as a share of itself. Loosen it if you need fewer digits. |
| `max_rounds` | 100,000 | A full array needs about 20. Raise it for a long thin chain of pairs, or an array that hangs on a few faint ones. |

**`choose_reference`** ranks the dishes by their number of usable measurements, with the lower dish first in a tie. It tries up to five in that order, and chooses the first that comes out solved. The result is exactly that of a call that names that dish. `reference` then plays no part, but still has to be in range.

**`min_partners`** leaves out each dish that has too few *partners*, which are the dishes that it shares a usable pair with, unless they're faulty or left out. A dish that's only linked through left-out ones is `:too_few_partners` too.

**`max_residual`** makes a usable measurement between solved dishes an *outlier* if its residual is larger than that. An outlier counts as missing, but keeps its flags, and is still corrected if both of its dishes are solved. A dish that would lose over a quarter of its usable measurements with solved dishes is faulty, even if its misfit is under `max_misfit`.

If no dish is faulty, a `max_residual` over every usable measurement's residual changes nothing, with one exception. The search for outliers starts from rough gains, on which most of each dish's partners agree. For speed, the fit of all the measurements is given up if it hasn't settled after 200 rounds and those gains make some value over 30 times as large as the limit allows, or 1,000 times on a faint pair. We know of no clean array whose answer this changes.

## Known limits
**Few pairs, or many faults**
- A misfit isn't an error bar. A dish with few pairs fits well whatever it measures, and its partners can get the blame. Exactly the two broken dishes were found in 89% of simulations with 8 dishes, 99.6% with 12, and all with 16 or more. Heavy flagging brings the same risk to a large array.
- `min_partners` only counts pairs. It can't catch a broken dish that happens to fit enough partners, or a fault that looks just like a gain, and it doesn't keep a sound dish from being blamed. It leaves out sound dishes too: with nine pairs in ten flagged, a setting of 4 cost about ten of 64 dishes, and in a sixth of the runs the reference.
- If a quarter or more of the dishes are stuck or flip their signs, the verdicts can be wrong.
- Faults or heavy noise can leave several locally best fits, and the search isn't sure to find the best. It also only estimates that it's within `tolerance`, and has missed by about twice as much.

**Interference**
- Without `max_residual`, a wild value costs one of its two dishes, which may be the reference.
- If `max_residual` is too high, interference under it stays in the fit, and can still cost a dish. If it's too low, good measurements become outliers, and then sound dishes become faulty. Twice the noise cost 2% of the measurements, and 1.2 times cost 20 of 64 dishes. At the noise or below, the reference is found faulty or the call fails with `:poor_fit`.
- A dish with fewer than four measurements can't lose any, so one wild value still costs a dish. In a small array, chance can also take a dish over its quarter. With 5% of the pairs hit, about 6% of simulations went wrong with 9 or 16 dishes, and none with 64.
- A wild value that no other pair contradicts, such as the only link to a dish or a cluster, spoils their gains unnoticed. `min_partners` at 4 stops that for a lone dish. Of two links or odd loops that disagree, the wild one may be believed.
- The majority is believed, and with few pairs it can be wrong. The search isn't sure to find the fewest outliers, and with about six partners for each dish, it sometimes blames a sound one.

**Choosing the reference**
- If none of the five dishes is solved, the first is chosen and no dish is solved, even if a sixth would have been. If a try fails, the call fails with that problem.
- The choice doesn't look for the most solved dishes. In an array of separate clusters, it may fall in a tiny one, especially if that one's pairs are repeated, since each copy counts.

**Extended sources**

Under an extended source, short pairs see far more than long ones. So that a few bright pairs don't decide a misfit, it's also taken with the pairs *leveled* to count alike, and the larger one counts. That shapes no gain.
- A dense core often fails the whole call with `:not_settled`, even without noise, since its gains are barely tied to those of the outer dishes. One pair that's a thousand times as bright as the rest can be enough.
- Leveling has to tell the noise. That takes twelve dishes with all of their pairs, or more if some are unusable, and no more than about an eighth of them broken. Otherwise a broken dish may be trusted, or sound ones blamed.
- That can also happen to a dish with few pairs well above the noise. With the faintest pairs at five times the noise, it did in 5 of 900 simulations.
- A usable pair may hold mostly noise. If only such pairs join a dish or a cluster to the rest, or close the odd loops, the gains are as wrong as they are, and no misfit need show it.
- Only pairs above the noise can outvote a wild value. In arrays of about 30 dishes, one wild value cost a good measurement, a dish or the call in 0.6% of simulations, even with `max_residual`.

**Large arrays**
- Memory grows with the square of the number of dishes. A run with 4,096 took 1 GB, or 3 GB and half a minute with `max_residual` and 5% of the pairs hit.
- Without `max_residual`, each very wild value can use up `max_rounds`. That took half a second with 197 dishes, and two minutes with 2,048. Flag strong interference first, set `max_residual`, or lower `max_rounds`.
- With `max_residual`, each faulty dish starts the search for outliers again, so dead dishes or too low a setting are slow. With about 40 of 2,048 dishes dead, a call took over a minute. Flag the dishes that you know are dead.

## Speed
Both the sum over sources and the dish-by-dish updates are vector code. These are the times for a call with noise, flags and two faulty dishes, on four cores of an AMD EPYC with AVX-512. To time your own machine, run `stet build bench/observation.stet -o tmp/observation`, and then `tmp/observation`. bench/main.stet times the options.

| | `predict` | `calibrate` |
|-|-|-|
| 64 dishes, 1,000 sources | 0.08 ms | 0.028 ms |
| 197 dishes, 10,000 sources | 2.9 ms | 0.26 ms |

`predict` uses up to four threads. It takes two or three times as long with only AVX2, or for a wide array under bright sources far off center, and up to ten times with half of the dishes at a placeholder.

`calibrate` runs on the calling thread, so give separate frequencies to separate threads. It's fastest when the measurements come as (0, 1), (0, 2) and so on, with bad ones flagged and not left out. These things slow it down:
- With only AVX2, or with `min_partners` or `choose_reference`, it takes up to one and a half times as long. Each try that finds its reference faulty can cost several more calls.
- With `max_residual`, it takes up to twice as long on a clean array, about 40 times with 5% of the pairs hit, and 100 times with two faulty dishes too.
- Under an extended source, it can need a thousand rounds, and take over 100 times as long.
- It has two solvers, and chooses for itself. The quick one needs at least 16 dishes with a good share of their pairs, more signal than noise, values from about 1e-7 to 1e15, a `max_rounds` of at least 200 and a `tolerance` of at least 1e-12. The general one takes three to eight times as long on a full array.

## What's proved
These hold for `calibrate`, whichever solver it uses. The claims are in dishcal.stet, proved.stet and core/ranking.stet.

- **Flags.** If a call returns a result, changing, adding or removing flagged measurements changes no verdict or gain by even a bit, and leaves the same reference and outliers. Nor can it make the call fail or panic, as long as their dishes exist. Every measurement comes back in its place, with its own dishes and exactly its own flags.
- **Chains.** A dish with no chain is `:no_chain`, and has no correction. If each of its chains needs an outlier or a faulty dish, it's `:no_chain` or faulty itself. A dish with a chain that needs neither is never `:no_chain`, and it's `:too_few_partners` exactly if `min_partners` leaves out that dish, or a dish on each such chain.
- **Odd loops.** The dishes that remain are all solved if their usable pairs, without the outliers, have an odd loop. Otherwise they're all `:ambiguous`. So if every pair has a usable measurement that isn't an outlier, no dish is unsolved, as long as the dishes that aren't faulty include the reference, and number at least three and more than `min_partners`.
- **Partners.** With outliers counted as missing, every solved dish has at least `min_partners` solved partners. The dishes that are kept are the largest group with no faulty dish in which each has that many, so a setting of 0 leaves none out.
- **Values.** A measurement is corrected exactly when both of its dishes are solved. Its corrected value is its own times its first dish's correction and the conjugate of its second's, and its residual is that minus its pair's prediction. A correction times its gain is 1 to about 14 digits, for gains from 1e-12 to 1e12.
- **Misfits.** A solved dish's reported misfit is under `max_misfit`. Without `max_residual`, a faulty dish's isn't.
- **Outliers.** A usable measurement between solved dishes is an outlier if its residual is over `max_residual`, and no solved dish loses over a quarter of such measurements. An outlier is usable, and has no faulty dish. There are none without `max_residual`, and `outliers()` lists just their places, in rising order.
- **The reference.** A result names a dish that exists, which is `reference` unless `choose_reference` is on, and it's the same to the bit as that of a call that names that dish. A chosen dish is the first of the five highest in rank that comes out solved, or else the highest. A try that fails before then fails the call with its problem, and good input fails in no other way.
- **Failures.** A bad measurement or option never gives a result, and a failure only names one that's really bad. Good input can only fail with `:poor_fit`, `:not_settled` or `:out_of_range`. No call runs forever.

The proofs don't say that a prediction, a gain or a misfit has the right value, and so they don't say which dishes are faulty, or that an outlier deserves to be one. A version that always blamed the reference, or always failed with `:not_settled`, would keep them all. Nor do they rule out a panic in the solvers or the search for outliers.

Two things are checked on every call. The gains have to have settled, by an estimate, and be neither zero nor infinite, or the call fails. And the quick solver has to be right about the chains and the odd loop, or the general solver decides. The rules about chains rest on the proofs of that check and of the general solver's search for chains.

## What's only tested
All of the test data is simulated. `stet test --scripts` runs the tests, which check these things:

- **Corrections match a plain version's to one part in a million** at the default tolerance, however faint the usable pairs, with the same reference, verdicts and outliers. That version, tests/plain.stet, shares no code with the package. The two may differ where noise keeps a search from settling, a misfit or a residual is within rounding of its limit, a wild value is over about 1e60, or a faint pair's phases reach about 100,000 turns.
- The quick solver finds the general one's gains, and gives up on arrays that don't suit it. Textbook StEFCal finds them too, unless faults leave several locally best fits.
- The predictions are right wherever the other dishes stand, the number of cores changes no answer, and `predict` refuses bad input.
- The true gains are found, and the right dishes are faulty. That includes sound arrays under an extended source, and large ones with one dead or scrambled dish whose pairs are all well above the noise.
- Outliers, faulty dishes and left-out dishes play no part in the other dishes' gains.
- The right measurements are outliers, one within the limit only stays out if it keeps going in and out of the fit, and a faulty reference leaves none. A `max_residual` over every residual changes nothing, as described above.
- Gains that only faint pairs tie down are within the tolerance, or else the call fails. With no faulty dish, too few rounds give a failure and never other gains. With faults among 16 or more dishes, they never get a dish blamed whose measurements are all good.
- `:poor_fit` comes at half of the dishes in the first fit, and bad input gets the same problem with `choose_reference` on or off.
- Good input gives a result. Values of any size give no panic, and no correction that leaves large residuals.

NOTES.md has the finer rules, and AGENTS.md has a map of the code.
