# Reviews

Bugs 1 to 4 below have since been mended, as has the ranking of dishes that give only zeros.

## 2027-01-08, at 8d59b9e

I called the package from programs of my own, mostly on input built from known gains.

- **No bug found:** 2,400 runs on bands, rings, clusters and sparse arrays with `max_residual`, clean or with one wild value. 40,000 calls with 0 to 20 dishes, values from 1e-160 to 1e152, NaN under flags, repeats and extreme options gave no panic, and each result was that of naming its reference. Loose tolerances were kept. `choose_reference` took at most about 1.6 times as long as naming the dish, with up to 1,000 copies of each pair.
- **Two bugs found,** both under an extended source, where short pairs see 30 to 100 times as much as long ones.

### The input for both bugs
There are 64 dishes, and the frequency is 299,792,458 Hz. The first C dishes are a core: dish d is at (0, 15 d, 0). Each later dish d is at (100 (d - C + 1), 0, 0). There are 100 sources of flux F at l = k / 10,000 and m = 0, for k from 0 to 99, and one of flux 1 at (0, 0). So two core dishes should see 100 F + 1, and every other pair should see 1.

Each pair (p, q) with p < q comes once, unflagged. It measures exactly `prediction.at(p, q)`, unless it has dish 1, which is the only broken dish. Below, x is the number of dish 1's partner. The options have their defaults.

### Bug 1: one dead dish gets many sound dishes called faulty, or fails the call
**Input:** C = 48 and F = 0.49. Dish 1 gives only noise: each of its pairs measures exp(i x²).

**Right answer:** dish 1 is faulty, and the other 63 have gain 1. Their pairs with each other are perfect, and SPEC.md says that the faulty dishes are isolated. README.md warns of wrong blame only where pairs are few, and here none is missing. Flagging dish 1's pairs solves all 63, and so does a `max_residual` of 0.1.

**What it did:** `faulty()` is dish 1 and all 16 of dishes 48 to 63. Dish 63's misfit is given as 0.99. `min_partners` at 4 with `choose_reference` changes nothing.
- With `reference` at 63, seven sound dishes are faulty and no dish is solved. Dish 1 isn't among the faulty.
- With the dishes numbered in reverse, `choose_reference` solves no dish.
- With C = 32 and F = 0.29, the call fails with `:poor_fit`. With C = 3 and F = 0.49, it does so after 25 s.
- With F = 0.99, the plain version also blames 17 dishes, so comparing with it doesn't show this.

It isn't peculiar to that layout. I drew arrays with 45 dishes in a core (normal, with a deviation of 300 m) and 19 outside (2 km), at 1.4 GHz with noise of 0.01. The sky was a point of flux 1 and a Gaussian patch of flux 100, with a deviation of 1e-4 in l and m. One dead core dish cost up to eight sound ones, in 9 of 20 arrays.

### Bug 2: a dish with scrambled phases is trusted, and spoils a sound dish's gain by 31%
**Input:** C = 2 and F = 0.29. Each of dish 1's pairs measures its prediction times exp(i x²).

**Right answer:** dish 1 is faulty, and the other 63 have gain 1. No gain explains dish 1's 62 long pairs, and dish 0's 62 pairs with sound dishes are perfect. Rule 4 in NOTES.md says that a dish which fits too badly gets no correction and spoils no other's. A `max_residual` of 0.1 gives that answer.

**What it did:** all 64 dishes are solved, with no warning, even with `min_partners` at 4. Dish 1 has gain 0.74 and a misfit of 0.285. Dish 0 has gain 1.31 and a misfit of 0.08. With F = 0.99, dish 0's gain is 1.32 and the misfits are only 0.09 and 0.025. These misfits may well be what README.md defines, but its warning is about dishes with few pairs, and this one has all 63.

In the drawn arrays above, with a patch whose deviation is 1e-3, a core dish whose phases were off by up to 2 radians was trusted in 7 of 20.

### Known gaps, for the owner to decide
README.md or NOTES.md names each of these. I tried them with one source of flux 10 at (0, 0).

- **Five dishes that give only zeros defeat `choose_reference`, wherever they're numbered.** Take 64 dishes, of which 59 to 63 give unflagged zeros, and flag the pairs (d, d + 1) among the rest. The dead dishes then rank highest. With the option on, the result names dish 59 and solves nothing. With it off, 59 dishes are solved. This is NOTES.md's second open question.
- **`choose_reference` can choose a tiny cluster.** If dishes 0 to 2 have 31 copies of each of their pairs and none with the other 61, those three are solved and the 61 aren't.
- **With `max_residual`, dead dishes make a large array slow.** With 2,048 dishes, of which every 50th gives noise, a call took 71 s. The same verdicts took 1.8 s without the option, and with it and those dishes flagged, a call took 0.3 s.
- **A wild value on a dish's only pair is believed.** One that's 100 times too large gives gain 100 and a misfit of 0, even with `max_residual`. `min_partners` at 4 stops that, but it's off by default.

## 2027-01-08, at 104649a

The last review broke dishes under an extended source. This one looked at `predict`, at interference that has a pattern, and at extended sources with noise and no broken dish. The code hasn't changed, so bugs 1 and 2 are still open.

- **No bug found:** `predict` matched a separate sum to 5e-12 of the total flux, with up to 20,000 sources of either sign all over the sky. Under point sources, `max_residual` found just the hits in all of 1,350 arrays of 16 to 197 dishes. Up to 24% of each dish's pairs were hit, at random, on the short pairs, around the reference, or by one transmitter. About 1,100 more arrays had wild values, unevenly repeated pairs, one spoiled copy of every pair, or up to 40% of their dishes broken in seven ways. Nine of those got wrong verdicts, all with a quarter or more of the dishes stuck or flipping signs. README.md's example works from another project.
- **Two more bugs found,** both on sound arrays with only mild noise. The plain version gives the same wrong answers, so comparing with it shows neither.

### The input for bugs 3 and 4
N dishes stand in a ring: dish d is at (R cos(2 pi d / N), R sin(2 pi d / N), 0). The frequency is 299,792,458 Hz. The sky is a Gaussian patch of 441 sources. For j and k from -10 to 10, one is at l = j / 10,000 and m = k / 10,000, with flux exp(-(j² + k²) / 18). That's 56.5 in all.

Every true gain is 1. Each pair (p, q) with p < q comes once, unflagged, in the order (0, 1), (0, 2) and so on. It measures `prediction.at(p, q)` plus the noise S exp(i (p² + q³)). The options have their defaults unless they're named.

### Bug 3: every dish is solved, with phases that are wrong by up to 180 degrees
**Input:** N = 32, R = 3,000 and S = 0.1. Neighbours should see about 30, so the noise is 0.3% of that.

**Right answer:** every gain is near 1. The same measurements in reverse order give that: each gain is within 1.4% of 1, no misfit is over 0.007, and no usable pair's residual is over 0.14. README.md says that the gains are a least-squares fit, and `calibrate`'s comment says that the measurements may come in any order. README.md's warning about several locally best fits speaks of faults, and there's none here.

**What it did:** all 32 dishes are solved, and none is faulty. Dish d has a phase of about -11.25 d degrees, which is a whole turn around the ring, so dish 16's correction has the wrong sign. The misfits are 0.20, which is under the limit, and residuals reach 6.1.
- `min_partners` at 4 with `choose_reference` changes nothing. Seven of the 32 choices of `reference` give such an answer.
- With `max_residual` at 0.5, the sound dish 5 is called faulty.
- With drawn gains and normal noise of the same size, 20 of 100 runs had such phases, as did 31 of 100 with N = 64 and S = 1. With N = 64, R = 6,000 and S = 0.5, sound dishes were called faulty in 27 of 100.

### Bug 4: the advised `max_residual` fails a clean array, or gets a sound dish called faulty
**Input:** N = 64, R = 4,000 and S = 0.01. `max_residual` is 0.05, which is five times the noise, as README.md advises.

**Right answer:** all 64 dishes are solved, with no outlier. That's the answer without the option, where each gain is within 0.07% of 1 and no usable pair's residual is over 0.014. So nothing needs to be set aside. Each dish has at least 16 partners, so README.md's warning about six doesn't apply.

**What it did:** the call fails with `:not_settled`.
- With N = 128 and R = 10,000, it fails that way after about 20 s, and also with the limit at ten times the noise. Without the option, all 128 are solved in 0.01 s.
- With N = 32 and R = 4,000, the sound dish 23 is called faulty, with a misfit of 0.006, and six good measurements are outliers. The worst gain is 1.9% off, against 0.3% without the option. Dishes have only six to nine partners here.

It isn't peculiar to that layout or sky. Of 25 drawn Y-shaped arrays under a Gaussian patch, each solved without the option and with every usable pair within the limit, four failed and five got outliers. In one of 30 rings under a uniform disk, the sound reference was called faulty and nothing was solved.

### Known gaps, for the owner to decide
- **A dense core under a Gaussian patch often fails with `:not_settled`, even with perfect measurements.** NOTES.md allows that for gains that are barely tied down, but it isn't rare. I drew 30 arrays of 27 or 64 dishes at 1.4 GHz, with 70% in a core (a deviation of 300 m) and the rest outside (2 km), under a patch with a deviation from 5e-5 to 1.3e-3. At least 19 failed without any noise. One bright pair is enough: take the earlier review's sky with F = 10, dishes 0 to 61 at (100 (d + 1), 0, 0), dish 62 at (0, 0, 0) and dish 63 at (0, 15, 0). With every pair measuring exactly its prediction, the call fails, so the other 62 get no gains either.
- **Without `max_residual`, one wild value can take minutes in a large array.** README.md gives half a second for 197 dishes. With every pair measuring its prediction of 10, except (5, 9) at 1e6, a call took 18 s with 1,024 dishes and 127 s with 2,048. The latter gave the same verdicts in 8 s with `max_rounds` at 1,000, and took 3 s with `max_residual` at 1.
