# Reviews

## 2027-01-08, at 8d59b9e

I called the package from programs of my own, mostly on input built from known gains.

- **No bug found:** 2,400 runs on bands, rings, clusters and sparse arrays with `max_residual`, clean or with one wild value. 40,000 calls with 0 to 20 dishes, values from 1e-160 to 1e152, NaN under flags, repeats and extreme options gave no panic, and each result was that of naming its reference. Loose tolerances were kept. `choose_reference` took at most about 1.6 times as long as naming the dish, with up to 1,000 copies of each pair.
- **Two bugs found,** both under an extended source, where short pairs see 30 to 100 times as much as long ones.

### The input for both bugs
There are 64 dishes, and the frequency is 299,792,458 Hz. The first C dishes are a core: dish d is at (0, 15 d, 0). Each later dish d is at (100 (d - C + 1), 0, 0). There are 100 sources of flux F at l = k / 10,000 and m = 0, for k from 0 to 99, and one of flux 1 at (0, 0). So two core dishes should see 100 F + 1, and every other pair should see 1.

Each pair (p, q) with p < q comes once, unflagged. It measures exactly `prediction.at(p, q)`, unless it has dish 1, which is the only broken dish. Below, x is the number of dish 1's partner. The options have their defaults.

### Bug 1: one dead dish gets many sound dishes called faulty, or fails the call
**Input:** C = 48 and F = 0.49. Dish 1 gives only noise: each of its pairs measures exp(i x²).

**Right answer:** dish 1 is faulty, and the other 63 have gain 1. Their pairs with each other are perfect, and SPEC.md says that the faulty dishes are isolated. README.md warns of wrong blame only where pairs are few, and here none is missing. Flagging dish 1's pairs solves all 63, and so does a `max_residual` of 0.1.

**What it did:** `faulty()` is dish 1 and all 16 of dishes 48 to 63. Dish 63's misfit is given as 0.99. `min_partners` at 4 with `choose_reference` changes nothing.
- With `reference` at 63, seven sound dishes are faulty and no dish is solved. Dish 1 isn't among the faulty.
- With the dishes numbered in reverse, `choose_reference` solves no dish.
- With C = 32 and F = 0.29, the call fails with `:poor_fit`. With C = 3 and F = 0.49, it does so after 25 s.
- With F = 0.99, the plain version also blames 17 dishes, so comparing with it doesn't show this.

It isn't peculiar to that layout. I drew arrays with 45 dishes in a core (normal, with a deviation of 300 m) and 19 outside (2 km), at 1.4 GHz with noise of 0.01. The sky was a point of flux 1 and a Gaussian patch of flux 100, with a deviation of 1e-4 in l and m. One dead core dish cost up to eight sound ones, in 9 of 20 arrays.

### Bug 2: a dish with scrambled phases is trusted, and spoils a sound dish's gain by 31%
**Input:** C = 2 and F = 0.29. Each of dish 1's pairs measures its prediction times exp(i x²).

**Right answer:** dish 1 is faulty, and the other 63 have gain 1. No gain explains dish 1's 62 long pairs, and dish 0's 62 pairs with sound dishes are perfect. Rule 4 in NOTES.md says that a dish which fits too badly gets no correction and spoils no other's. A `max_residual` of 0.1 gives that answer.

**What it did:** all 64 dishes are solved, with no warning, even with `min_partners` at 4. Dish 1 has gain 0.74 and a misfit of 0.285. Dish 0 has gain 1.31 and a misfit of 0.08. With F = 0.99, dish 0's gain is 1.32 and the misfits are only 0.09 and 0.025. These misfits may well be what README.md defines, but its warning is about dishes with few pairs, and this one has all 63.

In the drawn arrays above, with a patch whose deviation is 1e-3, a core dish whose phases were off by up to 2 radians was trusted in 7 of 20.

### Known gaps, for the owner to decide
README.md or NOTES.md names each of these. I tried them with one source of flux 10 at (0, 0).

- **Five dishes that give only zeros defeat `choose_reference`, wherever they're numbered.** Take 64 dishes, of which 59 to 63 give unflagged zeros, and flag the pairs (d, d + 1) among the rest. The dead dishes then rank highest. With the option on, the result names dish 59 and solves nothing. With it off, 59 dishes are solved. This is NOTES.md's second open question.
- **`choose_reference` can choose a tiny cluster.** If dishes 0 to 2 have 31 copies of each of their pairs and none with the other 61, those three are solved and the 61 aren't.
- **With `max_residual`, dead dishes make a large array slow.** With 2,048 dishes, of which every 50th gives noise, a call took 71 s. The same verdicts took 1.8 s without the option, and with it and those dishes flagged, a call took 0.3 s.
- **A wild value on a dish's only pair is believed.** One that's 100 times too large gives gain 100 and a misfit of 0, even with `max_residual`. `min_partners` at 4 stops that, but it's off by default.
