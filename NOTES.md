# Notes

## Rules that must always hold
Here and below, the reference is the dish that the result names. Calling again means with that dish as `reference`, and `choose_reference` off.

1. What's in a flagged measurement, or whether it's there at all, never changes the reference, any dish's correction or verdict, or which measurements are outliers. It never makes a call fail, as long as its dishes exist.
2. Every measurement comes back in its place, with its own pair of dishes and exactly its own flags. Its corrected value comes from its own value and its own two dishes' gains, and its residual from its own pair's prediction.
3. A dish with no chain of usable pairs to the reference is unsolved, and gets no correction. A chain through a faulty dish or an outlier doesn't count. A dish that has one with no left-out dish on it is solved, unless the pairs among such dishes have no odd loop.
4. A dish that fits too badly is never given a correction, and doesn't spoil the other dishes' corrections. Flagging the outliers and the faulty dishes' measurements, and calling again without `max_residual`, solves the same dishes with the same gains, to one part in a million at the default tolerance.
5. With the default tolerance, corrections match the plain version's to within one part in a million, however faint the usable pairs. There are three exceptions. Rounding can decide what's set aside if noise keeps a search from settling, or a misfit or a residual is within rounding of its limit. The plain version can overflow on wild values over about 1e60. And both versions round very large phases, which on the faintest pairs reaches one part in a million at about 100,000 turns.
6. A call that can't find the answer says so. It never returns a gain that's zero, infinite or still moving.
7. Where one dish stands never spoils the prediction for two others.
8. Every solved dish has at least `min_partners` solved partners.
9. No measurement that shaped the gains has a residual over `max_residual`, and at most a quarter of a solved dish's usable measurements with solved dishes are outliers.
10. An outlier is usable, and neither of its dishes is faulty. There are none if the reference is faulty, or `max_residual` is infinite.
11. Without `choose_reference`, the result names `reference`. With it, the chosen dish is solved unless none of those tried would be, and calling again gives exactly the same result.
12. On a sound array with mild noise, solved gains are near the true ones, up to a common phase, whatever the reference and the order of the measurements.
13. Under an extended source, in a large array whose pairs are all usable and well above the noise, one dead or scrambled dish is faulty, and no other is.
14. If a call finds no faulty dish, a `max_residual` that's above every usable measurement's residual changes no verdict or gain, beyond the tolerance, and gives no outlier. There's one exception, for speed. The fit of all the measurements is given up if it hasn't settled after 200 rounds and the rough gains make some value over 30 times as large as the limit allows, or 1,000 times on a faint pair.

## Other rules
**Input**
- A pair has one number: one polarization, at one frequency and one moment. There are no weights.
- A measurement or a prediction under about 1e-154 counts as zero. A dish that gives only zeros is unsolved, and one that gives only noise is faulty.
- An unflagged value that's NaN, infinite or over about 1e154 fails the call.
- A flux may be negative, and the total flux is the sum of their sizes. With no sources, every dish is unsolved.

**Partners**
- Repeated and swapped pairs count as one partner.
- Dishes are left out at the start, and again after each faulty dish is set aside, until all that remain have `min_partners`. A faulty dish stays faulty, and a left-out one never counts as faulty.

**Faulty dishes**
- Dishes whose misfits are within a millionth of the worst are tied. The one with the lowest number is set aside, but never the reference while another is tied with it.
- Once the reference is found faulty, no more dishes are examined, and the rest have no chain. So a wrong list of sources ends either that way or in `:poor_fit`.
- A faulty dish's misfit is right to about six decimal places, however tight the tolerance. If the search that blamed it ran out of rounds, it's the misfit at that point, which can be off in the third place, or by more if `max_rounds` is small.

**Settling**
- The search whose gains are returned has to settle, as does each whose residuals decide the outliers. Any other that runs out of rounds can still show a dish to be faulty, if its last steps were under 1%. Otherwise the call fails with `:not_settled`. So `max_rounds` can decide which of a wild value's two dishes is blamed.
- Gains are too loosely tied down to settle when the only pairs that join two clusters, or close an odd loop, are a few hundred times fainter than the rest, and sooner in a large array.

**Leveling**
- Pairs are leveled when most of some dish's pairs should see under a fifth of what the array's brightest does. A leveled pair fades out if it should see under 20 times the noise, and isn't a dish's brightest.
- Whether to level, and the noise, are worked out afresh for each fit, from the usable pairs among its dishes. Copies of a pair count once for both.
- The noise is a median over loops of four dishes, each of which is followed by its brightest partner that's left. So a leveled misfit can depend a little on how the dishes are numbered. With fewer than nine such loops, there's no leveled fit.
- The leveled fit is judged first. If it shows a faulty dish, the worst dish and its misfit come from that fit alone.

**Outliers**
- A measurement that's within `max_residual` is only an outlier if it has been let back in twice and gone out again. Each copy of a repeated pair is judged by itself.
- An outlier stays one if that leaves one of its dishes unsolved. With no residual, it keeps the standing that it had when that dish last had a gain, which may have been a rough one.
- The dish that's furthest over its quarter is blamed first, and the rest are judged afresh without it. In a tie, the reference is spared, and then the worst misfit goes. If that dish disagrees with more than half of its measurements, it goes before any fit. Otherwise one that reaches `max_misfit` without its outliers goes first.
- A faulty dish's misfit counts the measurements that it would have lost. If there are any, it's taken against its partners' rough gains, so it's only a guide.
