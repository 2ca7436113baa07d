# Notes

## Rules that must always hold
Here and below, the reference is the dish that the result names. Calling again means with that dish as `reference`, and `choose_reference` off.

1. What's in a flagged measurement, or whether it's there at all, never changes the reference, any dish's correction or verdict, or which measurements are outliers, and never makes a call fail.
2. Every measurement comes back in its place, with its own pair of dishes and exactly its own flags.
3. A dish with no usable chain of pairs to the reference dish is reported as unsolved, and gets no correction. A chain through a faulty dish or an outlier doesn't count.
4. A dish that fits too badly is never given a correction, and doesn't spoil the other dishes' corrections.
5. With the default tolerance, corrections match the plain version's to within one part in a million, however faint the usable pairs. There are three exceptions. Rounding can decide what's set aside if noise keeps a search from settling, or a misfit or a residual is within rounding of its limit. The plain version can overflow on wild values over about 1e60. And both versions round very large phases, which on the faintest pairs reaches one part in a million at about 100,000 turns.
6. A call that can't find the answer says so. It never returns a gain that's zero, infinite or still moving.
7. A dish that has a chain with no faulty or left-out dish on it is solved, unless the pairs among such dishes have no odd loop.
8. A corrected value comes from its own measurement and its own two dishes' gains, and its residual from its own pair's prediction.
9. Where one dish stands never spoils the prediction for two others.
10. Every solved dish has at least `min_partners` solved partners.
11. Flagging the outliers and the faulty dishes' measurements, and calling again without `max_residual`, solves the same dishes with the same gains, to one part in a million at the default tolerance.
12. No measurement that shaped the gains has a residual over `max_residual`.
13. At most a quarter of a solved dish's usable measurements with solved dishes are outliers.
14. An outlier is usable, and neither of its dishes is faulty. There are none if the reference is faulty, or `max_residual` is infinite.
15. With `choose_reference`, the result is exactly that of a call with the option off and the chosen dish as `reference`. Without it, the result names `reference`.
16. The chosen dish is solved, unless none of those tried would be.
17. On a sound array with mild noise, solved gains are near the true ones, up to a common phase, whatever the reference and the order of the measurements.
18. Under an extended source, in a large array whose pairs are all usable and well above the noise, one dead or scrambled dish is faulty, and no other is.
19. If a call finds no faulty dish, a `max_residual` that's above every usable measurement's residual changes no verdict or gain, beyond the tolerance, and gives no outlier. There's one exception, for speed. The fit of all the measurements is given up if it hasn't settled after 200 rounds and the rough gains make some value over 30 times as large as the limit allows, or 1,000 times on a faint pair.

## Other rules
- A pair has one number: one polarization, at one frequency and one moment. There are no weights.
- A pair is usable if it isn't flagged, joins two different dishes, measured something, and should see something.
- A measurement of zero, or under about 1e-154, counts as missing. So a dish that gives only zeros is unsolved, and one that gives only noise is faulty.
- A pair should see something if its prediction is over 1e-4 of the sum of the fluxes' sizes, and over about 1e-154. With no sources, every dish is unsolved.
- A measurement that's flagged or otherwise unusable is still corrected if both of its dishes were solved. No flag is ever added.
- An unflagged value that's NaN, infinite or over about 1e154 fails the call. A flagged one may hold anything, but its dishes have to exist.
- A dish's partners are the other dishes with which it shares a usable pair. Repeated and swapped pairs count once.
- At the start, and again after each faulty dish is set aside, every dish with fewer than `min_partners` partners that are neither faulty nor left out is left out, until there's no such dish. Its pairs play no part in any later fit. A faulty dish stays faulty.
- A chain may pass through a left-out dish, so `:no_chain` is only for a dish that has none even then. One that has a chain is `:too_few_partners` if it's left out, or if each of its chains has a left-out dish on it. The reference gets no exception, and if it's left out, the call succeeds with no dish solved.
- The dishes that remain need a loop of an odd number of pairs among them, or they're all `:ambiguous`. In a line, a star or a square, every other dish could be twice as loud and the rest half as loud, with the same measurements.
- A dish fits too badly to trust at a misfit of 0.3 or more, unless the caller changes `max_misfit`.
- Whether to level the pairs, and the noise, are worked out afresh for each fit, from the usable pairs among its dishes. Copies of a pair count once for both.
- The noise is a median over loops of four dishes, each of which is followed by its brightest partner that's left. So a leveled misfit can depend a little on how the dishes are numbered. With fewer than nine such loops, there's no leveled fit.
- If the leveled fit shows a faulty dish, the ordinary one isn't made. The worst dish and its misfit then come from the leveled fit alone.
- `:poor_fit` comes when half of the dishes in the first fit would be faulty. Left-out dishes don't count as faulty.
- The reference is never switched unasked. If it's faulty, it's listed as faulty, and the rest have no chain.
- A dish's rank comes from how many usable measurements it has, with each copy of a pair counted. Most come first, and then the lower number.
- `choose_reference` tries at most five dishes, in the order of their ranks and each afresh, and chooses the first that's solved itself, or else the first of all. A try that fails fails the call, even if a later dish would have been solved.
- Bad input is refused with the same problem whether `choose_reference` is on or off. That includes a `reference` that's out of range.
- Without `max_residual`, only whole dishes are set aside. One wild value that nobody flagged costs one of its two dishes, which may be the reference.
- However few pairs are left, the dish that fits worst is the one that's set aside, though it may be a sound one.
- Dishes whose misfits are within a millionth of the worst are tied. The one with the lowest number is set aside, but never the reference while another is tied with it.
- A search that runs out of rounds can still show a dish to be faulty, if its last steps were under 1%. Otherwise the call fails with `:not_settled`. Only the last search, whose gains are returned, has to settle. So `max_rounds` can decide which of a wild value's two dishes is blamed.
- Gains that are barely tied down fail the whole call with `:not_settled`. That happens when the only pairs that join two clusters, or close an odd loop, are a few hundred times fainter than the rest, and sooner in a large array.
- Once the reference is found faulty, no more dishes are examined. So a wrong list of sources ends either that way or in `:poor_fit`.
- A faulty dish's misfit is right to about six decimal places, however tight the tolerance. If the search that blamed it ran out of rounds, it's the misfit at that point, which can be off in the third place, or by more if `max_rounds` is small.
- `max_residual` has to be over zero. Its default is infinity, which changes no answer.
- A usable measurement between two solved dishes is an outlier if its residual is over `max_residual`. Otherwise it isn't, unless it has been let back in twice and gone out again. Each copy of a repeated pair is judged by itself.
- An outlier counts as missing for solved dishes' gains and misfits, and for chains, odd loops and partners. It stays an outlier if that leaves one of its dishes unsolved.
- A dish that would lose more than its quarter is faulty, and the rest are judged afresh without it. Its misfit counts the measurements that it would have lost, and may be under `max_misfit`.
- Of dishes that are equally far over their quarters, the reference is spared, and then the worst misfit goes. A dish that's furthest over, and disagrees with more than half of its measurements, goes before any fit. Otherwise one that reaches `max_misfit` without its outliers goes first.
- The misfit of a faulty dish that would have had outliers is taken against its partners' rough gains, so it's only a guide.
- An outlier with an unsolved dish has no residual, so it keeps the standing that it had when that dish last had a gain, which may have been a rough one.
- With `max_residual`, each fit whose residuals decide the outliers has to settle, or the call fails with `:not_settled`.
- A flux may be negative.
- Any finite position is accepted, up to the largest float. A placeholder's own pairs get predictions whose phases mean nothing, so their measurements should be flagged or omitted.
