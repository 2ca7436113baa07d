# Notes

## Open questions
- **Does rule 5 have to hold on a baseline of any length?** A 64-bit float holds a phase to about 1e-16 of its size, in the plain version too, and no limit on faintness cures that. A dish that hung on one barely usable pair was within 5e-7 of the plain version with phases of up to 30,000 turns. It was up to 1.2e-6 away at 100,000 turns, and 1e-5 at a million. 100,000 turns is a bright source 8 degrees off center, on 150 km at 1.4 GHz, and a pair that's ten times brighter allows ten times as many. Going further would take wider arithmetic in both versions, or a limit on faintness that rises with a pair's length. We've done neither.

## Rules that must always hold
1. What's in a flagged measurement never changes any dish's correction or verdict, and never makes a call fail.
2. Every measurement comes back in its place, with its own pair of dishes and exactly its own flags.
3. A dish with no usable chain of pairs to the reference dish is reported as unsolved, and gets no correction. A chain through a faulty dish doesn't count.
4. A dish that fits too badly is never given a correction, and doesn't spoil the other dishes' corrections.
5. With the default tolerance, corrections match the plain version's to within one part in a million, however faint the usable pairs. There are two exceptions. Rounding can decide which dish is set aside if noise keeps a search from settling, or a misfit is within rounding of `max_misfit`. And the plain version can overflow on wild values over about 1e60.
6. A call that can't find the answer says so. It never returns a gain that's zero, infinite or still moving.
7. A dish that has a chain with no faulty or left-out dish on it is solved, unless the pairs among such dishes have no odd loop.
8. A corrected value comes from its own measurement and its own two dishes' gains, and its residual from its own pair's prediction.
9. Where one dish stands never spoils the prediction for two others.
10. Every solved dish has at least `min_partners` solved partners.

## Other rules
- A pair has one number: one polarization, at one frequency and one moment. There are no weights.
- A pair is usable if it isn't flagged, joins two different dishes, measured something, and should see something.
- A measurement of zero, or under about 1e-154, counts as missing. So a dish that gives only zeros is unsolved, and one that gives only noise is faulty.
- A pair should see something if its prediction is over 1e-4 of the sum of the fluxes' sizes, and over about 1e-154. With no sources, every dish is unsolved.
- A measurement that's flagged or otherwise unusable is still corrected if both of its dishes were solved. No flag is ever added.
- An unflagged value that's NaN, infinite or over about 1e154 fails the call. A flagged one may hold anything, but its dishes have to exist.
- A dish's partners are the other dishes with which it shares a usable pair. Repeated and swapped pairs count once.
- At the start, and again after each faulty dish is set aside, every dish with fewer than `min_partners` partners that are neither faulty nor left out is left out, until there's no such dish. Its pairs play no part in any later fit. A faulty dish stays faulty.
- A chain may pass through a left-out dish, so `:no_chain` is only for a dish that has none even then. One that has a chain is `:too_few_partners` if it's left out, or if each of its chains has a left-out dish on it. The reference gets no exception, and if it's left out, the call succeeds with no dish solved.
- The dishes that remain need a loop of an odd number of pairs among them, or they're all `:ambiguous`. In a line, a star or a square, every other dish could be twice as loud and the rest half as loud, with the same measurements.
- A dish fits too badly to trust at a misfit of 0.3 or more, unless the caller changes `max_misfit`.
- `:poor_fit` comes when half of the dishes in the first fit would be faulty. Left-out dishes don't count as faulty.
- The reference is never switched unasked. If it's faulty, it's listed as faulty, and the rest have no chain.
- Only whole dishes are set aside. One wild value that nobody flagged costs one of its two dishes, which may be the reference.
- However few pairs are left, the dish that fits worst is the one that's set aside, though it may be a sound one.
- Dishes whose misfits are within a millionth of the worst are tied. The one with the lowest number is set aside, but never the reference while another is tied with it.
- A search that runs out of rounds can still show a dish to be faulty, if its last steps were under 1%. Otherwise the call fails with `:not_settled`. Only the last search, whose gains are returned, has to settle. So `max_rounds` can decide which of a wild value's two dishes is blamed.
- Gains that are barely tied down fail the whole call with `:not_settled`. That happens when the only pairs that join two clusters, or close an odd loop, are a few hundred times fainter than the rest, and sooner in a large array.
- Once the reference is found faulty, no more dishes are examined. So a wrong list of sources ends either that way or in `:poor_fit`.
- A faulty dish's misfit is right to about six decimal places, however tight the tolerance. If the search that blamed it ran out of rounds, it's the misfit at that point, which can be off in the third place, or by more if `max_rounds` is small.
- A flux may be negative.
- Any finite position is accepted, up to the largest float. A placeholder's own pairs get predictions whose phases mean nothing, so their measurements should be flagged or omitted.
