# Notes

## Open questions
- **Is a chain to the reference dish enough to be solved?** SPEC.md only says that a dish without one is unsolved. If the linked dishes have no loop of an odd number of pairs (a line, a star or a square, say), every other dish could be twice as loud and the rest half as loud, with the same measurements. We report those dishes as unsolved too, and don't guess a gain.
- **What if the reference dish is itself faulty?** It's listed as faulty. No chain to it is then usable, so the rest are unsolved, and the caller picks another reference. We never switch the reference unasked.
- **What if too few pairs are left to tell which dish is faulty?** We still set aside the one that fits worst, and that may be a sound one. README.md says how often.
- **Should a search that never settles be allowed to blame a dish?** It is now, if it's only creeping, since one wild value could otherwise fail the call. `max_rounds` can then decide which of that value's two dishes is blamed. On data that's nearly all noise, a change in the 13th digit of a measurement may change which dishes are listed, or whether the call fails.
- **Should gains that are barely tied down fail the whole call?** They do now, with `:not_settled`. That happens when the only pairs that join two clusters, or close an odd loop, are a few hundred times fainter than the rest, and sooner in a large array. The alternatives are to report just those dishes as unsolved, or to add a slower solver that can finish them.
- **Does rule 5 have to hold on a baseline of any length?** A 64-bit float holds a phase to about 1e-16 of its size, in the plain version too, and no limit on faintness cures that. A dish that hung on one barely usable pair was within 5e-7 of the plain version with phases of up to 30,000 turns, as in the ticket's case. It was up to 1.2e-6 away at 100,000 turns, and 1e-5 at a million. 100,000 turns is a bright source 8 degrees off center, on 150 km at 1.4 GHz, and a pair that's ten times brighter allows ten times as many. Going further would take wider arithmetic in both versions, or a limit on faintness that rises with a pair's length. We've done neither.
- **How bad is "too badly to trust"?** SPEC.md gives no number. We use a misfit of 0.3 or more, which the caller can change.
- **One number for each pair** is read as one polarization, at one frequency and one moment. There are no weights.

## Rules that must always hold
1. What's in a flagged measurement never changes any dish's correction or verdict, and never makes a call fail.
2. Every measurement comes back in its place, with its own pair of dishes and exactly its own flags.
3. A dish with no usable chain of pairs to the reference dish is reported as unsolved, and gets no correction. A chain through a faulty dish doesn't count.
4. A dish that fits too badly is never given a correction, and doesn't spoil the other dishes' corrections.
5. With the default tolerance, corrections match the plain version's to within one part in a million, however faint the usable pairs. There are two exceptions. Rounding can decide which dish is set aside if noise keeps a search from settling, or a misfit is within rounding of `max_misfit`. And the plain version can overflow on wild values over about 1e60.
6. A call that can't find the answer says so. It never returns a gain that's zero, infinite or still moving.
7. A dish that has a chain with no faulty dish on it is solved, unless the pairs among such dishes have no odd loop.
8. A corrected value comes from its own measurement and its own two dishes' gains, and its residual from its own pair's prediction.
9. Where one dish stands never spoils the prediction for two others.

## Other rules
- A pair is usable if it isn't flagged, joins two different dishes, measured something, and should see something.
- A measurement of zero, or under about 1e-154, counts as missing. So a dish that gives only zeros is unsolved, and one that gives only noise is faulty.
- A pair should see something if its prediction is over 1e-4 of the sum of the fluxes' sizes, and over about 1e-154. With no sources, every dish is unsolved.
- A measurement that's flagged or otherwise unusable is still corrected if both of its dishes were solved. No flag is ever added.
- An unflagged value that's NaN, infinite or over about 1e154 fails the call. A flagged one may hold anything, but its dishes have to exist.
- Only whole dishes are set aside. One wild value that nobody flagged costs one of its two dishes.
- Dishes whose misfits are within a millionth of the worst are tied. The one with the lowest number is set aside, but never the reference while another is tied with it.
- A search that runs out of rounds can still show a dish to be faulty, if its last steps were under 1%. Otherwise the call fails with `:not_settled`. Only the last search, whose gains are returned, has to settle.
- Once the reference is found faulty, no more dishes are examined. So a wrong list of sources ends either that way or in `:poor_fit`.
- A faulty dish's misfit is right to about six decimal places, however tight the tolerance. If the search that blamed it ran out of rounds, it's the misfit at that point, which can be off in the third place, or by more if `max_rounds` is small.
- A flux may be negative.
- Any finite position is accepted, up to the largest float. A placeholder's own pairs get predictions whose phases mean nothing, so they should be flagged or left out.
