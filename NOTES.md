# Notes

## Open questions
- **Is a chain to the reference dish enough to be solved?** SPEC.md only says that a dish without one is unsolved. If the linked dishes have no loop of an odd number of pairs (a line, a star or a square, say), every other dish could be twice as loud and the rest half as loud, with the same measurements. We report those dishes as unsolved too, and don't guess a gain.
- **What if the reference dish is itself faulty?** It's listed as faulty. No chain to it is then usable, so the rest are unsolved, and the caller picks another reference. We never switch the reference unasked.
- **How bad is "too badly to trust"?** SPEC.md gives no number. We use a misfit of 0.3 or more, which the caller can change.
- **One number for each pair** is read as one polarization, at one frequency and one moment. There are no weights.

## Rules that must always hold
1. What's in a flagged measurement never changes any dish's correction or verdict.
2. Every measurement comes back in its place, with its own pair of dishes and exactly its own flags.
3. A dish with no usable chain of pairs to the reference dish is reported as unsolved, and gets no correction.
4. A dish that fits too badly is never given a correction, and doesn't spoil the other dishes' corrections.
5. Corrections match the plain version's to within one part in a million.
6. A call that can't find the answer says so. It never returns a gain that's zero, infinite or still moving.
