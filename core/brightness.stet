// How to compare what two pairs should see.

// A pair is faint beside one whose predicted size is over this many times its own.
internal const contrast = 5.0

// One size or power only counts as larger than another if it's larger by this factor. Otherwise
// rounding would choose between pairs that should see the same.
internal const rounding_margin = 1.000001
