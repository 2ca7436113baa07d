// The plain version, which follows the textbook formulas. It shares the package's data types, and
// must call none of its code, not even its complex arithmetic.

import dishcal { Complex, Position, Source }
import math { tau }

pub fn polar(amplitude: F64, phase: F64) -> Complex {
  Complex { re: amplitude * phase.cos(), im: amplitude * phase.sin() }
}

pub fn add(a: Complex, b: Complex) -> Complex { Complex { re: a.re + b.re, im: a.im + b.im } }

pub fn distance(a: Complex, b: Complex) -> F64 { (a.re - b.re).hypot(a.im - b.im) }

// What one pair should see.
pub fn predict(first: Position, second: Position, sources: [Source], frequency: F64) -> Complex {
  wavelength = 299_792_458.0 / frequency
  (u, v, w) = (first.u - second.u, first.v - second.v, first.w - second.w)
  var total = Complex { re: 0.0, im: 0.0 }
  for source in sources {
    n = (1.0 - (source.l * source.l + source.m * source.m)).sqrt()
    path = u * source.l + v * source.m + w * (n - 1.0)
    total = add(total, polar(source.flux, -tau * path / wavelength))
  }

  total
}
