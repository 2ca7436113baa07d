// The little complex arithmetic that calibration needs.

pub data Complex { re: F64, im: F64 }

pub fn Complex.minus(self, other: Complex) -> Complex {
  Complex { re: @re - other.re, im: @im - other.im }
}

pub fn Complex.times(self, other: Complex) -> Complex {
  Complex { re: @re * other.re - @im * other.im, im: @re * other.im + @im * other.re }
}

pub fn Complex.scaled(self, factor: F64) -> Complex {
  Complex { re: @re * factor, im: @im * factor }
}

pub fn Complex.conjugate(self) -> Complex { Complex { re: @re, im: -@im } }

// The square of the amplitude.
pub fn Complex.power(self) -> F64 { @re * @re + @im * @im }

pub fn Complex.amplitude(self) -> F64 { @re.hypot(@im) }

// In radians, from -pi to pi.
pub fn Complex.phase(self) -> F64 { @im.atan2(@re) }
