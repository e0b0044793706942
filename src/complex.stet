// Complex numbers, with the usual operators.

pub data Complex { re: F64, im: F64 }
pub Complex is vector

pub const one = Complex { re: 1.0, im: 0.0 }

pub fn imaginary(im: F64) -> Complex { Complex { re: 0.0, im } }

pub fn polar(magnitude: F64, degrees: F64) -> Complex {
  angle = degrees.floor_mod(360.0).to_radians()
  Complex { re: magnitude * angle.cos(), im: magnitude * angle.sin() }
}

pub fn Complex.times(self, other: Complex) -> Complex {
  Complex { re: @re * other.re - @im * other.im, im: @re * other.im + @im * other.re }
}

pub fn Complex.over(self, other: Complex) -> Complex {
  self * Complex { re: other.re, im: -other.im } / other.norm_squared()
}

pub fn Complex.norm_squared(self) -> F64 { @re * @re + @im * @im }

pub fn Complex.magnitude(self) -> F64 { @norm_squared().sqrt() }

// Returns the reflection coefficient of an impedance, which is its place on the Smith chart. The
// impedance is normalized, so that 1 is a perfect match.
pub fn reflection_of(impedance: Complex) -> Complex { (impedance - one) / (impedance + one) }

expect Complex { re: 1.0, im: 2.0 } * Complex { re: 3.0, im: -1.0 } == Complex { re: 5.0, im: 5.0 }
expect Complex { re: 5.0, im: 5.0 } / Complex { re: 3.0, im: -1.0 } == Complex { re: 1.0, im: 2.0 }
expect Complex { re: 3.0, im: -4.0 }.magnitude() == 5.0
expect (polar(2.0, -90.0) - imaginary(-2.0)).magnitude() < 1e-15
expect reflection_of(one) == imaginary(0.0)
expect reflection_of(imaginary(1.0)) == imaginary(1.0)
