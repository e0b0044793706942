// Where the chart sits in the picture. A reflection of 1 is at the right of the rim, and inductive
// loads are above the axis.
import ./complex { Complex }

pub const width = 1300
pub const height = 920
pub const radius = 400.0

const center_x = 465.0
const center_y = 460.0

pub fn pixels(length: F64) -> Text { length.to_fixed(2) }

pub fn x(point: Complex) -> Text { pixels(center_x + radius * point.re) }

pub fn y(point: Complex) -> Text { pixels(center_y - radius * point.im) }

pub fn xy(point: Complex) -> Text { "{x(point)},{y(point)}" }

expect xy(Complex { re: 1.0, im: 0.5 }) == "865.00,260.00"
