// The colors of gas, as amounts of light.
import shading { rgb }

pub const amber = rgb(1, 0.33, 0.035)
pub const rose = rgb(1, 0.06, 0.22)
pub const violet = rgb(0.24, 0.15, 1)
pub const jade = rgb(0.01, 0.66, 0.46)

pub const front = rgb(1, 0.72, 0.34)
pub const blaze = rgb(0.42, 0.62, 1)
pub const ember = rgb(1, 0.13, 0.03)
