// Writes exact ratios the way that people like to read them, such as "nearly two thirds".

pub module

must only panic explicitly

import ./src/approximation
import ./src/ratio

pub type Ratio = ratio.Ratio
pub type RatioError = ratio.RatioError
pub type Denominator = ratio.Denominator
pub type Margin = ratio.Margin
pub type Tolerance = ratio.Tolerance
pub type Approximation = approximation.Approximation
pub type Hedge = approximation.Hedge
pub type Mixed = approximation.Mixed
