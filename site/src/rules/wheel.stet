// The troll's wheel. A low number is under the worth of any load and a high one is over it, so
// either can go with any load, and says nothing about it.
import ./load

pub type LowNumber = Int where 0 < it < load.least_worth
pub type HighNumber = Int where load.greatest_worth < it < 200

pub const low_numbers: List<LowNumber> = [44, 31, 58, 37, 52, 26]
pub const high_numbers: List<HighNumber> = [163, 142, 174, 148, 169, 156]
