// The troll's wheel. A low number is under the worth of any load and a high one is over it, so
// either can go with any load, and says nothing about it.
import ./load

pub type LowNumber = Int where 0 < it < load.least_worth
pub type HighNumber = Int where load.greatest_worth < it < 200

pub const low_numbers: List<LowNumber> = [44, 31, 58, 37, 52, 26]
pub const high_numbers: List<HighNumber> = [163, 142, 174, 148, 169, 156]

pub const segment_degrees = 30

// The numbers round the rim, clockwise from the top.
pub const rim: List<Int> = List.filled_by(
  low_numbers.size + high_numbers.size,
  at => if at % 2 == 0 { Int(low_numbers[at / 2]) } else { Int(high_numbers[at / 2]) },
)

// The wheel's clockwise angle once its latest spin has stopped with this number under the pointer.
// It grows by at least two full turns with each spin, so the wheel never runs backward.
pub fn degrees_after(spins: Int, number: Int) -> Int {
  segment = rim.find(number) else panic("the number isn't on the wheel")
  spins * 3 * 360 - segment * segment_degrees
}

expect degrees_after(1, 44) == 1080
expect degrees_after(2, 142) == 2160 - 90
