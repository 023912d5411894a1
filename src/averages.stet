// Averages that a few wild values don't disturb.
import sorted

// Of an even number of values, this is the higher of the middle two.
pub fn median(take values: List<Int>) -> Int {
  require not values.is_empty()

  middle = values.size / 2
  sorted.select_nth(edit values, middle, (a, b) => a < b)
  values[middle]
}

expect median([9000, 1, 5]) == 5
expect median([4, 3, 2, 1]) == 3

// The mean of the middle half. It smooths out noise almost as well as the mean of them all.
pub fn middle_mean(values: [F64]) -> F64 {
  require not values.is_empty()

  in_order = values.sorted_by(value => value)
  trimmed = (values.size + 1) / 4
  middle = in_order[trimmed..values.size - trimmed]
  middle.sum() / F64(middle.size)
}

expect middle_mean([7.0]) == 7.0
expect middle_mean([90.0, 1.0, 2.0]) == 2.0
expect middle_mean([90.0, 1.0, 2.0, -5.0]) == 1.5
