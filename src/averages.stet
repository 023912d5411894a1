// Averages that a few wild values don't disturb.
import sorted

// Of an even number of values, this is the higher of the middle two.
pub fn median(take values: List<Int>) -> Int {
  require not values.is_empty()

  middle = values.size / 2
  sorted.select_nth(edit values, middle, (a, b) => a < b)
  values[middle]
}

expect median([9000, 1, 5]) == 5
expect median([4, 3, 2, 1]) == 3
