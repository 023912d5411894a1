// A knock to the telescope can look like any fault, so no verdict rests on the change that one
// could make.

// A knock between exposures shows all at once. One in mid-exposure is split over two frames.
pub type Knock = sudden | split

// The most that the latest few moves add up to, apart from the most of them that may be a knock.
pub fn total_without(moves: [F64], knock: Knock) -> F64 {
  var total = 0.0, largest = 0.0, most = 0.0, second_part = 0.0
  for move in reverse moves {
    total += move
    largest = max(largest, move + second_part)
    most = max(most, total - largest)
    if knock is :split { second_part = max(move, 0.0) }
  }

  most
}

expect total_without([0.0, 50.0, 0.0], :sudden) == 0.0
expect total_without([-9.0, 1.0, 2.0, 4.0], :sudden) == 3.0
expect total_without([-9.0, 1.0, 2.0, 4.0], :split) == 1.0
