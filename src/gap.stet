// Chooses short positions between two others.
//
// A position grows by a number only when there's none left at its own depth. So any amount of work
// in one direction, forward or backward, costs just the digits that it takes to count it.
import ./spelling { Number, Position }

// Returns `count` rising positions after `lower` and before `upper`, or none if the numbers have
// run out. `lower` is empty at the start of a container, and `upper` is none at its end.
pub fn between(lower: [Number], upper: [Number]?, count: Size) -> List<Position>? {
  bound = upper else return count_on(lower, 0, count)
  shared = shared_size(lower, bound)

  // Between 12 and 12.1, count down to 12.0. Between 12.5 and 13, count on from 12.6.
  if shared == lower.size {
    run(lower, bound[shared] - count, count)
  } else {
    count_on(lower, shared + 1, count)
  }
}

fn shared_size(a: [Number], b: [Number]) -> Size {
  var size = 0
  while size < a.size and size < b.size and a[size] == b[size] { size += 1 }
  size
}

// Returns positions after `lower` that share its first `depth` numbers.
fn count_on(lower: [Number], depth: Size, count: Size) -> List<Position>? {
  first = if depth < lower.size { lower[depth] + 1 } else { 1 }
  run(lower[..depth], first, count)
}

fn run(stem: [Number], first: Int, count: Size) -> List<Position>? {
  if first < spelling.min_number or first + count - 1 > spelling.max_number { return none }

  var positions = List<Position>()
  for number in first..first + count {
    var position: Position = copy stem
    position.push(number)
    positions.push(position)
  }

  positions
}
