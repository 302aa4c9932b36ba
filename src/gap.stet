// Chooses short positions between two others.
//
// A position grows by a number only when it goes between two consecutive ones. So any amount of
// work in one direction, forward or backward, costs just the digits that it takes to count it.
import ./spelling { is_before, Number, Position }

// Returns `count` rising positions after `lower` and before `upper`, or none if the numbers have
// run out. `lower` is empty at the start of a container, and `upper` is none at its end.
pub fn between(lower: [Number], upper: [Number]?, count: Size) -> List<Position>? {
  claim if result is some(positions) { positions.size == count and are_rising(positions) }
  claim if result is some(positions) and is_gap(lower, upper) {
    every position in positions { is_between(lower, position, upper) }
  }

  // A position is one number added to some or all of the one before its gap.
  claim if result is some(positions) {
    every position in positions {
      1 <= position.size <= lower.size + 1 and position[..position.size - 1].is_prefix_of(lower)
    }
  }

  // There's always room, unless a neighbor is within `count` of the last number there is.
  claim if result is none {
    count > spelling.max_number
      or (any number in lower { number + count > spelling.max_number })
      or (upper is some(next) and any number in next { number - count < spelling.min_number })
  }

  bound = upper else return count_on(lower, 0, count)
  shared = shared_size(lower, bound)

  // Between 12 and 12.1, count down to 12.0. Between 12.5 and 13, count on from 12.6.
  positions = if shared == lower.size {
    try run(lower, bound[shared] - count, count)
  } else {
    try count_on(lower, shared + 1, count)
  }

  prove every position in positions {
    if is_gap(lower, upper) { is_before(position, bound) }
  } by {
    // Each position parts from the upper bound at the same number that `lower` does.
    decided_at(position, bound, shared)
  }

  positions
}

pub spec fn is_gap(lower: [Number], upper: [Number]?) -> Bool {
  if upper is some(next) { is_before(lower, next) } else { true }
}

pub spec fn is_between(lower: [Number], position: [Number], upper: [Number]?) -> Bool {
  is_before(lower, position) and if upper is some(next) { is_before(position, next) } else { true }
}

pub spec fn are_rising(positions: [Position]) -> Bool {
  every i in 1..positions.size { is_before(positions[i - 1], positions[i]) }
}

fn shared_size(a: [Number], b: [Number]) -> Size {
  claim result <= a.size and result <= b.size and a[..result] == b[..result]
  claim result == a.size or result == b.size or a[result] != b[result]

  var size = 0
  while size < a.size and size < b.size and a[size] == b[size] { size += 1 }
  size
}

// Returns positions after `lower` that share its first `depth` numbers.
fn count_on(lower: [Number], depth: Size, count: Size) -> List<Position>? {
  require depth <= lower.size
  claim if result is some(positions) {
    positions.size == count and are_rising(positions) and every position in positions {
      position.size == depth + 1
        and position[..depth] == lower[..depth]
        and is_before(lower, position)
    }
  }

  claim if result is none {
    count > spelling.max_number
      or (depth < lower.size and lower[depth] + count > spelling.max_number)
  }

  first = if depth < lower.size { lower[depth] + 1 } else { 1 }
  run(lower[..depth], first, count)
}

fn run(stem: [Number], first: Int, count: Size) -> List<Position>? {
  claim (result is none) == (first < spelling.min_number or first + count - 1 > spelling.max_number)
  claim if result is some(positions) {
    positions.size == count
      and are_rising(positions)
      and every i, position in positions { is_numbered(position, stem, first + i) }
  }

  if first < spelling.min_number or first + count - 1 > spelling.max_number { return none }

  var positions = List<Position>()
  for number in first..first + count {
    var position: Position = copy stem
    position.push(number)
    positions.push(position)
  }

  positions
}

spec fn is_numbered(position: [Number], stem: [Number], number: Int) -> Bool {
  position.size == stem.size + 1 and position[..stem.size] == stem and position[stem.size] == number
}

// The first number in which two positions differ decides their order.
proof fn decided_at(a: [Number], b: [Number], at: Int) {
  require 0 <= at <= a.size, at <= b.size, a[..at] == b[..at]
  claim if at == a.size or at == b.size {
    is_before(a, b) == (at < b.size)
  } else if a[at] != b[at] {
    is_before(a, b) == (a[at] < b[at])
  }

  if at > 0 { decided_at(a[1..], b[1..], at - 1) }
}
