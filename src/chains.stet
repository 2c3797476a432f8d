// Which sherds are connected by a chain of joins. This is a union-find, written out here so that
// it's proved to connect all that it should, and nothing more.
import ../share/fit { Pair }
import ../share/sherd { SherdNumber }

// A sherd leads to a lower-numbered one that it's connected to, unless it's the lowest of them all.
pub type Chains { lower: Map<SherdNumber, SherdNumber> = Map() }
  claim every number, next in @lower { next < number }

pub fn Chains.new(joins: [Pair]) -> Chains {
  claim every join in joins { result.lowest(join.low) == result.lowest(join.high) }

  // However the sherds are put on two sides, if no join crosses over, then no chain does.
  claim every side: Set<SherdNumber> {
    if no_join_leaves(side, joins) {
      every number: SherdNumber { side.has(result.lowest(number)) == side.has(number) }
    }
  }

  var chains = Chains {}
  for join in joins { chains.connect(join) }

  chains
}

spec fn no_join_leaves(side: Set<SherdNumber>, joins: [Pair]) -> Bool {
  every join in joins { side.has(join.low) == side.has(join.high) }
}

// The lowest number among the sherds that are connected to this one, including itself.
pub fn Chains.lowest(self, number: SherdNumber) -> SherdNumber {
  claim result == end_of(@lower, number)

  var at = number
  while @lower.get(at) is some(next) {
    invariant end_of(@lower, at) == end_of(@lower, number)

    at = next
  }

  at
}

fn Chains.connect(edit self, join: Pair) {
  spec first = old @lowest(join.low)
  spec second = old @lowest(join.high)
  claim every number: SherdNumber {
    @lowest(number)
      == if old @lowest(number) == max(first, second) {
        min(first, second)
      } else {
        old @lowest(number)
      }
  }

  ends = Pair.between(@lowest(join.low), @lowest(join.high)) else return
  spec before = @lower
  @lower[ends.high] = ends.low
  prove every number: SherdNumber {
    end_of(@lower, number)
      == if end_of(before, number) == ends.high { ends.low } else { end_of(before, number) }
  } by {
    only_one_end_moves(before, @lower, ends, number)
  }
}

spec fn end_of(lower: Map<SherdNumber, SherdNumber>, number: SherdNumber) -> SherdNumber {
  decreases number
  claim result <= number and not (lower.get(result) is some(next) and next < result)

  if lower.get(number) is some(next) and next < number { end_of(lower, next) } else { number }
}

proof fn only_one_end_moves(
  before: Map<SherdNumber, SherdNumber>,
  after: Map<SherdNumber, SherdNumber>,
  ends: Pair,
  number: SherdNumber,
) {
  require not before.has(ends.low) and not before.has(ends.high)
  require after.get(ends.high) == ends.low
  require every other: SherdNumber { other == ends.high or after.get(other) == before.get(other) }
  decreases number
  claim end_of(after, number)
    == if end_of(before, number) == ends.high { ends.low } else { end_of(before, number) }

  if before.get(number) is some(next) and next < number {
    only_one_end_moves(before, after, ends, next)
  }
}
