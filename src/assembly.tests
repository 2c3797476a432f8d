import ../share/fit { Pair, Status }
import ../share/sherd { Rim }

pub fn pieces_with(rims: [Rim]) -> List<Piece> {
  List.filled_by(rims.size, i => Piece { number: i + 1, rim: rims[i] })
}

pub fn fit_of(low: Int, high: Int, status: Status) -> Fit {
  Fit { pair: Pair { low, high }, status }
}

fn numbers_in(assembly: Assembly) -> List<List<SherdNumber>> {
  assembly.clusters.values().map(cluster => cluster.pieces.map(piece => piece.number))
}

expect assemble([], []).clusters.is_empty()

test "a chain of joins makes one cluster, and no other kind of pair links anything" {
  other = each(Status.doubtful, Status.failed, Status.disputed, Status.untried)
  fits = [fit_of(3, 5, :joined), fit_of(2, 4, other), fit_of(1, 5, :joined), fit_of(1, 2, other)]
  expect numbers_in(assemble(pieces_with([0, 0, 0, 0, 0]), fits)) == [[1, 3, 5], [2], [4]]
}

test "a ring of joins counts each rim once, and exactly a whole rim isn't flagged" {
  ring = [fit_of(1, 2, :joined), fit_of(2, 3, :joined), fit_of(1, 3, :joined)]
  whole = assemble(pieces_with([33.3, 33.3, 33.4]), ring)
  expect whole.cluster_of(2).rim == 100 and not whole.cluster_of(2).is_flagged()
  expect assemble(pieces_with([33.3, 33.4, 33.4]), ring).cluster_of(2).is_flagged()
}

// A few numbers, so that generated pairs often share a sherd.
pub type FewNumbers = Int where 1 <= it <= 8

pub fn fits_from(drawn: [(FewNumbers, FewNumbers, Status)]) -> List<Fit> {
  var statuses = Map<Pair, Status>()
  for (a, b, status) in drawn { statuses[Pair.between(a, b) else continue] = status }
  statuses.map((pair, status) => Fit { pair, status })
}

// The slow and obvious way: keep adding whatever is joined to what's been found.
pub fn found_from(number: Int, fits: [Fit]) -> List<Int> {
  var found = Set.of([number])
  for _ in fits {
    for Fit { pair, status } in fits {
      if status is not :joined or not (found.has(pair.low) or found.has(pair.high)) { continue }
      found.add(pair.low)
      found.add(pair.high)
    }
  }

  List.filled_by(8, i => i + 1).filter(it => found.has(it))
}

test "clusters match a slow search" (drawn: List<(FewNumbers, FewNumbers, Status)>) {
  fits = fits_from(drawn)
  assembly = assemble(pieces_with([0, 0, 0, 0, 0, 0, 0, 0]), fits)
  for number in 1..=8 {
    expected = found_from(number, fits)
    expect assembly.cluster_of(number).pieces.map(piece => Int(piece.number)) == expected
    expect assembly.home(number) == expected[0]
  }
}
