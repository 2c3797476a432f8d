import ../share/fit { Status }
import ../share/sherd { Rim }
import ./assembly { FewNumbers, assemble, fit_of, fits_from, found_from, pieces_with }

fn suggested(rims: [Rim], fits: [Fit]) -> List<Text> {
  worth_trying(assemble(pieces_with(rims), fits), fits).map(it => "{it.pair.title()}: {it.pieces}")
}

fn holds(rims: [Rim], fits: [Fit]) -> List<Hold?> {
  prospects(assemble(pieces_with(rims), fits), fits).map(it => it.hold)
}

test "whole clusters count, and a tie goes to more rim and then to lower numbers" {
  fits = [
    fit_of(6, 7, :doubtful),
    fit_of(4, 5, :doubtful),
    fit_of(7, 8, :doubtful),
    fit_of(1, 2, :joined),
    fit_of(2, 3, :joined),
    fit_of(3, 8, :doubtful),
    fit_of(1, 4, :failed),
    fit_of(1, 5, :disputed),
  ]
  expect suggested([0, 0, 0, 0, 0, 0, 0, 5], fits)
    == ["3 + 8: 4", "7 + 8: 2", "4 + 5: 2", "6 + 7: 2"]
}

test "a flagged cluster isn't offered even a sherd that has no rim" {
  fits = [fit_of(1, 2, :joined), fit_of(2, 3, :doubtful)]
  expect holds([60, 40.1, 0], fits) == [some(:flagged_cluster)]
  expect suggested([60, 40.1, 0], fits).is_empty()
  expect suggested([60, 40, 0], fits) == ["2 + 3: 3"]
}

test "a join is held back if it would make too much rim, or unite nothing" {
  expect holds([60, 40.1], [fit_of(1, 2, :doubtful)]) == [some(:too_much_rim)]
  expect holds([60, 40], [fit_of(1, 2, :doubtful)]) == [none]
  triangle = [fit_of(1, 2, :joined), fit_of(2, 3, :joined), fit_of(1, 3, :doubtful)]
  expect holds([10, 10, 10], triangle) == [some(:already_together)]
}

test "the first suggestion is as good as any that a slow search finds" (
  drawn: List<(FewNumbers, FewNumbers, Status)>,
) {
  rims: [Rim] = [0, 60, 40, 0, 25, 0, 50, 0.1]
  fits = fits_from(drawn)
  var best: Int? = none
  for Fit { pair, status } in fits {
    if status is not :doubtful or found_from(pair.low, fits).has(pair.high) { continue }
    united = found_from(pair.low, fits + [fit_of(pair.low, pair.high, :joined)])
    if united.sum(number => rims[number - 1].units) <= 1000 { best = max(best else 0, united.size) }
  }

  expect worth_trying(assemble(pieces_with(rims), fits), fits).first()?.pieces == best
}

fn suspected(rims: [Rim], joins: [(Int, Int)]) -> List<Text> {
  fits = joins.map(((low, high)) => fit_of(low, high, :joined))
  suspects(assemble(pieces_with(rims), fits).cluster_of(1), fits)
    .map(it => "{it.pair.title()}: {it.low_side_rim} and {it.high_side_rim}")
}

test "a suspect is a join that holds two possible vessels together" {
  chain = [(1, 2), (2, 3), (3, 4)]
  expect suspected([10, 60, 50, 0], chain) == ["2 + 3: 70.0 and 50.0"]
  expect suspected([10, 40, 50, 0], chain).is_empty()
  expect suspected([70, 70, 70, 0], chain).is_empty()
  expect suspected([10, 60, 50, 0], chain + [(1, 4)]).is_empty()
}

// A chain of joins with 150% of a rim, of which only the last join is suspect.
fn suspected_in_chain(join_count: Int, others: [Fit] = []) -> List<Text> {
  rims = [40] + List<Rim>.filled(join_count - 2, 0) + [40, 70]
  fits = List.filled_by(join_count, i => fit_of(i + 1, i + 2, :joined)) + others
  cluster = assemble(pieces_with(rims), fits).cluster_of(1)
  expect cluster.is_flagged() and cluster.pieces.size == join_count + 1
  suspects(cluster, fits).map(it => "{it.pair.title()}: {it.low_side_rim} and {it.high_side_rim}")
}

test "suspects are looked for among 500 joins, however many other trials there are, but not 501" {
  others = [fit_of(1, 3, :failed), fit_of(1, 4, :doubtful), fit_of(1, 5, :disputed)]
  expect suspected_in_chain(500, others: others) == ["500 + 501: 80.0 and 70.0"]
  expect suspected_in_chain(501).is_empty()
}

test "the suspects are those that a slow search finds" (
  drawn: List<(FewNumbers, FewNumbers)>,
  rims: [Rim; 8],
) {
  joins = fits_from(drawn.map(((a, b)) => (a, b, Status.joined)))
  inside = found_from(1, joins)
  own = joins.filter(join => inside.has(join.pair.low))
  var expected = List<Suspect>()
  for Fit { pair, .. } in own {
    rest = own.filter(other => other.pair != pair)
    low_side_rim = found_from(pair.low, rest).sum(number => rims[number - 1])
    high_side_rim = found_from(pair.high, rest).sum(number => rims[number - 1])
    if inside.sum(number => rims[number - 1]) > 100
        and low_side_rim <= 100
        and high_side_rim <= 100 {
      expected.push(Suspect { pair, low_side_rim, high_side_rim })
    }
  }

  expect suspects(assemble(pieces_with(rims), joins).cluster_of(1), own) == expected
}

// The sherds are joined in a chain, apart from the pair that's `doubted`.
fn chain_of(shares: [(Rim, Int?)], doubted: Int = 0) -> (Assembly, List<Fit>) {
  var pieces = pieces_with(shares.map(it => it.0))
  for i, share in shares { pieces[i].vessel = share.1 }
  fits = List.filled_by(
    shares.size - 1,
    i => fit_of(i + 1, i + 2, if i + 1 == doubted { :doubtful } else { :joined }),
  )
  (assemble(pieces, fits), fits)
}

fn hold_on_first_pair(shares: [(Rim, Int?)]) -> Hold? {
  weigh(chain_of(shares, doubted: 1).0, Pair { low: 1, high: 2 }).hold
}

test hold_on_first_pair {
  [(10, 1), (10, none)]         => none
  [(50, 1), (0, none), (50, 2)] => some(:two_vessels)
  [(50, 1), (50.1, 2)]          => some(:too_much_rim)
  [(0, 1), (0, 2), (0, 3)]      => some(:flagged_cluster)
}

fn suspected_among(shares: [(Rim, Int?)]) -> Text {
  (whole, fits) = chain_of(shares)
  suspects(whole.cluster_of(1), fits).map(it => it.pair.title()).join(", ")
}

test suspected_among {
  [(0, 1), (0, none), (0, 2)]    => "1 + 2, 2 + 3"
  [(60, 1), (50, none), (10, 2)] => "1 + 2"
  [(35, 1), (35, 1), (40, none)] => "2 + 3"
  [(0, 1), (0, 2), (0, 3)]       => ""
}
