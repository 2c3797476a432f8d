fn arranged(rims: [Bool], links: [(Int, Int)]) -> Map<SherdNumber, Cell> {
  spots = List.filled_by(rims.size, i => Spot { number: i + 1, has_rim: rims[i] })
  arrange(spots, links.filter_map(((a, b)) => Pair.between(a, b)))
}

expect arranged([], []).is_empty()

test "rim sherds line up above the body, and linked sherds touch" {
  links = [(1, 2), (1, 3), (2, 3), (3, 4), (1, 5)]
  cells = arranged([false, true, true, true, false], links)
  expect [2, 3, 4].all(number => cells[number].row == 0)
  expect [1, 5].all(number => cells[number].row > 0)
  expect links.all(((a, b)) => cells[a].distance_to(cells[b]) == 1)
}

test "a sherd with more joins than a cell has sides still gets room for them all" {
  cells = arranged(List.filled(30, false), List.filled_by(29, i => (1, i + 2)))
  expect Set.of(cells.values()).size == 30
}

type FewNumbers = Int where 1 <= it <= 12

test "every sherd gets a cell of its own" (
  rims: [Bool; 12],
  links: List<(FewNumbers, FewNumbers)>,
) {
  cells = arranged(rims, links.map(((a, b)) => (Int(a), Int(b))))
  expect cells.size == 12 and Set.of(cells.values()).size == 12
}

fn ordered(rim: [SherdNumber], joins: [(Int, Int)]) -> List<SherdNumber>? {
  rim_order(rim, joins.filter_map(((a, b)) => Pair.between(a, b)))
}

test "a rim has an order if it's one chain or ring, and not if it forks or is in parts" {
  expect ordered([1, 2, 3], [(1, 2), (1, 3), (1, 9)]) == some([2, 1, 3])
  expect ordered([1, 2, 3, 4], [(1, 3), (1, 4), (2, 3), (2, 4)]) == some([1, 3, 2, 4])
  expect ordered([1, 2, 3, 4], [(1, 2), (1, 3), (1, 4)]) is none
  expect ordered([1, 2, 3], [(1, 2), (2, 9), (3, 9)]) is none
}

test "nothing is put above a rim, even to touch it" {
  spots =
    List.filled_by(7, i => Spot { number: i + 1, has_rim: i < 3 or i == 5, is_outlier: i > 4 })
  links =
    [(1, 2), (2, 3), (2, 4), (2, 5), (2, 6), (2, 7)].filter_map(((a, b)) => Pair.between(a, b))
  cells = arrange(spots, links, [[1, 2, 3]])
  expect cells[6].row == 0 and [4, 5, 7].all(number => cells[number].row > 0)
}
