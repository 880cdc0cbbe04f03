fn origins_of(pairs: [(Int, Int)], sources: [Int]) -> List<Int> {
  repeats = Map.of(pairs, ((from, to)) => (SourceId(from), SourceId(to)))
  independent(repeats, sources.map(id => SourceId(id))).map(id => Int(id))
}

test "sources that repeat nobody each count, but only once" {
  expect origins_of([], []) == []
  expect origins_of([], [1, 2, 1]) == [1, 2]
}

test "a chain counts as its origin, even one that wasn't cited" {
  expect origins_of([(1, 2), (2, 3), (4, 3)], [1, 2, 4]) == [3]
  expect origins_of([(1, 2), (2, 3), (4, 5)], [1, 3, 4]) == [3, 5]
}

test "a circle confirms nothing, and nor does a source that leads into one" {
  expect origins_of([(1, 1)], [1]) == []
  expect origins_of([(1, 2), (2, 1), (3, 1)], [1, 2, 3, 4]) == [4]
}
