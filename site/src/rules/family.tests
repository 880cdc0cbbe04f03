type Small = Int where 0 <= it < 8

fn drawn_under(repeats: Repeats, parents: [SourceId], repeaters: [Branch]) -> List<SourceId> {
  var drawn: List<SourceId> = copy parents
  for branch in repeaters {
    expect parents.any(parent => repeats.get(branch.source) == parent)
    drawn.append(drawn_under(repeats, [branch.source], branch.repeaters))
  }

  drawn
}

test "the trees have each source once, and just the origins that are counted" (
  pairs: List<(Small, Small)>,
  cited: List<Small>,
) {
  var repeats = Repeats()
  for (from, to) in pairs { repeats[SourceId(from)] = SourceId(to) }
  sources = cited.map(id => SourceId(id))
  found = families(repeats, sources)
  drawn = found.flat_map(it => drawn_under(repeats, it.root.sources(), it.repeaters))
  expect sources.all(source => drawn.has(source)) and Set.of(drawn).size == drawn.size
  expect drawn.size == found.sum(it => it.members.size)
  ends = found.filter(it => it.root is :origin(_)).flat_map(it => it.root.sources())
  expect ends == origins.independent(repeats, sources)
}
