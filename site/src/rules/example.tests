import ./verdict

test "the example shows each kind of trouble" {
  found = verdict.findings(harbor_story())
  expect found.map(it => it.verdict)
    == [:cleared, :cleared, :thin, :cleared, :misquoted, :contradicted, :unconfirmed]
  expect found.map(it => it.origins.size) == [2, 3, 1, 1, 1, 1, 0]
  expect verdict.by_urgency(found).map(it => it.number) == [6, 7, 3, 5, 1, 2, 4]
}
