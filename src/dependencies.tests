fn listed(pairs: [(Str, Str)]) -> List<Dependency> {
  pairs.map(((system, on)) => Dependency { system, on })
}

test "a change reaches what depends on it, and not what it depends on" {
  dependencies = listed([("ledger", "database"), ("payments", "ledger"), ("app", "payments")])
  affected = affected_by(dependencies, ["ledger"])
  expect affected.keys() == ["ledger", "payments", "app"]
  expect chain_to(affected, "app") == ["ledger", "payments", "app"]
  expect chain_to(affected, "ledger") == ["ledger"]
}

test "the chain is a shortest one, from whichever changed system is nearest" {
  dependencies = listed([("b", "a"), ("c", "b"), ("d", "c"), ("d", "a"), ("c", "z")])
  affected = affected_by(dependencies, ["a", "z", "a"])
  expect chain_to(affected, "d") == ["a", "d"]
  expect chain_to(affected, "c") == ["z", "c"]
}

test "dependencies may form a cycle" {
  affected = affected_by(listed([("a", "a"), ("b", "a"), ("a", "b")]), ["b"])
  expect affected.keys() == ["b", "a"]
  expect chain_to(affected, "a") == ["b", "a"]
}
