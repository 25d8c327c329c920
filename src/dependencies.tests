fn listed(pairs: [(Str, Str)]) -> List<Dependency> {
  pairs.map(((system, on)) => Dependency { system, on })
}

test "a change reaches what depends on it, and not what it depends on" {
  dependencies = listed([("ledger", "database"), ("payments", "ledger"), ("app", "payments")])
  reached = reached_by(dependencies, ["ledger"])
  expect reached.keys() == ["ledger", "payments", "app"]
  expect chain_to(reached, "app") == ["ledger", "payments", "app"]
  expect chain_to(reached, "ledger") == ["ledger"]
}

test "the chain is a shortest one, from whichever changed system is nearest" {
  dependencies = listed([("b", "a"), ("c", "b"), ("d", "c"), ("d", "a"), ("c", "z")])
  reached = reached_by(dependencies, ["a", "z", "a"])
  expect chain_to(reached, "d") == ["a", "d"]
  expect chain_to(reached, "c") == ["z", "c"]
}

test "dependencies may form a cycle" {
  reached = reached_by(listed([("a", "a"), ("b", "a"), ("a", "b")]), ["b"])
  expect reached.keys() == ["b", "a"]
  expect chain_to(reached, "a") == ["b", "a"]
}
