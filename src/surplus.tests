// Each need is given as the placeholders in its match, and those that would do for it.
fn left_out(count: Size, all: [(List<RecordId>, List<RecordId>)]) -> List<RecordId> {
  var dependencies = Set<Dependency>(), providers = Map<RuleDemand, Set<RecordId>>()
  for rule, (by, ids) in all {
    on = RuleDemand { rule, demand: [] }
    dependencies.add(Dependency { on, by })
    providers[on] = Set.of(ids)
  }

  find(List.filled_by(count, id => id), dependencies, edit providers).keys()
}

test "where either of two placeholders could go, only one does" {
  expect left_out(3, [([], [0, 2]), ([], [1, 2]), ([], [0, 1]), ([], [2])]) == [0]
}

test "a placeholder stays if one that stays needs it" {
  expect left_out(3, [([], [0]), ([0], [1]), ([1], [2])]).is_empty()
  expect left_out(3, [([], [2]), ([2], [1]), ([1], [0])]).is_empty()
}

test "placeholders that only need each other go together" {
  expect left_out(3, [([], [0, 2]), ([0], [1]), ([1], [0]), ([], [2])]) == [0, 1]
}
