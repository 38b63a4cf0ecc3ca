// Each need is given as the placeholders in its match, and those that would do for it.
fn left_out(count: Size, all: [(List<RecordId>, List<RecordId>)]) -> List<RecordId> {
  var calls = Set<Call>(), providers = Map<Duty, Set<RecordId>>()
  for rule, (by, ids) in all {
    duty = Duty { rule, demand: [] }
    calls.add(Call { duty, by })
    providers[duty] = Set.of(ids)
  }

  find(List.filled_by(count, id => id), calls, edit providers).keys()
}

test "where either of two placeholders could go, only one does" {
  expect left_out(3, [([], [0, 2]), ([], [1, 2]), ([], [0, 1]), ([], [2])]) == [0]
}

test "a placeholder stays if one that stays needs it" {
  expect left_out(3, [([], [0]), ([0], [1]), ([1], [2])]).is_empty()
  expect left_out(3, [([], [2]), ([2], [1]), ([1], [0])]).is_empty()
}

test "placeholders that only need each other go together" {
  expect left_out(3, [([], [0, 2]), ([0], [1]), ([1], [0]), ([], [2])]) == [0, 1]
}
