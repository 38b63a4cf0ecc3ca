const cell_count = 6

type SmallCell = Int where 0 <= it < cell_count
type Kind = blank | held | north | south

fn value_of(kind: Kind) -> Value? {
  match kind {
    :blank | :held => none
    :north => Value(0)
    :south => Value(1)
  }
}

test "linking cells agrees with relabeling a plain list" (
  kinds: [Kind; cell_count],
  links: List<(SmallCell, SmallCell)>,
) {
  var classes = Classes(), labels = List.filled_by(cell_count, cell => cell)
  for kind in kinds { classes.add(value_of(kind), kind is :held) }

  for (a, b) in links {
    before = List.filled_by(cell_count, cell => classes.reading(cell))
    var touched = List<Cell>()
    expect classes.link(a, b, edit touched) == (labels[a] != labels[b])
    labels = labels.map(label => if label == labels[a] { labels[b] } else { label })

    for cell, kind in kinds {
      linked =
        List.filled_by(cell_count, other => other).filter(other => labels[other] == labels[cell])
      found = Set.of(linked.filter_map(other => value_of(kinds[other]))).keys()
      leader = classes.leaders[linked[0]]
      is_disputed = found.size > 1 or linked.any(other => kinds[other] is :held)
      expected: Reading = if value_of(kind) is some(own) {
        if is_disputed { :contested(own) } else { :known(own) }
      } else if found.is_empty() {
        :unknown(leader)
      } else if is_disputed {
        :disputed(leader)
      } else {
        :known(found[0])
      }

      expect linked.has(leader) and classes.reading(cell) == expected
      expect classes.has_clash(cell) == (found.size > 1)
      expect expected == before[cell] or touched.has(cell)
    }
  }
}
