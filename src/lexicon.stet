// Sorts one group's spellings into values, and chooses how each value is written.
import ./groups { Group }
import ./rules { Column }
import ./values { Value, Values }

// A text as it's found in a column, or as a rule sets it against one.
pub data Use { column: Column, spelling: Value }

// Each value goes by one of its spellings, which is its standard: the first text of its list, or
// else the one that the group's cells have most often, or else one that a rule quotes.
pub type Lexicon {
  pub readonly standards: Map<Value, Value>,
  // The spelling that a column has most often, where that isn't the standard and there's no list.
  commonest: Map<(Column, Value), Value>,
}
  claim every key, spelling in @commonest { @standards.get(spelling) == key.1 }

// One way to spell the value that `key` stands for.
data Candidate<K> { key: K, spelling: Value, text: Str, cells: Int, heads_list: Bool = false }

// `counts` has the input's cells for each use. It and `quotes` may cover other groups too.
pub fn Lexicon.new(group: Group, counts: Map<Use, Int>, quotes: [Use], values: Values) -> Lexicon {
  // Two spellings get the same standard just when they mean the same.
  claim every a, standard in result.standards {
    every b, other in result.standards {
      (standard == other) == (group.meaning(values.text(a)) == group.meaning(values.text(b)))
    }
  }

  var totals = Map<Value, Int>()
  for _, first in group.lists { totals[first] = 0 }
  for quote in quotes {
    if group.columns.has(quote.column) { totals[quote.spelling] = 0 }
  }

  own = counts.filter_map((use, cells) => {
    if group.columns.has(use.column) { (use, cells) } else { none }
  })

  for (use, cells) in own { totals.get_or_insert(use.spelling, 0) += cells }

  standards = standards_of(totals, group, values)
  listed = Set.of(group.lists.values())
  candidates = own.filter_map(((use, cells)) => {
    value = standards[use.spelling]
    if listed.has(value) { return none }
    Candidate {
      key: (use.column, value),
      spelling: use.spelling,
      text: values.text(use.spelling),
      cells,
    }
  })

  var commonest = Map<(Column, Value), Value>()
  for key, at in best_of(candidates) {
    if candidates[at].spelling != key.1 { commonest[key] = candidates[at].spelling }
  }

  Lexicon { standards, commonest }
}

// Returns the spelling that a blank of this column is filled with.
pub fn Lexicon.for_fill(self, column: Column, value: Value) -> Value {
  claim result == value or @standards.get(result) == value

  @commonest.get((column, value)) else value
}

fn standards_of(totals: Map<Value, Int>, group: Group, values: Values) -> Map<Value, Value> {
  candidates = totals.map((spelling, cells) => {
    text = values.text(spelling)
    meaning = group.meaning(text)
    heads_list = meaning == :listed(spelling)
    Candidate { key: meaning, spelling, text, cells, heads_list }
  })

  best = best_of(candidates)
  Map.of(candidates, each => (each.spelling, candidates[best[each.key]].spelling))
}

// Returns the position of the best candidate for each key.
fn best_of<K: Key + Copy>(candidates: [Candidate<K>]) -> Map<K, Size> {
  claim every key, at in result { at < candidates.size and candidates[at].key == key }
  claim every each in candidates {
    result.get(each.key) is some(at) and not each.beats(candidates[at])
  }

  var best = Map<K, Size>()
  for at, candidate in candidates {
    edit position = best.get_or_insert(candidate.key, at)
    if candidate.beats(candidates[position]) { position = at }
  }

  best
}

// Texts compare by their UTF-8 bytes, which is code point order.
fn Candidate.beats<K>(self, other: Candidate<K>) -> Bool {
  if @heads_list != other.heads_list { return @heads_list }
  if @cells != other.cells { return @cells > other.cells }
  @text < other.text
}
