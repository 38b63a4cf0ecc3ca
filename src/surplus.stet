// Finds the placeholders that can be left out, since the other records meet every need that they
// do.
import ./dataset { RecordId }
import ./supply { Demand }

// A demand, with the rule that makes it.
pub data RuleDemand { rule: Size, demand: Demand }

// `by` has the placeholders in a match that needs the record. It lapses if one of them is left out.
pub data Dependency { on: RuleDemand, by: List<RecordId> }

// Each demand's providers are all the records that would do for it.
pub type Providers = Map<RuleDemand, Set<RecordId>>

// Demands go by their positions in `providers`.
type Cover {
  providers: Providers,
  dependents: List<List<List<RecordId>>>,
  demands: Map<RecordId, List<Size>> = Map(),
  // The placeholders that have been found to stay, and those that haven't been left out.
  firm: Set<RecordId> = Set(),
  left: Set<RecordId>,
}

// Returns the placeholders to leave out, and removes them from the providers. Each dependency that
// hasn't lapsed still has one. Where either of two could go, the later stays.
pub fn find(
  placeholders: [RecordId],
  dependencies: Set<Dependency>,
  edit providers: Providers,
) -> Set<RecordId> {
  var cover = Cover {
    dependents: List.filled(providers.size, []),
    providers: replace(edit providers, Map()),
    left: Set.of(placeholders),
  }

  for dependency in dependencies {
    position = cover.providers.position(dependency.on) else panic("each demand is given")
    cover.dependents[position].push(dependency.by)
  }

  for position in 0..cover.providers.size {
    for id in cover.providers.value_at(position) {
      cover.demands.get_or_insert(id, []).push(position)
    }
  }

  for id in placeholders {
    if not cover.left.has(id) { continue }
    if cover.going_with(id) is some(going) { cover.leave_out(going) } else { cover.firm.add(id) }
  }

  providers = take cover.providers
  Set.of(placeholders.filter(id => not cover.left.has(id)))
}

// Returns a placeholder and those that would have to go with it, since they need one that goes. So
// placeholders that only need each other go together. Returns none if that would leave a need
// unmet.
fn Cover.going_with(self, first: RecordId) -> Set<RecordId>? {
  var going = Set.of([first]), losses = Map<Size, Int>()
  for done in 0..@left.size {
    if done == going.size { break }
    for position in @demands.get(going.key_at(done)) else [] {
      losses.increment(position)
      if losses[position] < @providers.value_at(position).size { continue }
      for by in @dependents[position] {
        if by.any(id => going.has(id) or not @left.has(id)) { continue }
        going.add(try by.last_where(id => not @firm.has(id)))
      }
    }
  }

  going
}

fn Cover.leave_out(edit self, going: Set<RecordId>) {
  for id in going {
    @left.swap_remove(id)
    for position in @demands.get(id) else [] { @providers.value_at(position).swap_remove(id) }
  }
}
