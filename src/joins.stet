// Finds the combinations of buckets that meet a rule's conditions.
//
// A new bucket is joined with those that came before it, by always taking the lookup with the
// fewest answers next. That can still be slow: a tax rate leads to every sale in its region, though
// few are in its category. Starting from each sale would be quick, but nothing says so in advance.
// So for each step that's wasted, a step is spent on sweeps, each of which starts from every bucket
// of one variable. If one of them finishes, it has all the combinations that are still to come.
part of matcher

// A bucket's position for each variable.
type Combination = List<Size>

// Chooses a bucket for `variable`, by looking up earlier variables' `keys` in one of its indexes.
type Step { variable: Size, index: Size, keys: List<Field> }

// Each variable only goes through the buckets below its limit.
type Search {
  limits: List<Size>,
  is_chosen: List<Bool>,
  chosen: Combination,
  found: List<Combination> = [],
  step_count: Int = 0,
}

fn Search.new(take limits: List<Size>) -> Search {
  Search { is_chosen: List.filled(limits.size, false), chosen: List.filled(limits.size, 0), limits }
}

// A step chooses one bucket, so each combination that's found takes at most a step for each
// variable. Any more went into dead ends. This is negative if combinations share their first steps,
// which makes up for other searches' waste.
fn Search.wasted_steps(self) -> Int { @step_count - @found.size * @chosen.size }

// `done` counts the buckets of its variable that it has started from.
type Sweep { variable: Size, search: Search, done: Size = 0 }

// How the buckets that are waiting get their combinations. `swept` has those of a sweep that has
// finished, by the serial of their latest bucket.
type Race {
  waste: Int = 0,
  sweeps: List<Sweep>? = none,
  swept: Map<Size, List<Combination>>? = none,
}

// Returns the combinations of a variable's next bucket with the buckets before it.
fn Matcher.join_next(edit self, variable: Size) -> List<Combination> {
  bucket = @variables[variable].joined_count
  @variables[variable].joined_count += 1
  var found = if edit @race.swept is some(swept) {
    swept.swap_remove(@variables[variable].buckets.value_at(bucket).serial) else []
  } else {
    var search = Search(@variables.map(candidates => candidates.joined_count))
    if search.limits.has(0) { return [] }
    @descend(variable, bucket, @variables.size - 1, edit search)
    @sweep(search.wasted_steps())
    search.found
  }

  // Their order decides which reason is given, so it mustn't depend on how they were found.
  if found.size > 1 {
    found.sort_by(buckets => @precedence[variable].map(at => buckets[at]))
  }

  found
}

// Adds to the waste, and spends as many steps on the sweeps. None could finish in fewer steps than
// it has buckets, so they don't begin until the waste is more than that.
fn Matcher.sweep(edit self, waste: Int) {
  @race.waste += waste
  if @variables.size < 3 or @race.waste <= @bucket_count { return }
  var sweeps = replace(edit @race.sweeps, none) else {
    limits: List<Size> = @variables.map(candidates => candidates.buckets.size)
    List.filled_by(limits.size, variable => Sweep { variable, search: Search(limits) })
  }

  for _ in 0..@bucket_count {
    if @race.waste <= @bucket_count { break }
    at = sweeps.find_min_by(each => each.search.step_count) else break
    edit sweep = sweeps[at]
    count_before = sweep.search.step_count
    @descend(sweep.variable, sweep.done, @variables.size - 1, edit sweep.search)
    @race.waste -= sweep.search.step_count - count_before
    sweep.done += 1
    if sweep.done == sweep.search.limits[sweep.variable] {
      @race.swept = sweep.search.found.group_by(buckets => @latest_serial(buckets))
      return
    }

    // If each bucket led to one of each other variable, it would take a step for each variable.
    // This leaves room for what records read earlier, and gives up on a sweep that's nothing like
    // that.
    if sweep.search.step_count > @bucket_count + sweep.done * @variables.size.pow(2) {
      _ = sweeps.remove(at)
    }
  }

  @race.sweeps = sweeps
}

fn Matcher.latest_serial(self, buckets: [Size]) -> Size {
  serials = List.filled_by(buckets.size, at => @variables[at].buckets.value_at(buckets[at]).serial)
  serials.max() else panic("a rule has a record")
}

// Chooses a bucket for a variable, and finds each way to choose for the `left` that remain.
fn Matcher.descend(edit self, variable: Size, bucket: Size, left: Size, edit search: Search) {
  decreases left

  search.step_count += 1
  search.chosen[variable] = bucket
  search.is_chosen[variable] = true
  if left == 0 {
    if @joins.all(join => holds(join, field => @reading(search.chosen, field))) {
      search.found.push(search.chosen)
    }
  } else {
    (next, partners) = @narrowest(search)
    for partner in partners { @descend(next, partner, left - 1, edit search) }
  }

  search.is_chosen[variable] = false
}

// Returns the variable with the fewest buckets that could go with the chosen ones, and those
// buckets.
fn Matcher.narrowest(edit self, search: Search) -> (Size, List<Size>) {
  fork = @forks.position(search.is_chosen) else @add_fork(search.is_chosen)
  steps = @forks.value_at(fork)
  var variable = steps[0].variable, fewest = @partners(steps[0], search)
  for step in steps[1..] {
    if fewest.size <= 1 { break }
    partners = @partners(step, search)
    if partners.size < fewest.size { (variable, fewest) = (step.variable, partners) }
  }

  (variable, copy fewest)
}

fn Matcher.partners(self, step: Step, search: Search) -> [Size] {
  from self

  key = step.keys.map(field => @reading(search.chosen, field))
  candidates = @variables[step.variable]

  // With hubs there are two variables, and a bucket that isn't a hub only goes with those that are.
  index = if candidates.hubs is some(hubs) and not @is_hub(1 - step.variable, key, search) {
    hubs.index
  } else {
    candidates.indexes[step.index]
  }

  buckets = index.buckets.get(key) else return []
  buckets[..buckets.partition_point(bucket => bucket < search.limits[step.variable])]
}

fn Matcher.is_hub(self, variable: Size, key: [Reading], search: Search) -> Bool {
  @variables[variable].hubs is some(hubs) and hubs.index.buckets[key].has(search.chosen[variable])
}

// Works out the steps that can follow these variables, and returns their position. A variable that
// no equality narrows down is only tried when there's no other.
fn Matcher.add_fork(edit self, is_chosen: [Bool]) -> Size {
  all = List<Size>.filled_by(is_chosen.size, at => at)
  (chosen, left) = (all.filter(at => is_chosen[at]), all.filter(at => not is_chosen[at]))
  narrowed = left.filter(at => not equalities(@joins, at, chosen).is_empty())
  var steps = List<Step>()
  for variable in if narrowed.is_empty() { left } else { narrowed } {
    pairs = equalities(@joins, variable, chosen)
    index = @variables[variable].index_on(pairs.map(pair => pair.0))
    steps.push(Step { variable, index, keys: pairs.map(pair => pair.1) })
  }

  @forks.put(is_chosen, steps)
  @forks.size - 1
}

// Returns the variables from `start`, each time going to the one that the most equalities tie in.
fn precedence_from(start: Size, count: Size, joins: [Condition]) -> List<Size> {
  var chosen: List<Size> = [start]
  for _ in 1..count {
    left = List<Size>.filled_by(count, at => at).filter(at => not chosen.has(at))
    chosen.push(left.max_by(at => equalities(joins, at, chosen).size) else panic("one is left"))
  }

  chosen
}

// Returns each column of `variable` that has to equal a field of a chosen one, with that field.
fn equalities(joins: [Condition], variable: Size, chosen: [Size]) -> List<(Size, Field)> {
  var pairs = List<(Size, Field)>()
  for join in joins {
    :equal(left, :field(right)) = join else continue
    for (own, other) in [(left, right), (right, left)] {
      if own.variable == variable and chosen.has(other.variable) { pairs.push((own.column, other)) }
    }
  }

  pairs
}
