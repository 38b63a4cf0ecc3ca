// Groups the cells that the rules have linked into classes, and decides what each cell then holds.
// This is the only place where a blank gets a value.
import ./values { Value }

pub type Cell = Size

// What a cell holds. A blank without a value is named after its class's leader, so two such blanks
// read the same just when they're linked.
pub type Reading =
  | known(Value)
  | unknown(Cell)
  | disputed(Cell)    // A blank in a disputed class.
  | contested(Value)  // A given value in a disputed class.

// A contested value still counts for its own record, so conditions see it as known.
pub fn Reading.at_face_value(self) -> Reading {
  if self is :contested(value) { :known(value) } else { self }
}

// What the values in a class add up to. `agreed` names one of the cells that have the value.
type Verdict = open | agreed(Cell) | clashing

// Each list has an entry for every cell, but the last three only count at a class's leader. Every
// cell points straight at its leader, so a link moves the smaller class into the larger.
pub type Classes {
  pub readonly given: List<Value?> = [],
  pub readonly leaders: List<Cell> = [],
  followers: List<List<Cell>> = [],
  verdicts: List<Verdict> = [],
  is_held: List<Bool> = [],
}
  claim @leaders.size == @given.size and @followers.size == @given.size
  claim @verdicts.size == @given.size and @is_held.size == @given.size
  claim every leader in @leaders { leader < @leaders.size and @leaders[leader] == leader }

  // A leader's followers are just the other cells of its class.
  claim every cell, leader in @leaders { cell == leader or @followers[leader].has(cell) }
  claim every leader, cells in @followers {
    every cell in cells { cell < @leaders.size and @leaders[cell] == leader }
  }

  // A verdict takes in every value in its class, and no other.
  claim every cell, leader in @leaders { admits(@verdicts[leader], @given[cell], @given) }
  claim every cell, verdict in @verdicts {
    if verdict is :agreed(source) {
      source < @given.size and @given[source] is not none and @leaders[source] == @leaders[cell]
    }
  }
  claim every cell, verdict in @verdicts {
    if verdict is :clashing { values_differ(@given, @leaders, cell) }
  }

spec fn values_differ(given: [Value?], leaders: [Cell], cell: Cell) -> Bool {
  any a in 0..given.size {
    any b in 0..given.size {
      leaders.get(a) == leaders.get(cell)
        and leaders.get(b) == leaders.get(cell)
        and given[a] is not none
        and given[b] is not none
        and given[a] != given[b]
    }
  }
}

spec fn admits(verdict: Verdict, value: Value?, given: [Value?]) -> Bool {
  match verdict {
    :open => value is none
    :agreed(source) => source < given.size and (value is none or value == given[source])
    :clashing => true
  }
}

// Says what `reading` returns.
pub spec fn Classes.reads(self, cell: Cell) -> Reading {
  require cell < @given.size
  claim if result is :known(value) { @agrees_on(cell, value) }
  claim (result is :disputed(_) | :contested(_))
    == (@clashes(cell) or (@is_held_back(cell) and result is not :unknown(_)))
  claim if result is :unknown(leader) | :disputed(leader) {
    leader == @leaders[cell] and @given[cell] is none
  }

  leader = @leaders[cell]
  own = @given[cell]
  if @verdicts[leader] is :open { return :unknown(leader) }
  if @verdicts[leader] is :agreed(source)
      and not @is_held[leader]
      and @given[source] is some(value) {
    return :known(value)
  }

  if own is some(value) { :contested(value) } else { :disputed(leader) }
}

// Two of the cells that are linked to this one were given different values.
pub spec fn Classes.clashes(self, cell: Cell) -> Bool { values_differ(@given, @leaders, cell) }

pub spec fn Classes.is_held_back(self, cell: Int) -> Bool {
  0 <= cell < @given.size and @is_held[@leaders[cell]]
}

pub spec fn Classes.are_linked(self, a: Int, b: Int) -> Bool {
  0 <= a < @given.size and 0 <= b < @given.size and @leaders[a] == @leaders[b]
}

// A cell that's linked to this one was given the value, and none was given another.
pub spec fn Classes.agrees_on(self, cell: Int, value: Value) -> Bool {
  (any other, own in @given { @are_linked(cell, other) and own == value })
    and every other, own in @given { not @are_linked(cell, other) or own is none or own == value }
}

pub spec fn Classes.class_count(self) -> Int {
  claim result >= 0

  range_list(0, @leaders.size).count(cell => @leaders[cell] == cell)
}

pub fn Classes.new() -> Classes { Classes {} }

// Adds a cell in a class of its own. A class with a held cell is disputed once it has any value.
pub fn Classes.add(edit self, given: Value?, is_held: Bool) {
  claim @given == old @given + [given]
  claim @leaders == old @leaders + [old @given.size]
  claim @is_held_back(old @given.size) == is_held
  claim @class_count() == (old self).class_count() + 1
  claim every cell in 0..old @given.size {
    @reads(cell) == (old self).reads(cell) and @is_held_back(cell) == (old self).is_held_back(cell)
  }

  cell = @given.size
  @given.push(given)
  @leaders.push(cell)
  @followers.push([])
  @verdicts.push(if given is none { :open } else { :agreed(cell) })
  @is_held.push(is_held)
}

pub fn Classes.reading(self, cell: Cell) -> Reading {
  require cell < @given.size
  claim result == @reads(cell)
  claim if @is_held_back(cell) or @has_clash(cell) { result is not :known(_) }

  // A given value is never overwritten.
  claim if @given[cell] is some(own) { result == :known(own) or result == :contested(own) }

  // No value is chosen over another that it's linked to.
  claim if result is :known(chosen) {
    every other, other_value in @given {
      if @leaders[other] == @leaders[cell] { other_value is none or other_value == chosen }
    }
  }

  // No value is made up, or taken from a cell that isn't linked.
  claim if result is :known(chosen) {
    any other in 0..@given.size {
      @leaders[other] == @leaders[cell] and @given[other] == chosen
    }
  }

  claim if @given[cell] is none { result is not :contested(_) }

  // A linked value fills the blank, unless there's a clash or a hold.
  claim if result is not :known(_) and not @has_clash(cell) and not @is_held[@leaders[cell]] {
    every other, other_value in @given { @leaders[other] != @leaders[cell] or other_value is none }
  }

  shared_reading = @blank_reading(@leaders[cell])
  value = @given[cell] else return shared_reading
  if shared_reading is :disputed(_) { :contested(value) } else { :known(value) }
}

fn Classes.blank_reading(self, leader: Cell) -> Reading {
  match @verdicts[leader] {
    :open => :unknown(leader)
    :agreed(source) if not @is_held[leader] => :known(@given[source] else panic("it has a value"))
    :agreed(_) | :clashing => :disputed(leader)
  }
}

// Returns the one value in the cell's class, even if a hold keeps it from filling the blanks.
pub fn Classes.sole_value(self, cell: Cell) -> Value? {
  require cell < @given.size

  if @verdicts[@leaders[cell]] is :agreed(source) { @given[source] } else { none }
}

// Returns whether the cell's class has two different values in it.
pub fn Classes.has_clash(self, cell: Cell) -> Bool {
  require cell < @given.size
  claim result == @clashes(cell)

  @verdicts[@leaders[cell]] is :clashing
}

// Merges two cells' classes, and returns false if they were one already. Adds to `touched` every
// cell whose reading changes, and perhaps others.
pub fn Classes.link(edit self, a: Cell, b: Cell, edit touched: List<Cell>) -> Bool {
  require a < @given.size, b < @given.size
  claim @given == old @given

  // The two classes become one, and no other class changes.
  claim @leaders[a] == old @leaders[a] or @leaders[a] == old @leaders[b]
  claim every cell, was in old @leaders {
    @leaders[cell]
      == if was == old @leaders[a] or was == old @leaders[b] { @leaders[a] } else { was }
  }

  claim result == (old @leaders[a] != old @leaders[b])
  claim @class_count() == (old self).class_count() - Int(result)
  claim every cell in 0..@given.size {
    @is_held_back(cell)
      == if @are_linked(cell, a) {
        (old self).is_held_back(a) or (old self).is_held_back(b)
      } else {
        (old self).is_held_back(cell)
      }
  }

  claim every cell in old touched { touched.has(cell) }
  claim every cell in 0..@given.size { @reads(cell) == (old self).reads(cell) or touched.has(cell) }
  claim result or touched == old touched

  var kept = @leaders[a], moved = @leaders[b]
  if kept == moved { return false }
  if @followers[kept].size < @followers[moved].size { swap(edit kept, edit moved) }

  touched.push(moved)
  touched.extend(@followers[moved])
  before = @blank_reading(kept)
  @merge(kept, moved)
  if @blank_reading(kept) != before {
    touched.push(kept)
    touched.extend(@followers[kept])
  }

  true
}

fn Classes.merge(edit self, kept: Cell, moved: Cell) {
  proved require kept < @given.size and moved < @given.size and kept != moved
  proved require @leaders[kept] == kept and @leaders[moved] == moved
  claim @given == old @given
  claim every cell, was in old @leaders {
    @leaders[cell] == if was == moved { kept } else { was }
  }

  claim @is_held == (old @is_held).with_item_at(kept, old @is_held[kept] or old @is_held[moved])
  claim @class_count() == (old self).class_count() - 1
  claim every cell, was in old @verdicts { cell == kept or @verdicts[cell] == was }

  @verdicts[kept] = combine(@verdicts[kept], @verdicts[moved], @given)
  @is_held[kept] = @is_held[kept] or @is_held[moved]

  var newcomers = replace(edit @followers[moved], [])
  newcomers.push(moved)
  for at, cell in newcomers {
    invariant every other, was in old @leaders {
      @leaders[other] == if newcomers[..at].has(other) { kept } else { was }
    }

    @leaders[cell] = kept
  }

  @followers[kept].append(newcomers)
  proof count_differs_at(
    range_list(0, @leaders.size),
    moved,
    cell => @leaders[cell] == cell,
    cell => (old @leaders)[cell] == cell,
  )
}

fn combine(first: Verdict, second: Verdict, given: [Value?]) -> Verdict {
  match (first, second) {
    (:open, _) => second
    (_, :open) => first
    (:agreed(a), :agreed(b)) if given[a] == given[b] => first
    else => :clashing
  }
}
