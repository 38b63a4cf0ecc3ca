// Groups the cells that the rules have linked into classes, and decides what each cell then holds.
// This is the only place where a blank gets a value.
import ./values { Value }

pub type Cell = Size

// What a cell holds. A blank without a value is named after its class's leader, so two such blanks
// read the same just when they're linked.
pub type Reading =
  | known(Value)
  | unknown(Cell)
  | disputed(Cell)    // A blank in a disputed class.
  | contested(Value)  // A given value in a disputed class.

// A contested value still counts for its own record, so conditions see it as known.
pub fn Reading.at_face_value(self) -> Reading {
  if self is :contested(value) { :known(value) } else { self }
}

// What the values in a class add up to. `agreed` names one of the cells that have the value.
type Verdict = open | agreed(Cell) | clashing

// Each list has an entry for every cell, but the last three only count at a class's leader. Every
// cell points straight at its leader, so a link moves the smaller class into the larger.
pub type Classes {
  pub readonly given: List<Value?> = [],
  pub readonly leaders: List<Cell> = [],
  followers: List<List<Cell>> = [],
  verdicts: List<Verdict> = [],
  is_held: List<Bool> = [],
}

pub fn Classes.new() -> Classes { Classes {} }

// Adds a cell in a class of its own. A class with a held cell is disputed once it has any value.
pub fn Classes.add(edit self, given: Value?, is_held: Bool) {
  cell = @given.size
  @given.push(given)
  @leaders.push(cell)
  @followers.push([])
  @verdicts.push(if given is none { :open } else { :agreed(cell) })
  @is_held.push(is_held)
}

pub fn Classes.reading(self, cell: Cell) -> Reading {
  shared_reading = @blank_reading(@leaders[cell])
  value = @given[cell] else return shared_reading
  if shared_reading is :disputed(_) { :contested(value) } else { :known(value) }
}

fn Classes.blank_reading(self, leader: Cell) -> Reading {
  match @verdicts[leader] {
    :open => :unknown(leader)
    :agreed(source) if not @is_held[leader] => :known(@given[source] else panic("it has a value"))
    :agreed(_) | :clashing => :disputed(leader)
  }
}

// Returns whether the cell's class has two different values in it.
pub fn Classes.has_clash(self, cell: Cell) -> Bool { @verdicts[@leaders[cell]] is :clashing }

// Merges two cells' classes, and returns false if they were one already. Adds to `touched` every
// cell whose reading changes, and perhaps others.
pub fn Classes.link(edit self, a: Cell, b: Cell, edit touched: List<Cell>) -> Bool {
  var kept = @leaders[a], moved = @leaders[b]
  if kept == moved { return false }
  if @followers[kept].size < @followers[moved].size { swap(edit kept, edit moved) }

  touched.push(moved)
  touched.extend(@followers[moved])
  before = @blank_reading(kept)
  @merge(kept, moved)
  if @blank_reading(kept) != before {
    touched.push(kept)
    touched.extend(@followers[kept])
  }

  true
}

fn Classes.merge(edit self, kept: Cell, moved: Cell) {
  @verdicts[kept] = combine(@verdicts[kept], @verdicts[moved], @given)
  @is_held[kept] = @is_held[kept] or @is_held[moved]

  var newcomers = replace(edit @followers[moved], [])
  newcomers.push(moved)
  for cell in newcomers { @leaders[cell] = kept }
  @followers[kept].append(newcomers)
}

fn combine(first: Verdict, second: Verdict, given: [Value?]) -> Verdict {
  match (first, second) {
    (:open, _) => second
    (_, :open) => first
    (:agreed(a), :agreed(b)) if given[a] == given[b] => first
    else => :clashing
  }
}
