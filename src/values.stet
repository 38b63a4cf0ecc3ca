// Numbers each distinct text, so that the rest of the program compares and hashes numbers.

pub type Value = distinct Int

pub type Values { texts: Set<Text>, blank_markers: List<Text> }

// `blank_markers` are texts such as "NA" that stand for a missing value.
pub fn Values.new(blank_markers: [Text] = []) -> Values {
  Values { texts: Set(), blank_markers: copy blank_markers }
}

pub fn Values.is_blank(self, text: Str) -> Bool {
  text.is_blank() or @blank_markers.any(marker => marker == text)
}

// Returns the value that a cell's text stands for, or none if the cell is a blank.
pub fn Values.read(edit self, text: Str) -> Value? {
  claim (result is none) == (text.is_blank() or @blank_markers.any(marker => marker == text))

  // A value is written as it was read, whatever is read later.
  claim if result is some(value) { @spells(value, text) }
  claim result is none or @has(text)
  claim every at in 0..old @texts.size { @spells(Value(at), (old @texts).key_at(at)) }

  if @is_blank(text) { return none }
  if @texts.position(text) is some(position) { return Value(position) }
  @texts.add(text)
  Value(@texts.size - 1)
}

pub fn Values.text(self, value: Value) -> Str {
  claim @spells(value, result)

  @texts.key_at(Int(value))
}

// Returns whether a text has been read as a value.
pub fn Values.has(self, text: Str) -> Bool { @texts.has(text) }

pub spec fn Values.spells(self, value: Value, text: Str) -> Bool {
  0 <= Int(value) < @texts.size and @texts.key_at(Int(value)) == text
}

test "values are equal only if they're spelled the same" {
  var values = Values()
  north = values.read("North") else panic("it isn't blank")
  expect values.read(each("north", "North ")) != north
  expect values.read("North") == north and values.text(north) == "North"
}

test "a blank is empty, all spaces or a marker" {
  var values = Values(["NA"])
  expect values.read(each("", " \t", "NA")) is none
  expect values.read(each("na", "0", "?1")) is not none
}
