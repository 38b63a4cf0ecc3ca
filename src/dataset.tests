import ./samples { sample }

test "cells are numbered in order, and a placeholder or a carrier keeps its number" {
  var dataset = Dataset(sample(["a: x,y / 1,", "b: z / 2 / 3"], "").tables)
  cause = Match { rule: 0, records: [2] }
  expect dataset.input_count == 3 and dataset.given[1] is none
  expect dataset.cell(cause, Field { variable: 0, column: 0 }) == 3

  key = PlaceholderKey { shape: 0, asked: [none] }
  for _ in 0..2 {
    expect dataset.placeholder(0, key) == 3 and dataset.places[5] == :slot(3, 1)
    expect dataset.carrier(:stated(0), Value(0), 1) == 6
    expect dataset.carrier(:stated(0), Value(0), 4) == 7
  }
}
