import ./samples { same_region, sample }

fn chased(files: [Str], rules_text: Str) -> Text {
  given = sample(files, rules_text)
  var dataset = Dataset(given.tables)
  chase = run(given.rules, edit dataset, Set())
  expect chase.retracted.is_empty()
  given.show(dataset, chase.readings)
}

test "values flow both ways, and blanks that must be equal are linked" {
  expect chased(
    [
      "stores: code,region / S1,North / S2, / S3,",
      "sales: store,region / S1, / S2,South / S2, / S3,",
    ],
    same_region,
  ) == "S1,North / S2,South / S3,?1 / S1,North / S2,South / S2,South / S3,?1"
}

test "two blanks don't match just because they're blank" {
  expect chased(["stores: code,region / ,North", "sales: store,region / ,"], same_region)
    == "?1,North / ?2,?3"
}

test "linked blanks do match, whichever rule comes first" {
  x_y = `rule "1" for a in t, b in t where a.x = b.x then a.y = b.y `
  y_z = `rule "2" for a in t, b in t where a.y = b.y then a.z = b.z `
  expect chased(["t: x,y,z / k,,v / k,,"], each(x_y + y_z, y_z + x_y)) == "k,?1,v / k,?1,v"
}

test "values that clash both stay, and neither fills a blank" {
  expect chased(
    ["stores: code,region / S1,North", "sales: store,region / S1, / S1,South"],
    same_region,
  ) == "S1,North / S1,!1 / S1,South"
}

test "a dispute doesn't spread through a value that a rule states" {
  expect chased(["t: x,y / 1,South / 2,"], `rule "r" for a in t then a.y = "North"`)
    == "1,South / 2,North"
}
