import ./samples { has_store, has_store_in_region, same_region, sample, show }

fn chased(files: [Str], rules_text: Str) -> Text {
  given = sample(files, rules_text)
  var dataset = Dataset(given.tables)
  chase = run(given.rules, edit dataset)
  expect chase.retracted.is_empty()
  show(given.values, dataset, chase.readings, chase.placeholders.keys())
}

test "values flow both ways, and blanks that must be equal are linked" {
  expect chased(
    [
      "stores: code,region / S1,North / S2, / S3,",
      "sales: store,region / S1, / S2,South / S2, / S3,",
    ],
    same_region,
  ) == "S1,North / S2,South / S3,?1 / S1,North / S2,South / S2,South / S3,?1"
}

test "two blanks don't match just because they're blank" {
  expect chased(["stores: code,region / ,North", "sales: store,region / ,"], same_region)
    == "?1,North / ?2,?3"
}

test "linked blanks do match, whichever rule comes first" {
  x_y = `rule "1" for a in t, b in t where a.x = b.x then a.y = b.y `
  y_z = `rule "2" for a in t, b in t where a.y = b.y then a.z = b.z `
  expect chased(["t: x,y,z / k,,v / k,,"], each(x_y + y_z, y_z + x_y)) == "k,?1,v / k,?1,v"
}

test "values that clash both stay, and neither fills a blank" {
  expect chased(
    ["stores: code,region / S1,North", "sales: store,region / S1, / S1,South"],
    same_region,
  ) == "S1,North / S1,!1 / S1,South"
}

test "a dispute doesn't spread through a value that a rule states" {
  expect chased(["t: x,y / 1,South / 2,"], `rule "r" for a in t then a.y = "North"`)
    == "1,South / 2,North"
}

test "a missing record gets one placeholder, which the other rules fill" {
  expect chased(
    ["stores: code,region / S1,North", "sales: store,region / S1, / S9, / S9,West"],
    has_store + same_region,
  ) == "S1,North / S1,North / S9,West / S9,West + S9,West"
}

test "a record that meets the rule once it's filled needs no placeholder" {
  by_region = `rule "r" for a in sales, b in stores where a.region = b.region then a.store = b.code`
  expect chased(
    ["stores: code,region / ,West", "sales: store,region / S9,West"],
    has_store + by_region,
  ) == "S9,West / S9,West"
}

test "a placeholder for a blank shares its unknown" {
  expect chased(["stores: code,region", "sales: store,region / ,West"], has_store)
    == "?1,West + ?1,?2"
}

test "one placeholder does for a vague rule and a precise one" {
  expect chased(
    ["stores: code,region", "sales: store,region / S9,West"],
    has_store + has_store_in_region,
  ) == "S9,West + S9,West"
}

test "a contested value is no reason for a second record" {
  expect chased(
    ["stores: code,region / S1,North", "sales: store,region / S1,South"],
    has_store_in_region + same_region,
  ) == "S1,North / S1,South"
}

test "a contested value isn't copied to a placeholder" {
  all_north = `rule "r" for a in sales then a.region = "North"`
  expect chased(
    ["stores: code,region", "sales: store,region / S9,West"],
    has_store_in_region + all_north,
  ) == "S9,West + S9,!1"
}

test "placeholders lead to more, for as long as there are values to follow" {
  rules_text = `
    rule "1" for e in staff where e.boss is known then some b in staff with b.id = e.boss
    rule "2" for e in staff, c in chart where e.id = c.id then e.boss = c.boss
    `
  expect chased(["staff: id,boss / a,b", "chart: id,boss / b,c / c,d"], rules_text)
    == "a,b / b,c / c,d + b,c + c,d + d,?1"
}
