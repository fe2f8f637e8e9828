import ./samples { night_ferry, production_json }

fn refusal(before: Str, after: Str) -> Text {
  _ = Production.parse(production_json.replace(before, after)) catch e { return e.reason }
  "accepted"
}

test "folders that share a drive are found on it, however they're spelled" {
  folder = each("/raid/day1", "/raid//day1/", "/raid/./day1")
  expect night_ferry().locate(folder) == Place { drive: 0, folder: "/raid/day1/" }
  expect night_ferry().locate("/edit")?.drive == 0
  expect night_ferry().locate("/shuttle/day1")?.drive == 1
}

test "a folder that only looks like a listed one is on no drive" {
  expect night_ferry().locate(each("/raid2", "raid", "/", "", "/raid/../shuttle")) is none
}

test "a drive that's mounted inside another's folder keeps its own folders" {
  nested = Production.parse(production_json.replace("/tape", "/raid/tape"))
  expect nested.locate("/raid/tape/day1")?.drive == 2
  expect nested.locate("/raid/tapes")?.drive == 0
}

test "one device can't be listed as two" {
  expect refusal("Tape", "raid") == "the drive raid is listed twice"
  expect refusal("/tape", "/raid/") == "the folder /raid/ is listed twice"
  expect refusal("/tape", "/tape/../raid") == "/tape/../raid has .. in it"
}

test "a production needs at least one copy, and a misspelled field is refused" {
  expect refusal(`"copies": 2`, `"copies": 0`).contains("copies")
  expect refusal(`"copies"`, `"copys"`) == "line 1: the name at column 25 isn't allowed here"
  expect refusal(": 50", ": 0").contains("mb_per_second")
}
