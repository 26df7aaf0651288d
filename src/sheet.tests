data Row { name: Text, size: Amount, weights: Weights }
Row is csv.Csv

fn rows(contents: [u8]) -> List<Row> {
  var found = List<Row>()
  each_row<Row>(:samples, contents, row => {
    if row.name == "bad" { fail BadRow { problem: "it's bad" } }
    found.push(row)
  })

  found
}

fn refusal(contents: [u8]) -> Text {
  _ = rows(contents) catch e { return "{e.line}: {e.problem}" }
  "accepted"
}

test "the same row is read from each kind of spreadsheet" {
  contents: [u8] = each(
    "name,size,weights\nloção,1.5,20.1 20\n".bytes,
    "\u{feff}Weights; Name ;Size;Notes\r\n20,1  20;loção;1,5;ok\r\n;;;\r\n".bytes,
    concat(["name;size;weights\nlo", [0xe7, 0xe3], "o;1,5;20,1 20"])[..],
  )

  expect rows(contents)
    == [Row { name: "loção", size: 1.5, weights: Weights { grams: [20.1, 20] } }]
}

test "a mistake is reported with its line" {
  expect refusal("") == "1: there's no column named name"
  expect refusal("name,weights\n") == "1: there's no column named size"
  expect refusal("name,size,weights\na,1,2\n\nbad,1,2\n") == "4: it's bad"
  expect refusal("name,size,weights\na,0,2\n") == "2: size must be 0.001 to 100000"
  expect refusal("name,size,weights\na,1,20,1\n")
    == "2: a row has a different number of cells than the header"
  expect refusal("name;size;weights\na;1.500;20\n")
    == "2: size has a point, but its decimal mark should be a comma"
}

test "weights are positive numbers, and there's at least one" {
  expect Weights.read(each("", "0", "-1", "20 x", "1.020,5", "20.1, 20.2")) is none
}

test "a time has its year first or its day first, and always has a time of day" {
  written = each("2025-03-04 14:30", "04/03/2025 14:30", "4/3/2025 14:30:00")
  expect PlantTime.read(written)?.text() == "2025-03-04 14:30"
  expect PlantTime.read(each("2025-03-04", "04/03/25 14:30", "03/31/2025 14:30")) is none
}

test "every hour reads the same with or without a leading zero, in both forms of time" {
  hour = each(0..24)
  written = "{each("2025-03-04", "04/03/2025")} {hour.zero_pad(each(1, 2))}:05{each("", ":00")}"
  expect PlantTime.read(written)?.text() == "2025-03-04 {hour.zero_pad(2)}:05"
}

test "only the hour may have one digit" {
  time_of_day = each("9", "930", ":30", "9:3", "9:30:0", "009:30", "-9:30", "9:60", "24:00")
  expect PlantTime.read("2025-03-04 {time_of_day}") is none
}
