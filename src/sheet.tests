data Row { name: Text, size: Amount, weights: Weights }
Row is csv.Csv

fn rows(contents: [u8]) -> List<Row> {
  var found = List<Row>()
  each_row<Row>(:samples, contents, row => {
    if row.name == "bad" { fail BadRow { problem: "it's bad" } }
    found.push(row)
  })

  found
}

fn refusal(contents: [u8]) -> Text {
  _ = rows(contents) catch e { return "{e.line}: {e.problem}" }
  "accepted"
}

test "the same row is read from each kind of spreadsheet" {
  contents: [u8] = each(
    "name,size,weights\nloção,1.5,20.1 20\n".bytes,
    "\u{feff}Weights; Name ;Size;Notes\r\n20,1  20;loção;1,5;ok\r\n;;;\r\n".bytes,
    concat(["name;size;weights\nlo", [0xe7, 0xe3], "o;1,5;20,1 20"])[..],
  )

  expect rows(contents)
    == [Row { name: "loção", size: 1.5, weights: Weights { grams: [20.1, 20] } }]
}

test "a mistake is reported with its line" {
  expect refusal("") == "1: there's no column named name"
  expect refusal("name,weights\n") == "1: there's no column named size"
  expect refusal("name,size,weights\na,1,2\n\nbad,1,2\n") == "4: it's bad"
  expect refusal("name,size,weights\na,0,2\n") == "2: size must be 0.001 to 100000"
  expect refusal("name,size,weights\na,1,20,1\n")
    == "2: a row has a different number of cells than the header"
  expect refusal("name;size;weights\na;1.500;20\n")
    == "2: size has a point, but its decimal mark should be a comma"
}

test "weights are positive numbers, and there's at least one" {
  expect Weights.read(each("", "0", "-1", "20 x", "1.020,5", "20.1, 20.2")) is none
}

test "a time has its year first or its day first, and always has a time of day" {
  written = each("2025-03-04 14:30", "04/03/2025 14:30", "4/3/2025 14:30:00")
  expect PlantTime.read(written)?.text() == "2025-03-04 14:30"
  expect PlantTime.read(each("2025-03-04", "04/03/25 14:30", "03/31/2025 14:30")) is none
}

test "every hour reads the same with or without a leading zero, in both forms of time" {
  hour = each(0..24)
  written = "{each("2025-03-04", "04/03/2025")} {hour.zero_pad(each(1, 2))}:05{each("", ":00")}"
  expect PlantTime.read(written)?.text() == "2025-03-04 {hour.zero_pad(2)}:05"
}

test "only the hour may have one digit" {
  time_of_day = each("9", "930", ":30", "9:3", "9:30:0", "009:30", "-9:30", "9:60", "24:00")
  expect PlantTime.read("2025-03-04 {time_of_day}") is none
}

// A column beside the three that are read. It has a heading or a blank one, and a cell in each row.
data Extra { place: u8, is_headed: Bool, is_filled: [Bool; 3] }

type Extras = List<Extra> where it.size <= 4

test "samples are refused at the first row with anything under a blank heading, and not otherwise" (
  extras: Extras,
  has_semicolons: Bool,
) {
  var lines: List<List<Text>> = [["name", "size", "weights"]]
  lines += List.filled(3, ["a", "1", "20"])
  for at, extra in extras {
    place = Int(extra.place) % (lines[0].size + 1)
    blank = ["", "\"\"", " ", "\u{a0}"][at]
    lines[0].insert(place, if extra.is_headed { "note {at}" } else { blank })
    for row, is_filled in extra.is_filled {
      lines[row + 1].insert(place, if is_filled { ["19", "x", "0", "-"][at] } else { blank })
    }
  }

  contents = lines.map(cells => cells.join(if has_semicolons { ";" } else { "," })).join("\n")
  for row in 0..3 {
    if extras.any(extra => not extra.is_headed and extra.is_filled[row]) {
      expect refusal(contents).starts_with("{row + 2}: ")
      expect refusal(contents).contains("a sample's weights share one cell")
      return
    }
  }

  expect rows(contents).map(row => row.weights.text()) == ["20.000", "20.000", "20.000"]
}

test "a bottle with no heading is refused even on a row of its own" {
  expect refusal("name,size,weights,\na,1,20,\n,,,\n,,,19\n")
    .starts_with("4: column 4 has no heading")
}

test "the other sheets may have anything under a blank heading" (sheet: Sheet) {
  if sheet == :samples { return }
  var count = 0
  each_row<Row>(sheet, "name,size,weights,\na,1,20,19\n", _ => { count += 1 })
  expect count == 1
}
