// Reads one CSV file, as a spreadsheet in Brazil or elsewhere would have saved it.
import csv
import time
import zone
import ./units { Amount, Thousandths }

pub table Sheet | file_name: Str    | optional_columns: [Str] {
  plant         | "plant.csv"       | []
  products      | "products.csv"    | ["margin_percent"]
  batches       | "batches.csv"     | []
  samples       | "samples.csv"     | []
  maintenance   | "maintenance.csv" | []
}

pub data BadRecord { sheet: Sheet, line: Int, problem: Text }

// What a row's handler fails with. `each_row` adds the file and the line.
pub data BadRow { problem: Text }

// Passes each row to `handle`, in order. Columns are found by name, and others are ignored, unless
// they could be a sample's weights.
pub fn each_row<T: csv.Csv + Owned>(sheet: Sheet, contents: [u8], handle: fn(T) fails BadRow) {
  // Excel's plain CSV isn't UTF-8, and has Portuguese letters where Latin-1 does.
  text = if contents.utf8() is some(valid) { copy valid } else { Text.from_latin1(contents) }
  separator = csv.guess_separator(text)
  options = csv.RecordOptions {
    allow_missing: sheet.optional_columns,
    trim_cells: true,
    decimal_mark: if separator == ';' { :comma } else { :point },
  }

  {
    var reader = csv.named_reader(text, separator)
    reader.rename_columns(name => name.trim().lower_ascii())
    for name in csv.column_names<T>() {
      if reader.names.has(name) or sheet.optional_columns.has(name) { continue }
      fail BadRecord { sheet, line: 1, problem: "there's no column named {name}" }
    }

    while reader.next() {
      if reader.row.all(cell => cell.is_blank()) { continue }
      if sheet == :samples { check_cells_are_headed(reader) }
      handle(reader.decode<T>(options)) catch BadRow { problem } {
        fail BadRecord { sheet, line: reader.line, problem }
      }
    }
  } catch e {
    fail match e {
      BadRecord(bad) => bad
      csv.ParseError(bad) => BadRecord { sheet, line: bad.line, problem: "{bad.kind.message()}" }
      csv.RecordError(bad) => BadRecord {
        sheet,
        line: bad.line,
        problem: "{bad.column} {bad.message}",
      }
    }
  }
}

// Bottles that were typed into the next cells would otherwise vanish.
fn check_cells_are_headed(reader: csv.Reader) {
  for at, heading in reader.names {
    if heading.is_blank() and not reader.row[at].is_blank() {
      fail BadRecord {
        sheet: :samples,
        line: reader.line,
        problem: "column {at + 1} has no heading, and a sample's weights share one cell, with spaces between",
      }
    }
  }
}

// A reading of the plant's clock. It has no time zone, and is held as if it were UTC.
pub data PlantTime { moment: Moment }

pub PlantTime is Shown {
  fn text(self) -> Text { zone.format("%Y-%m-%d %H:%M", @moment) }
}

pub PlantTime is FromText {
  misfit = "must be a date and a time, such as 2025-03-31 14:30 or 31/03/2025 14:30"

  fn read(text: Str) -> PlantTime? {
    (day, some(hour)) = text.cut(' ') else return none
    date = try (time.Date.parse(day) else parse_day_first(day))
    zero = if hour.find(':') == 1 { "0" } else { "" }
    PlantTime { moment: date.at(try time.TimeOfDay.parse("{zero}{hour}")) }
  }
}

fn parse_day_first(text: Str) -> time.Date? {
  [day, month, year] = text.split('/').list() else return none
  if year.size != 4 { return none }
  time.Date.of(try year.parse_digits(10), try month.parse_digits(10), try day.parse_digits(10))
}

// The net weights of one or more bottles, in grams.
pub data Weights { grams: List<Amount> } where not grams.is_empty()

pub Weights is Shown {
  fn text(self) -> Text { @grams.map(weight => "{weight}").join(" ") }
}

pub Weights is FromText {
  misfit = "must be grams from 0.001 to 100000, with spaces between, such as 205.1 204.8"

  fn read(text: Str) -> Weights? {
    var grams = List<Amount>()
    for word in text.words() {
      grams.push(try Amount.of(try Thousandths.read(word.replace(",", "."))))
    }

    if grams.is_empty() { none } else { Weights { grams } }
  }
}
