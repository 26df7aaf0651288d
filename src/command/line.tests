// Builds the sheets that the tests in this folder give to the command.
//
// Unless a test says otherwise, the products are A and B. Both have a target of 204 g, which they
// meet at a setting of 510 and 25 °C. Batch L1 runs on January 1, L2 on the 2nd, and so on.
import server/scenarios { CommandResult }
import ../main
import ../records { Records }
import ../sheet { Sheet }
import ../units { Thousandths }

table usual_heading(kind: Sheet) -> Str {
  :plant       => "margin_percent,dial_max,scale_step"
  :products    => "product,label,unit,ml_per_step"
  :batches     => "batch,product,density,temperature"
  :samples     => "time,batch,nozzle,setting,temperature,weights"
  :maintenance => "time,nozzle,action,note"
}

// The rows of the five sheets, under their headings.
pub data Sheets {
  plant: Text = "2,999,0.1",
  products: List<Text> = ["A,200,g,0.4", "B,200,g,0.4"],
  batches: List<Text> = [],
  samples: List<Text> = [],
  maintenance: List<Text> = [],
  headings: Map<Sheet, Text> = Map.of(Sheet.all, kind => (kind, "{usual_heading(kind)}")),
}

pub fn Sheets.files(self) -> Map<Sheet, Text> {
  Map.of(Sheet.all, kind => {
    rows: List<Text> = match kind {
      :plant => [@plant]
      :products => @products
      :batches => @batches
      :samples => @samples
      :maintenance => @maintenance
    }

    (kind, "{@headings[kind]}\n{rows.map(row => "{row}\n").join("")}")
  })
}

pub fn Sheets.records(self) -> Records {
  files = @files()
  records.read(Clock.now(), kind => copy files[kind].bytes)
}

// Runs the whole command. A test that calls this needs `with scenarios`.
pub fn Sheets.run(self, options: Str = "") -> CommandResult {
  main.run_on(@files(), "line {options}")
}

// Returns the starts for that batch, the corrections and the servicing. It's quicker than `run`.
pub fn Sheets.sections(self, next: Text) -> List<Text> {
  main.advice_on(@records(), next).0.split_text("\n\n").map(section => copy section)
}

// Adds the column margin_percent to products.csv, with a cell for each product.
pub fn Sheets.add_margins(edit self, cells: [Text]) {
  @headings[:products] = "margin_percent,{@headings[:products]}"
  for at, edit row in @products { row = "{cells[at]},{row}" }
}

// Puts these weights in that nozzle's last row.
pub fn Sheets.set_weights(edit self, nozzle: Int, weights: Str) {
  at = @samples.find_last_where(row => row.split(',').get(2) == "{nozzle}")
    else panic("it has been sampled")
  @samples[at] = "{@samples[at].cut_last(',').0},{weights}"
}

// Returns rows of batches.csv from L1 on, for products such as "A A B", at density 1 and 25 °C.
pub fn batches_of(products: Str) -> List<Text> {
  names = products.words().list()
  List.filled_by(names.size, at => "L{at + 1},{names[at]},1,25")
}

pub const usual_weights = "203.6 204.0 204.4"

// Some tests have a line that gives these at a setting of 500.
pub const tight_weights = "204.1 204.2 204.3"

// Returns the weights of three bottles, given their average and how far apart they are.
pub fn three_bottles(milligrams: Int, apart: Int) -> Text {
  [-apart, 0, apart].map(error => "{Thousandths.units(milligrams + error)}").join(" ")
}

// Returns a row of samples.csv for each of the twelve nozzles. `day` is for a batch that doesn't
// run on its own.
pub fn round(
  batch: Int,
  weights: Str = usual_weights,
  setting: Int = 510,
  degrees: Str = "25",
  time: Str = "08:00",
  day: Int? = none,
) -> List<Text> {
  date = "2025-01-{(day else batch).zero_pad(2)}"
  List.filled_by(12, at => "{date} {time},L{batch},{at + 1},{setting},{degrees},{weights}")
}

// Returns a round for each batch from L1 to this one.
pub fn rounds_to(last: Int, weights: Str = usual_weights, setting: Int = 510) -> List<Text> {
  List.filled_by(last, at => round(at + 1, weights, setting)).flat_map(rows => rows)
}

// Returns rows of maintenance.csv for a run of nozzles, at a time in January such as "06 09:00".
pub fn work_on(first: Int, last: Int, action: Str, day_and_time: Str) -> List<Text> {
  List.filled_by(last - first + 1, at => "2025-01-{day_and_time},{first + at},{action},")
}

// A line with other products, on which four nozzles have been sampled in the first of three
// batches.
pub fn shampoo_line() -> Sheets {
  Sheets {
    products: ["Shampoo,200,ml,0.5", "Cream,50,g,0.4"],
    batches: ["B1,Shampoo,1.05,25", "B2,Shampoo,1.04,25", "B3,Cream,0.95,25"],
    samples: [
      "2025-03-04 09:00,B1,1,400,25,214.0 214.3 214.6",
      "2025-03-04 09:00,B1,2,400,25,210.0 210.3 210.6",
      "2025-03-04 09:00,B1,3,400,25,218.0 218.3 218.6",
      "2025-03-04 09:00,B1,4,400,25,213.7 214.0 214.3",
    ],
  }
}

const example = embed "../../example/"

// The line that README.md shows.
pub fn example_line() -> Sheets {
  Sheets {
    plant: example_rows(:plant)[0],
    products: example_rows(:products),
    batches: example_rows(:batches),
    samples: example_rows(:samples),
    maintenance: example_rows(:maintenance),
  }
}

fn example_rows(kind: Sheet) -> List<Text> {
  (_, contents) = example.first_where(file => file.0 == kind.file_name) else panic("it's there")
  lines = contents.utf8()?.lines() else panic("it's UTF-8")
  expect lines[0] == usual_heading(kind)
  lines[1..].map(row => copy row)
}
