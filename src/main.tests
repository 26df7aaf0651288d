// These tests run the real main on a simulated machine.
import random
import server/scenarios { CommandResult, read_file, run_command, write_file }
import ./knowledge
import ./sheet { Sheet }
import ./units

// Runs the command on a new machine, whose folder `line` has these files.
pub fn run_on(files: Map<Sheet, Text>, arguments: Str) -> CommandResult {
  var outcome: CommandResult? = none
  scenarios.run(main, autostart: false, () => {
    for kind, contents in files { write_file("line/{kind.file_name}", contents) }
    outcome = run_command(arguments)
  })

  outcome else panic("the scene has run")
}

// Returns the advice without a machine, which is quicker, and whether a nozzle is out of reach.
pub fn advice_on(plant_records: Records, next: Text?) -> (Text, Bool) {
  outcome = advise(plant_records, next)
  (outcome.text, outcome.is_out_of_reach)
}

table contents_of(kind: Sheet) -> Str {
  :plant       => "margin_percent,dial_max,scale_step\n2,999,0.1\n"
  :products    => "product,label,unit,ml_per_step\nShampoo,200,ml,0.5\nCream,50,g,0.4\n"
  :batches     => "batch,product,density,temperature\nB1,Shampoo,1.05,25\nB2,Shampoo,1.04,25\nB3,Cream,0.95,25\n"
  :samples     => samples
  :maintenance => "time,nozzle,action,note\n"
}

const samples = """
  time,batch,nozzle,setting,temperature,weights
  2025-03-04 09:00,B1,1,400,25,214.0 214.3 214.6
  2025-03-04 09:00,B1,2,400,25,210.0 210.3 210.6
  2025-03-04 09:00,B1,3,400,25,218.0 218.3 218.6
  2025-03-04 09:00,B1,4,400,25,213.7 214.0 214.3

  """

fn with_tool(scene: fn()) {
  scenarios.run(main, autostart: false, () => {
    for kind in Sheet.all { write_file("line/{kind.file_name}", contents_of(kind)) }
    scene()
  })
}

fn append(file_name: Str, rows: Str) {
  write_file("line/{file_name}", "{read_file("line/{file_name}") else panic("it's there")}{rows}\n")
}

fn refused(message: Str) -> CommandResult {
  CommandResult { exit_code: 2, stderr: "filler: {message}\n" }
}

// Adds the column to products.csv, with a cell for each product.
fn with_margin_column(products: Str, cells: [Text]) -> Text {
  var text = "margin_percent,{products.lines()[0]}\n"
  for at, row in products.lines()[1..] { text += "{cells[at]},{row}\n" }
  text
}

// The tests below have 200 g of gel or cream, which weighs 204.2 g at a setting of 500.
const on_target = "204.1 204.2 204.3"

// Returns the rows of samples.csv for the first `nozzles` nozzles, on a day in March.
fn round_of(day_and_time: Str, batch: Str, nozzles: Int = 12, setting: Int = 500) -> Text {
  List
    .filled_by(nozzles, at => "2025-03-{day_and_time},{batch},{at + 1},{setting},25,{on_target}")
    .join("\n")
}

// Returns a table's rows for a run of nozzles that all read the same.
fn alike(first: Int, last: Int, rest: Str) -> Text {
  List.filled_by(last - first + 1, at => "{"{first + at}".pad_start(6)}{rest}").join("\n")
}

fn advised(text: Str) -> CommandResult {
  CommandResult { exit_code: 0, stdout: "{text}\n\nServicing: none is called for.\n" }
}

// Returns the five sheets, with a plant, the gel and the cream, and no other rows.
fn gel_sheets() -> Map<Sheet, Text> {
  var sheets = Map.of(Sheet.all, kind => (kind, "{contents_of(kind).lines()[0]}\n"))
  sheets[:plant] += "2,999,0.1\n"
  sheets[:products] += "Gel,200,g,0.4\nCreme,200,g,0.4\n"
  sheets
}

// Returns the printed starts, corrections and servicing.
fn sections_of(sheets: Map<Sheet, Text>, next: Text) -> List<Text> {
  read = records.read(Clock.now(), kind => copy sheets[kind].bytes)
  advise(read, next).text.split_text("\n\n").map(section => copy section)
}

test "--at takes every temperature in its range, with a point or a comma" (celsius: Celsius) {
  for mark in [".", ","] {
    for typed in ["{celsius}", "{celsius}".without_trailing_zeros()] {
      expect Degrees.read(typed.replace(".", mark))?.celsius == celsius
    }
  }
}

// The tests below fill 2 g on a coarse dial, and nozzle 3 gives about 5% more than the others.
data Weighed { setting: Int, milligrams: Int }
data Run { product: Text, degrees: Int, usual: Weighed, third: Weighed, nozzles: Int = 12 }

// Takes the setting and the average weight for most nozzles, and then for nozzle 3.
fn run_of(product: Str, degrees: Int, usual: (Int, Int), third: (Int, Int)) -> Run {
  Run {
    product,
    degrees,
    usual: Weighed { setting: usual.0, milligrams: usual.1 },
    third: Weighed { setting: third.0, milligrams: third.1 },
  }
}

// The toner is the same at any temperature.
fn toner_at(degrees: Int) -> Run { run_of("Tonico", degrees, (41, 2050), (39, 2050)) }

fn repeated(times: Int, runs: List<Run>) -> List<Run> {
  List.filled(times, runs).flat_map(each => each)
}

// Runs a batch a day, from L1 on January 5, and then lists the planned ones.
fn with_runs(runs: [Run], planned: Str, scene: fn()) {
  var sheets = Map.of(Sheet.all, kind => (kind, "{contents_of(kind).lines()[0]}\n"))
  sheets[:plant] += "2,99,0.001\n"
  for name in ["Creme", "Tonico", "Shampoo", "Gel"] { sheets[:products] += "{name},2,g,0.05\n" }
  for at, each_run in runs {
    sheets[:batches] += "L{at + 1},{each_run.product},1,{each_run.degrees}\n"
    for nozzle in 1..=each_run.nozzles {
      own = if nozzle == 3 { each_run.third } else { each_run.usual }
      weights = [-4, 0, 4].map(error => "{units.Thousandths.units(own.milligrams + error)}")
      time = "2025-01-{(at + 5).zero_pad(2)} 08:00"
      sheets[:samples] += "{time},L{at + 1},{nozzle},{own.setting},{each_run.degrees},{weights.join(" ")}\n"
    }
  }

  sheets[:batches] += planned
  scenarios.run(main, autostart: false, () => {
    for kind, contents in sheets { write_file("line/{kind.file_name}", contents) }
    scene()
  })
}

fn rows_of(usual: Str, third: Str) -> Text {
  [alike(1, 2, usual), alike(3, 3, third), alike(4, 12, usual)].join("\n")
}

const small_target = "Target: 2.04 g (2 g + 2%, density 1)"

fn starts_at_41() -> Text {
  "Nozzle  Setting  Aims at\n{rows_of("       41   2.05 g", "       39   2.05 g")}"
}

const one_step_over = "  ±0.01 g  leave: one step less might be short"

// Takes the cream's cold and warm batches.
fn toner_and_cream(times: Int, cold: Run, warm: Run) -> List<Run> {
  repeated(times, [toner_at(20), cold, toner_at(30), warm])
}

test "a cream starts by its own effect, and not by the toner's" with scenarios {
  runs = toner_and_cream(
    3,
    run_of("Creme", 20, (42, 2075), (40, 2078)),
    run_of("Creme", 30, (37, 2060), (35, 2048)),
  )
  expected = """
    Next batch: L13, Creme, at 21 °C
    {small_target}
    {starts_at_41()}

    Current batch: L12, Creme, last sampled 2025-01-16 08:00
    {small_target}
    Nozzle  Setting  Average   Off by   Normal  Advice
    {rows_of("       37   2.06 g  +0.02 g{one_step_over}", "       35   2.05 g  +0.01 g  ±0.01 g  leave")}
    """

  with_runs(runs, "L13,Creme,1,21", () => { expect run_command("line") == advised(expected) })
}

test "a named batch gets no warning at 2 degrees above its warmest samples" with scenarios {
  runs = toner_and_cream(
    4,
    run_of("Creme", 20, (44, 2073), (42, 2080)),
    run_of("Creme", 30, (39, 2070), (37, 2064)),
  )
  expected = """
    Next batch: L18, Tonico, at 32 °C
    {small_target}
    {starts_at_41()}

    Current batch: L16, Creme, last sampled 2025-01-20 08:00
    {small_target}
    Nozzle  Setting  Average   Off by   Normal  Advice
    {rows_of("       39   2.07 g  +0.03 g{one_step_over}", "       37   2.06 g  +0.02 g{one_step_over}")}
    """

  with_runs(runs, "L17,Creme,1,25\nL18,Tonico,1,25", () => {
    expect run_command("line --next L18 --at 32") == advised(expected)
  })
}

test "two nozzles don't make a temperature tried" with scenarios {
  var runs = toner_and_cream(
    3,
    run_of("Creme", 20, (48, 2080), (45, 2050)),
    run_of("Creme", 30, (42, 2050), (40, 2053)),
  )
  runs.push(Run { ..run_of("Creme", 33, (41, 2074), (41, 2074)), nozzles: 2 })
  expected = """
    Next batch: L14, Creme, at 32.01 °C
    {small_target}
    This product hasn't been measured this warm, so weigh the first bottles.
    {starts_at_41()}

    Current batch: L13, Creme, last sampled 2025-01-17 08:00
    {small_target}
    Nozzle  Setting  Average   Off by   Normal  Advice
    {alike(1, 2, "       41   2.07 g  +0.03 g{one_step_over}")}
    {alike(3, 12, "                                      not weighed in this batch")}
    """

  with_runs(runs, "L14,Creme,1,25", () => {
    expect run_command("line --at 32,01") == advised(expected)
  })
}

test "a product that was run at one temperature borrows the others' median" with scenarios {
  others = repeated(2, [
    run_of("Creme", 20, (44, 2073), (42, 2080)),
    toner_at(20),
    run_of("Shampoo", 20, (42, 2058), (40, 2061)),
    run_of("Creme", 30, (39, 2070), (37, 2064)),
    toner_at(30),
    run_of("Shampoo", 30, (40, 2040), (39, 2091)),
  ])

  expected = """
    Next batch: L14, Gel, at 18 °C
    {small_target}
    This product hasn't been measured this cold, so weigh the first bottles.
    {starts_at_41()}

    Current batch: L13, Shampoo, last sampled 2025-01-17 08:00
    {small_target}
    Nozzle  Setting  Average   Off by   Normal  Advice
    {rows_of("       40   2.04 g  +0.00 g  ±0.01 g  leave", "       39   2.09 g  +0.05 g{one_step_over}")}
    """

  with_runs([run_of("Gel", 25, (40, 2057), (38, 2054))] + others, "L14,Gel,1,18", () => {
    expect run_command("line") == advised(expected)
  })
}

test "a tank that's warmer than planned doesn't look like a mistyped setting" with scenarios {
  var runs = repeated(3, [
    run_of("Creme", 20, (41, 2050), (39, 2050)),
    toner_at(20),
    run_of("Creme", 30, (37, 2084), (35, 2073)),
    toner_at(30),
  ])

  runs.push(run_of("Creme", 30, (41, 2310), (39, 2310)))
  over = "   2.31 g  +0.27 g  ±0.01 g  LOWER to"
  expected = """
    Next batch: none is planned. Add it at the end of batches.csv.

    Current batch: L13, Creme, last sampled 2025-01-17 08:00
    {small_target}
    Nozzle  Setting  Average   Off by   Normal  Advice
    {rows_of("       41{over} 39 (-2), and weigh again", "       39{over} 38 (-1), and weigh again")}
    """

  with_runs(runs, "", () => {
    batches = read_file("line/batches.csv") else panic("it's there")
    write_file("line/batches.csv", batches.replace("L13,Creme,1,30", "L13,Creme,1,20"))
    expect run_command("line") == advised(expected)
  })
}

test "twelve new nozzles start by the effect that the old ones measured" with scenarios {
  runs = toner_and_cream(
    3,
    run_of("Creme", 20, (46, 2057), (44, 2069)),
    run_of("Creme", 30, (41, 2066), (39, 2066)),
  )
  expected = """
    Next batch: L13, Creme, at 29 °C
    {small_target}
    Nozzle  Setting  Aims at
    {alike(1, 12, "       41   2.05 g  not yet learned: weigh its first bottles")}

    Current batch: L12, Creme, last sampled 2025-01-16 08:00
    {small_target}
    Nozzle  Setting  Average  Off by  Normal  Advice
    {alike(1, 12, "                                    weigh again: it has been worked on since")}
    """

  with_runs(runs, "L13,Creme,1,29", () => {
    for nozzle in 1..=12 {
      append("maintenance.csv", "2025-01-16 09:00,{nozzle},replaced,")
    }

    expect run_command("line") == advised(expected)
  })
}

test "the estimates say that an effect is borrowed, and --at stops at 150" with scenarios {
  expected = """
    Nozzle    Bias  Scatter  Batches
    {alike(1, 12, "  +0.00%     0.9x        1")}

    Product  ml/step       At  Scatter  Batches  Per °C
    Creme     0.0500  25.0 °C    0.25%        1  +0.00%  borrowed

    """

  with_runs([run_of("Creme", 25, (41, 2050), (41, 2050))], "L2,Creme,1,25", () => {
    expect run_command("line --estimates") == CommandResult { exit_code: 0, stdout: expected }
    expect run_command("line --at 150.01")
      == refused("--at must be from -20 to 150, with up to two decimals (see --help)")
  })
}

test "the estimates show own effects with their doubt, and what's borrowed from them"
    with scenarios {
  runs = toner_and_cream(
    3,
    run_of("Creme", 20, (42, 2075), (40, 2078)),
    run_of("Creme", 30, (37, 2060), (35, 2048)),
  )
  expected = """
    Product  ml/step       At  Scatter  Batches  Per °C
    Tonico    0.0502  25.5 °C    0.24%        6  +0.00%  give or take 0.04%
    Creme     0.0530  25.5 °C    0.23%        6  +1.20%  give or take 0.04%
    Gel       0.0516  25.0 °C    0.25%        1  +0.60%  borrowed

    """

  with_runs(runs + [run_of("Gel", 25, (40, 2057), (38, 2054))], "", () => {
    expect run_command("line --estimates").stdout.split_text("\n\n").last() == expected
  })
}

// The tests below alternate shampoo and cream. Four batches were filled to the plant's 2%, and L5
// and L6 are planned.
const shampoo_settings = [454, 449, 468, 445, 454, 458, 447, 454, 456, 452, 454, 456]

const shampoo_grams = [
  210.4, 210.2, 210.4, 210.4, 210.4, 210.2, 210.3, 210.4, 210.3, 210.5, 210.4, 210.3,
]

const cream_settings = [473, 468, 487, 463, 473, 477, 466, 473, 475, 470, 473, 475]

const cream_grams = [
  122.6, 122.5, 122.4, 122.4, 122.6, 122.4, 122.6, 122.6, 122.5, 122.4, 122.6, 122.5,
]

fn products_with_margins(shampoo: Str, cream: Str) -> Text {
  "product,label,unit,ml_per_step,margin_percent\n"
    + "Shampoo,200,ml,0.45,{shampoo}\nCreme,120,g,0.27,{cream}\n"
}

fn with_margins(products: Str, scene: fn()) {
  var sheets = Map.of(Sheet.all, kind => (kind, "{contents_of(kind).lines()[0]}\n"))
  sheets[:plant] += "2,999,0.1\n"
  sheets[:products] = products
  for at in 0..6 {
    sheets[:batches] += "L{at + 1},{["Shampoo,1.03", "Creme,0.96"][at % 2]},25\n"
  }

  for at in 0..4 {
    settings = [shampoo_settings, cream_settings][at % 2]
    for index, grams in [shampoo_grams, cream_grams][at % 2] {
      weights = [-0.3, 0.0, 0.3].map(error => (grams + error).to_fixed(1)).join(" ")
      sheets[:samples] += "2025-03-{16 + at} 08:00,L{at + 1},{index + 1},{settings[index]},25,{weights}\n"
    }
  }

  scenarios.run(main, autostart: false, () => {
    for kind, contents in sheets { write_file("line/{kind.file_name}", contents) }
    scene()
  })
}

const cream_at_plant_margin = """
  Current batch: L4, Creme, last sampled 2025-03-19 08:00
  Target: 122.40 g (120 g + 2%, density 0.96)
  Nozzle  Setting   Average   Off by   Normal  Advice
       1      473  122.60 g  +0.20 g  ±0.64 g  leave
       2      468  122.50 g  +0.10 g  ±0.64 g  leave
       3      487  122.40 g  +0.00 g  ±0.64 g  leave
       4      463  122.40 g  +0.00 g  ±0.64 g  leave
       5      473  122.60 g  +0.20 g  ±0.64 g  leave
       6      477  122.40 g  +0.00 g  ±0.64 g  leave
       7      466  122.60 g  +0.20 g  ±0.64 g  leave
       8      473  122.60 g  +0.20 g  ±0.64 g  leave
       9      475  122.50 g  +0.10 g  ±0.64 g  leave
      10      470  122.40 g  +0.00 g  ±0.64 g  leave
      11      473  122.60 g  +0.20 g  ±0.64 g  leave
      12      475  122.50 g  +0.10 g  ±0.64 g  leave
  """

test "the next batch starts by its product's margin, and the current one keeps the plant's"
    with scenarios {
  expected = """
    Next batch: L5, Shampoo, at 25 °C
    Target: 214.24 g (200 ml + 4%, density 1.03)
    Nozzle  Setting   Aims at
         1      463  214.58 g
         2      458  214.40 g
         3      477  214.43 g
         4      454  214.64 g
         5      463  214.58 g
         6      467  214.32 g
         7      456  214.53 g
         8      463  214.58 g
         9      465  214.45 g
        10      461  214.69 g
        11      463  214.58 g
        12      465  214.45 g

    {cream_at_plant_margin}
    """

  with_margins(products_with_margins("4", ""), () => {
    expect run_command("line") == advised(expected)
  })
}

test "the current batch is corrected to its product's margin, and the next keeps the plant's"
    with scenarios {
  expected = """
    Next batch: L5, Shampoo, at 26 °C
    Target: 210.12 g (200 ml + 2%, density 1.03)
    Little is known about this temperature, so weigh the first bottles.
    Nozzle  Setting   Aims at
         1      454  210.41 g
         2      449  210.19 g
         3      468  210.38 g
         4      445  210.39 g
         5      454  210.41 g
         6      458  210.19 g
         7      447  210.30 g
         8      454  210.41 g
         9      456  210.30 g
        10      452  210.50 g
        11      454  210.41 g
        12      456  210.30 g

    Current batch: L4, Creme, last sampled 2025-03-19 08:00
    Target: 132.00 g (120 g + 10%, density 0.96)
    Nozzle  Setting   Average   Off by   Normal  Advice
         1      473  122.60 g  -9.40 g  ±0.69 g  RAISE to 510 (+37), and find out why it's so short
         2      468  122.50 g  -9.50 g  ±0.69 g  RAISE to 505 (+37), and find out why it's so short
         3      487  122.40 g  -9.60 g  ±0.69 g  RAISE to 526 (+39), and find out why it's so short
         4      463  122.40 g  -9.60 g  ±0.69 g  RAISE to 500 (+37), and find out why it's so short
         5      473  122.60 g  -9.40 g  ±0.69 g  RAISE to 510 (+37), and find out why it's so short
         6      477  122.40 g  -9.60 g  ±0.69 g  RAISE to 515 (+38), and find out why it's so short
         7      466  122.60 g  -9.40 g  ±0.69 g  RAISE to 502 (+36), and find out why it's so short
         8      473  122.60 g  -9.40 g  ±0.69 g  RAISE to 510 (+37), and find out why it's so short
         9      475  122.50 g  -9.50 g  ±0.69 g  RAISE to 512 (+37), and find out why it's so short
        10      470  122.40 g  -9.60 g  ±0.69 g  RAISE to 507 (+37), and find out why it's so short
        11      473  122.60 g  -9.40 g  ±0.69 g  RAISE to 510 (+37), and find out why it's so short
        12      475  122.50 g  -9.50 g  ±0.69 g  RAISE to 512 (+37), and find out why it's so short
    """

  with_margins(products_with_margins("", "10"), () => {
    expect run_command("line --at 26") == advised(expected)
  })
}

test "a named batch goes by its product's margin, from any column and with a decimal comma"
    with scenarios {
  expected = """
    Next batch: L6, Creme, at 25 °C
    Target: 123.90 g (120 g + 3.25%, density 0.96)
    Nozzle  Setting   Aims at
         1      479  124.14 g
         2      474  124.08 g
         3      493  123.93 g
         4      469  123.99 g
         5      479  124.14 g
         6      483  123.95 g
         7      471  123.91 g
         8      479  124.14 g
         9      481  124.05 g
        10      476  123.96 g
        11      479  124.14 g
        12      481  124.05 g

    Current batch: L4, Creme, last sampled 2025-03-19 08:00
    Target: 123.90 g (120 g + 3.25%, density 0.96)
    Nozzle  Setting   Average   Off by   Normal  Advice
         1      473  122.60 g  -1.30 g  ±0.65 g  RAISE to 479 (+6)
         2      468  122.50 g  -1.40 g  ±0.65 g  RAISE to 474 (+6)
         3      487  122.40 g  -1.50 g  ±0.65 g  RAISE to 493 (+6)
         4      463  122.40 g  -1.50 g  ±0.65 g  RAISE to 469 (+6)
         5      473  122.60 g  -1.30 g  ±0.65 g  RAISE to 479 (+6)
         6      477  122.40 g  -1.50 g  ±0.65 g  RAISE to 483 (+6)
         7      466  122.60 g  -1.30 g  ±0.65 g  RAISE to 471 (+5)
         8      473  122.60 g  -1.30 g  ±0.65 g  RAISE to 479 (+6)
         9      475  122.50 g  -1.40 g  ±0.65 g  RAISE to 481 (+6)
        10      470  122.40 g  -1.50 g  ±0.65 g  RAISE to 476 (+6)
        11      473  122.60 g  -1.30 g  ±0.65 g  RAISE to 479 (+6)
        12      475  122.50 g  -1.40 g  ±0.65 g  RAISE to 481 (+6)
    """

  products =
    "product;Margin_Percent;label;unit;ml_per_step\nShampoo;5;200;ml;0,45\nCreme;3,25;120;g;0,27\n"
  with_margins(products, () => { expect run_command("line --next L6") == advised(expected) })
}

test "a product's margin can put a nozzle out of reach" with scenarios {
  expected = """
    Next batch: L5, Shampoo, at 25 °C
    Target: 220.42 g (200 ml + 7%, density 1.03)
    Nozzle  Setting   Aims at
         1      476  220.61 g
         2      471  220.49 g
         3     none            DON'T RUN: the top of the dial is short of the target
         4      467  220.79 g
         5      476  220.61 g
         6      481  220.74 g
         7      469  220.65 g
         8      476  220.61 g
         9      478  220.45 g
        10      474  220.75 g
        11      476  220.61 g
        12      478  220.45 g

    {cream_at_plant_margin}
    """

  with_margins(products_with_margins("7", ""), () => {
    write_file("line/plant.csv", contents_of(:plant).replace("999", "488"))
    expect run_command("line") == CommandResult { ..advised(expected), exit_code: 1 }
  })
}

test "the estimates show nothing of the products' margins" with scenarios {
  expected = """
    Nozzle    Bias  Scatter  Batches
         1  +0.00%     0.9x        4
         2  +1.01%     0.9x        4
         3  -3.00%     0.9x        4
         4  +2.02%     0.9x        4
         5  +0.00%     0.9x        4
         6  -0.98%     0.9x        4
         7  +1.52%     0.9x        4
         8  +0.00%     0.9x        4
         9  -0.49%     0.9x        4
        10  +0.49%     0.9x        4
        11  +0.00%     0.9x        4
        12  -0.49%     0.9x        4

    Product  ml/step       At  Scatter  Batches  Per °C
    Shampoo   0.4499  25.0 °C    0.18%        2  +0.00%  borrowed
    Creme     0.2700  25.0 °C    0.30%        2  +0.00%  borrowed

    """

  with_margins(products_with_margins("4", "10"), () => {
    expect run_command("line --estimates") == CommandResult { exit_code: 0, stdout: expected }
  })
}

test "a margin that can't be used is refused, even if its product has no batch" with scenarios {
  with_margins(products_with_margins("4", ""), () => {
    append("products.csv", "Gel,50,g,0.1,4%")
    expect run_command("line") == refused(
      "products.csv, line 4: margin_percent must be a number with at most 2 decimal places"
    )
  })
}

test "a margin over 100 is refused" with scenarios {
  with_margins(products_with_margins("100.01", ""), () => {
    expect run_command("line") == refused("products.csv, line 2: margin_percent must be 0 to 100")
  })
}

// Returns five batches of gel or cream at several temperatures, with uneven sampling and some work
// on the nozzles. L5 and L6 are planned.
fn drawn_line(seed: Int) -> Map<Sheet, Text> {
  var rng = random.new(seed), sheets = gel_sheets()
  sheets[:plant] = sheets[:plant].replace("999", ["530", "999"][rng.below(2)])
  for at in 0..5 {
    (day, degrees) = ("2025-03-{10 + at}", 20 + rng.below(10))
    sheets[:batches] += "L{at},{["Gel", "Creme"][rng.below(2)]},1,{degrees}\n"
    for nozzle in 1..=1 + rng.below(12) {
      mean = 190_000 + 500 * degrees + rng.below(6000)
      weights = List.filled_by(3, _ => "{units.Thousandths.units(mean + rng.below(600))}")
      sheets[:samples] += "{day} 08:00,L{at},{nozzle},{[500, 500, 460][rng.below(3)]},{degrees},{weights.join(" ")}\n"
    }

    sheets[:maintenance] += "{day} 09:00,{1 + rng.below(12)},{records.Action.all[rng.below(3)]},\n"
  }

  sheets[:batches] += "L5,Gel,1,24\nL6,Creme,1,26\n"
  sheets
}

test "a margin acts on its product as the plant's would, and on nothing else" (
  seed: Int,
  margin: units.Percent,
) {
  plain = drawn_line(seed)
  var with_own = copy plain, with_plants = copy plain
  with_own[:products] = with_margin_column(plain[:products], ["{margin}", ""])
  if margin > 2 {
    with_plants[:plant] = plain[:plant].replace("\n2,", "\n{margin},")
  }

  for next in ["L5", "L6"] {
    (as_gel, as_others) = (sections_of(with_plants, next), sections_of(plain, next))
    for at, section in sections_of(with_own, next) {
      expect section
        == if section.lines()[0].contains(", Gel,") { as_gel[at] } else { as_others[at] }
    }
  }

  expect learned_from(with_own) == learned_from(plain)
}

fn learned_from(sheets: Map<Sheet, Text>) -> knowledge.Knowledge {
  history.learn(records.read(Clock.now(), kind => copy sheets[kind].bytes))
}
