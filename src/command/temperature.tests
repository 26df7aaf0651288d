// Each product's own or borrowed temperature effect. These tests fill 2 g on a coarse dial, and
// nozzle 3 gives about 5% more than the others.
import server/scenarios { CommandResult }
import ./line { Sheets, round, three_bottles, work_on }
import ./printed { advised, alike, refused }

data Weighed { setting: Int, milligrams: Int }
data Run { product: Text, degrees: Int, usual: Weighed, third: Weighed, nozzles: Int = 12 }

// Takes the setting and the average weight for most nozzles, and then for nozzle 3.
fn run_of(product: Str, degrees: Int, usual: (Int, Int), third: (Int, Int)) -> Run {
  Run {
    product,
    degrees,
    usual: Weighed { setting: usual.0, milligrams: usual.1 },
    third: Weighed { setting: third.0, milligrams: third.1 },
  }
}

// The toner is the same at any temperature.
fn toner_at(degrees: Int) -> Run { run_of("Tonico", degrees, (41, 2050), (39, 2050)) }

fn repeated(times: Int, runs: List<Run>) -> List<Run> {
  List.filled(times, runs).flat_map(each => each)
}

// Runs a batch a day, from L1 on January 5, and then lists the planned ones.
fn coarse_line(runs: [Run], planned: [Text] = []) -> Sheets {
  var sheets = Sheets {
    plant: "2,99,0.001",
    products: ["Creme", "Tonico", "Shampoo", "Gel"].map(name => "{name},2,g,0.05"),
  }

  for at, run in runs {
    sheets.batches.push("L{at + 1},{run.product},1,{run.degrees}")
    for nozzle in 1..=run.nozzles {
      own = if nozzle == 3 { run.third } else { run.usual }
      weights = three_bottles(own.milligrams, apart: 4)
      rows = round(at + 1, weights, own.setting, "{run.degrees}", day: at + 5)
      sheets.samples.push(rows[nozzle - 1])
    }
  }

  sheets.batches.extend(planned)
  sheets
}

fn rows_of(usual: Str, third: Str) -> Text {
  [alike(1, 2, usual), alike(3, 3, third), alike(4, 12, usual)].join("\n")
}

const small_target = "Target: 2.04 g (2 g + 2%, density 1)"

fn starts_at_41() -> Text {
  "Nozzle  Setting  Aims at\n{rows_of("       41   2.05 g", "       39   2.05 g")}"
}

const one_step_over = "  ±0.01 g  leave: one step less might be short"

// Takes the cream's cold and warm batches.
fn toner_and_cream(times: Int, cold: Run, warm: Run) -> List<Run> {
  repeated(times, [toner_at(20), cold, toner_at(30), warm])
}

test "a cream starts by its own effect, and not by the toner's" with scenarios {
  runs = toner_and_cream(
    3,
    run_of("Creme", 20, (42, 2075), (40, 2078)),
    run_of("Creme", 30, (37, 2060), (35, 2048)),
  )
  expected = """
    Next batch: L13, Creme, at 21 °C
    {small_target}
    {starts_at_41()}

    Current batch: L12, Creme, last sampled 2025-01-16 08:00
    {small_target}
    Nozzle  Setting  Average   Off by   Normal  Advice
    {rows_of("       37   2.06 g  +0.02 g{one_step_over}", "       35   2.05 g  +0.01 g  ±0.01 g  leave")}
    """

  expect coarse_line(runs, ["L13,Creme,1,21"]).run() == advised(expected)
}

test "a named batch gets no warning at 2 degrees above its warmest samples" with scenarios {
  runs = toner_and_cream(
    4,
    run_of("Creme", 20, (44, 2073), (42, 2080)),
    run_of("Creme", 30, (39, 2070), (37, 2064)),
  )
  expected = """
    Next batch: L18, Tonico, at 32 °C
    {small_target}
    {starts_at_41()}

    Current batch: L16, Creme, last sampled 2025-01-20 08:00
    {small_target}
    Nozzle  Setting  Average   Off by   Normal  Advice
    {rows_of("       39   2.07 g  +0.03 g{one_step_over}", "       37   2.06 g  +0.02 g{one_step_over}")}
    """

  expect coarse_line(runs, ["L17,Creme,1,25", "L18,Tonico,1,25"]).run("--next L18 --at 32")
    == advised(expected)
}

test "two nozzles don't make a temperature tried" with scenarios {
  var runs = toner_and_cream(
    3,
    run_of("Creme", 20, (48, 2080), (45, 2050)),
    run_of("Creme", 30, (42, 2050), (40, 2053)),
  )
  runs.push(Run { ..run_of("Creme", 33, (41, 2074), (41, 2074)), nozzles: 2 })
  expected = """
    Next batch: L14, Creme, at 32.01 °C
    {small_target}
    This product hasn't been measured this warm, so weigh the first bottles.
    {starts_at_41()}

    Current batch: L13, Creme, last sampled 2025-01-17 08:00
    {small_target}
    Nozzle  Setting  Average   Off by   Normal  Advice
    {alike(1, 2, "       41   2.07 g  +0.03 g{one_step_over}")}
    {alike(3, 12, "                                      not weighed in this batch")}
    """

  expect coarse_line(runs, ["L14,Creme,1,25"]).run("--at 32,01") == advised(expected)
}

test "a product that was run at one temperature borrows the others' median" with scenarios {
  others = repeated(2, [
    run_of("Creme", 20, (44, 2073), (42, 2080)),
    toner_at(20),
    run_of("Shampoo", 20, (42, 2058), (40, 2061)),
    run_of("Creme", 30, (39, 2070), (37, 2064)),
    toner_at(30),
    run_of("Shampoo", 30, (40, 2040), (39, 2091)),
  ])

  expected = """
    Next batch: L14, Gel, at 18 °C
    {small_target}
    This product hasn't been measured this cold, so weigh the first bottles.
    {starts_at_41()}

    Current batch: L13, Shampoo, last sampled 2025-01-17 08:00
    {small_target}
    Nozzle  Setting  Average   Off by   Normal  Advice
    {rows_of("       40   2.04 g  +0.00 g  ±0.01 g  leave", "       39   2.09 g  +0.05 g{one_step_over}")}
    """

  runs = [run_of("Gel", 25, (40, 2057), (38, 2054))] + others
  expect coarse_line(runs, ["L14,Gel,1,18"]).run() == advised(expected)
}

test "a tank that's warmer than planned doesn't look like a mistyped setting" with scenarios {
  var runs = repeated(3, [
    run_of("Creme", 20, (41, 2050), (39, 2050)),
    toner_at(20),
    run_of("Creme", 30, (37, 2084), (35, 2073)),
    toner_at(30),
  ])

  runs.push(run_of("Creme", 30, (41, 2310), (39, 2310)))
  over = "   2.31 g  +0.27 g  ±0.01 g  LOWER to"
  expected = """
    Next batch: none is planned. Add it at the end of batches.csv.

    Current batch: L13, Creme, last sampled 2025-01-17 08:00
    {small_target}
    Nozzle  Setting  Average   Off by   Normal  Advice
    {rows_of("       41{over} 39 (-2), and weigh again", "       39{over} 38 (-1), and weigh again")}
    """

  var sheets = coarse_line(runs)
  sheets.batches[12] = "L13,Creme,1,20"
  expect sheets.run() == advised(expected)
}

test "twelve new nozzles start by the effect that the old ones measured" with scenarios {
  runs = toner_and_cream(
    3,
    run_of("Creme", 20, (46, 2057), (44, 2069)),
    run_of("Creme", 30, (41, 2066), (39, 2066)),
  )
  expected = """
    Next batch: L13, Creme, at 29 °C
    {small_target}
    Nozzle  Setting  Aims at
    {alike(1, 12, "       41   2.05 g  not yet learned: weigh its first bottles")}

    Current batch: L12, Creme, last sampled 2025-01-16 08:00
    {small_target}
    Nozzle  Setting  Average  Off by  Normal  Advice
    {alike(1, 12, "                                    weigh again: it has been worked on since")}
    """

  var sheets = coarse_line(runs, ["L13,Creme,1,29"])
  sheets.maintenance = work_on(1, 12, "replaced", "16 09:00")
  expect sheets.run() == advised(expected)
}

test "the estimates say that an effect is borrowed, and --at stops at 150" with scenarios {
  expected = """
    Nozzle    Bias  Scatter  Batches
    {alike(1, 12, "  +0.00%     0.9x        1")}

    Product  ml/step       At  Scatter  Batches  Per °C
    Creme     0.0500  25.0 °C    0.25%        1  +0.00%  borrowed

    """

  sheets = coarse_line([run_of("Creme", 25, (41, 2050), (41, 2050))], ["L2,Creme,1,25"])
  expect sheets.run("--estimates") == CommandResult { exit_code: 0, stdout: expected }
  expect sheets.run("--at 150.01")
    == refused("--at must be from -20 to 150, with up to two decimals (see --help)")
}

test "the estimates show own effects with their doubt, and what's borrowed from them"
    with scenarios {
  runs = toner_and_cream(
    3,
    run_of("Creme", 20, (42, 2075), (40, 2078)),
    run_of("Creme", 30, (37, 2060), (35, 2048)),
  )
  expected = """
    Product  ml/step       At  Scatter  Batches  Per °C
    Tonico    0.0502  25.5 °C    0.24%        6  +0.00%  give or take 0.04%
    Creme     0.0530  25.5 °C    0.23%        6  +1.20%  give or take 0.04%
    Gel       0.0516  25.0 °C    0.25%        1  +0.60%  borrowed

    """

  sheets = coarse_line(runs + [run_of("Gel", 25, (40, 2057), (38, 2054))])
  expect sheets.run("--estimates").stdout.split_text("\n\n").last() == expected
}
