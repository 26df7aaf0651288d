// Which sheets are read, and which are refused.
import random
import tasks
import server/scenarios
import ../history
import ../main
import ../records { Action }
import ../report
import ../sheet { BadRecord, Sheet }
import ../start { WildForecast }
import ./line { Sheets, batches_of, round, rounds_to, shampoo_line, tight_weights }
import ./printed { advised, alike, refused, unusual, usual_target }

test "a one-digit hour, and an action and a unit in capitals, are accepted" with scenarios {
  expected = """
    Next batch: L3, A, at 25 °C
    Target: 204.00 g (200 ml + 2%, density 1)
    Nozzle  Setting   Aims at
         1      500  204.20 g  not yet learned: weigh its first bottles
    {alike(2, 12, "      500  204.20 g")}

    Current batch: L2, A, last sampled 2025-01-02 08:00
    Target: 204.00 g (200 ml + 2%, density 1)
    Nozzle  Setting   Average   Off by   Normal  Advice
         1                                       weigh again: it has been worked on since
    {alike(2, 12, "      500  204.20 g  +0.20 g  ±0.23 g  leave")}
    """

  sheets = Sheets {
    products: ["A,200,mL,0.4"],
    batches: batches_of("A A A"),
    samples: rounds_to(2, tight_weights, 500),
    maintenance: ["02/01/2025 9:30,1,Replaced,"],
  }

  expect sheets.run() == advised(expected)
}

test "sheets may have semicolons, decimal commas and the day first" with scenarios {
  judged = "      510  204.00 g   +0.00 g   ±0.86 g  leave"
  expected = """
    Next batch: L3, A, at 25 °C
    {usual_target}
    Nozzle  Setting   Aims at
    {alike(1, 4, "      510  204.00 g")}
         5      510  204.01 g  {unusual}
         6      510  204.00 g
         7      508  204.28 g  {unusual}
    {alike(8, 12, "      510  204.00 g")}

    Current batch: L2, A, last sampled 2025-01-02 08:00
    {usual_target}
    Nozzle  Setting   Average    Off by    Normal  Advice
    {alike(1, 4, judged)}
         5      510  216.00 g  +12.00 g  ±36.01 g  leave (the bottles disagree, so weigh again)
         6{judged}
         7      510  207.00 g   +3.00 g   ±0.86 g  LOWER to 504 (-6)
    {alike(8, 12, judged)}
    """

  var sheets = Sheets { batches: batches_of("A A A"), samples: rounds_to(2) }
  sheets.set_weights(5, "203.6 240.0 204.4")
  sheets.set_weights(7, "206.6 207.0 207.4")
  var files = sheets.files()
  for _, edit text in files {
    text = text.replace(",", ";").replace(".", ",")
    for day in ["01", "02"] { text = text.replace("2025-01-{day}", "{day}/01/2025") }
  }

  expect main.run_on(files, "line")
    == advised(expected, "Servicing:\nNozzle 5 scatters 2.2 times as much as a typical one.")
}

test "a row that's pasted twice is refused" with scenarios {
  expect Sheets { batches: batches_of("A A"), samples: round(1) + round(1)[4..5] }.run()
    == refused("samples.csv, line 14: nozzle 5 already has a sample at 2025-01-01 08:00")
}

test "a bad record or a missing sheet gives no advice" with scenarios {
  var sheets = shampoo_line()
  sheets.samples.push("2025-03-04 10:00,B1,13,400,25,214")
  expect sheets.run() == refused("samples.csv, line 6: nozzle must be 1 to 12")
  expect main.run_on(sheets.files(), "other")
    == refused("\"other/plant.csv\": no such file or folder")
}

test "an unknown action is refused with the allowed words" with scenarios {
  var sheets = Sheets { batches: batches_of("A A A"), samples: rounds_to(2, tight_weights, 500) }
  sheets.maintenance.push("2025-01-02 09:30,1,cleaned,")
  expect sheets.run()
    == refused("maintenance.csv, line 2: action must be replaced, serviced or inspected")
}

test "bottles that are typed into the next cells are refused" with scenarios {
  var sheets = Sheets { batches: batches_of("A A A"), samples: rounds_to(2).map(row => "{row},,") }
  sheets.headings[:samples] += ",,"
  sheets.samples[16] = "2025-01-02 08:00,L2,5,510,25,204.0,190.0,191.0"
  expect sheets.run() == refused(
    "samples.csv, line 18: column 7 has no heading, and a sample's weights share one cell, with spaces between"
  )
}

test "a damaged sheet is read or refused, and never crashes the program" (
  damaged: Sheet,
  position: u16,
  new_byte: u8?,
) {
  files = shampoo_line().files()
  var contents = copy files[damaged].bytes
  index = Int(position) % contents.size
  if new_byte is some(byte) { contents[index] = byte } else { contents.truncate(index) }
  now = Clock.now()
  _ = tasks.isolated(limits: tasks.Limits { cpu: :total(1s), memory: 1 << 28 }, () => {
    read = records.read(now, kind => if kind == damaged {
      contents
    } else {
      copy files[kind].bytes
    }) catch BadRecord(_) {
      return 0
    }

    main.advice_on(read, none).0.size
  })
}

// Every cell is at one end of what the sheets allow, or is ordinary, and nothing makes sense.
fn senseless_sheets(seed: Int, rows: Int) -> Sheets {
  var rng = random.new(seed)
  label = [0.005, 200.0, 20_000.0][rng.below(3)]
  scale_step = ["0.001", "0.1", "100000"][rng.below(3)]
  var sheets = Sheets {
    plant: "0,1000000,{scale_step}",
    products: ["P0,{label},g,0.0001", "P1,{label},g,0.5"],
  }

  for at in 0..4 {
    density = ["0.1", "1", "5"][rng.below(3)]
    sheets.batches.push("B{at},P{at % 2},{density},{["-20", "25", "150"][rng.below(3)]}")
  }

  for row in 0..rows {
    time = "2025-03-04 {(row / 60).zero_pad(2)}:{(row % 60).zero_pad(2)}"
    nozzle = 1 + rng.below(3)
    setting = [1, 400, 400, 1_000_000][rng.below(4)]
    temperature = ["-20", "25", "25.01", "150"][rng.below(4)]
    weights =
      List.filled_by(1 + rng.below(3), _ => (label * [0.2, 1.0, 5.0][rng.below(3)]).to_fixed(3))
    sheets.samples.push(
      "{time},B{(row / 4) % 3},{nozzle},{setting},{temperature},{weights.join(" ")}"
    )
    if rng.below(8) == 0 {
      sheets.maintenance.push("{time},{1 + rng.below(3)},{Action.all[rng.below(3)]},")
    }
  }

  sheets
}

test "records that are allowed but senseless never crash the program" (seed: Int, rows: u8) {
  read = senseless_sheets(seed, rows).records()
  shown = report.estimates(history.learn(read))
  expect not shown.contains("NaN") and not shown.contains("inf")
  _ = main.advice_on(read, none) catch WildForecast(_) { return }
}
