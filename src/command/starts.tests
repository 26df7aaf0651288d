// The starting settings for the next batch.
import server/scenarios
import ./line { Sheets, example_line, shampoo_line }
import ./printed { advised, alike, refused }

test "starting settings are printed for the next batch" with scenarios {
  expected = """
    Next batch: B2, Shampoo, at 25 °C
    Target: 212.16 g (200 ml + 2%, density 1.04)
    Nozzle  Setting   Aims at
         1      400  212.26 g
         2      408  212.47 g
         3      393  212.43 g
         4      401  212.49 g
         5      400  212.17 g  not yet learned: weigh its first bottles

    """

  outcome = shampoo_line().run()
  expect outcome.exit_code == 0 and outcome.stderr == ""
  expect outcome.stdout.first_bytes(expected.size) == expected
}

test "on a plant's first day, every start is a guess" with scenarios {
  expected = """
    Next batch: L1, A, at 25 °C
    Target: 210.12 g (200 ml + 2%, density 1.03)
    This product is new, so these are a guess. Weigh the first bottles.
    Nozzle  Setting   Aims at
    {alike(1, 12, "      454  210.43 g  not yet learned: weigh its first bottles")}

    Current batch: none has been sampled.
    """

  expect Sheets { products: ["A,200,ml,0.45"], batches: ["L1,A,1.03,25"] }.run()
    == advised(expected)
}

test "it says so when no batch is planned" with scenarios {
  var sheets = shampoo_line()
  sheets.samples.push("2025-03-05 09:00,B3,1,135,25,51.0 51.1")
  expect sheets.run().stdout.starts_with("Next batch: none is planned.")
}

test "a nozzle that can't reach the target gets a warning and exit code 1" with scenarios {
  outcome = Sheets { ..shampoo_line(), plant: "2,405,0.1" }.run()
  expect outcome.exit_code == 1
  expect outcome.stdout.contains("\n     2     none            DON'T RUN")
}

test "a nozzle that's replaced during a batch leaves the others' starts alone" with scenarios {
  var sheets = example_line()
  sheets.products.push("Gel,200,g,0.4")
  sheets.batches += ["L108,Gel,1,25", "L109,Gel,1,25"]
  sheets.samples.push("2025-03-16 08:00,L108,1,515,25,204.0 204.1 203.9 204.0")
  before = sheets.run().stdout.lines().map(row => copy row)
  expect before[5].starts_with("     2      515 ")

  sheets.maintenance.push("2025-03-16 09:00,1,replaced,")
  sheets.samples.push("2025-03-16 10:00,L108,1,515,25,212.1 212.2 212.0 212.1")
  after = sheets.run().stdout.lines().map(row => copy row)
  expect after[4].starts_with("     1      496 ")
  for row in 5..16 {
    expect after[row].first_bytes(15) == before[row].first_bytes(15)
  }

  expect sheets.run("--estimates").stdout.contains("\nGel             0.4003 ")
}

test "a forecast beyond any weight gives no advice" with scenarios {
  var sheets = Sheets { ..shampoo_line(), plant: "2,1000000,0.1" }
  sheets.products.push("Foam,200,ml,100000")
  sheets.batches.push("B4,Foam,1,25")
  expect sheets.run("--next B4")
    == refused("the forecast is beyond any real weight. Check the temperatures and ml_per_step")
}
