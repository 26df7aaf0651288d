// The corrections for the current batch.
import server/scenarios { CommandResult }
import ./line { Sheets, batches_of, round, rounds_to, shampoo_line, tight_weights }
import ./printed { advised, alike, usual_target }

test "corrections are printed for the current batch" with scenarios {
  expected = """
    Current batch: B1, Shampoo, last sampled 2025-03-04 09:05
    Target: 214.20 g (200 ml + 2%, density 1.05)
    Nozzle  Setting   Average    Off by    Normal  Advice
         1      400  214.30 g   +0.10 g   ±0.72 g  leave
         2      400  210.30 g   -3.90 g   ±0.72 g  RAISE to 408 (+8)
         3      400  218.30 g   +4.10 g   ±0.72 g  LOWER to 393 (-7)
         4                                         weigh again: it has been worked on since
         5      400  180.30 g  -33.90 g   ±0.72 g  RAISE to 476 (+76), and find out why it's so short
         6      400  250.30 g  +36.10 g   ±0.72 g  LOWER to 380 (-20), and weigh again
         7       40  217.30 g   +3.10 g   ±0.72 g  leave: one step less might be short
         8      400  223.30 g   +9.10 g  ±27.01 g  leave (the bottles disagree, so weigh again)
         9                                         not weighed in this batch
        10                                         not weighed in this batch
        11                                         not weighed in this batch
        12                                         not weighed in this batch
    """

  var sheets = shampoo_line()
  sheets.samples += [
    "2025-03-04 09:05,B1,5,400,25,180.0 180.3 180.6",
    "2025-03-04 09:05,B1,6,400,25,250.0 250.3 250.6",
    "2025-03-04 09:05,B1,7,40,25,217.0 217.3 217.6",
    "2025-03-04 09:05,B1,8,400,25,214.0 241.3 214.6",
  ]
  sheets.maintenance.push("2025-03-04 09:30,4,serviced,dripping")
  outcome = sheets.run()
  expect outcome.exit_code == 0
  expect outcome.stdout.split_text("\n\n").get(1) == expected
}

test "a running nozzle that can't be corrected gets a warning and exit code 1" with scenarios {
  var sheets = shampoo_line()
  sheets.samples.push("2025-03-05 09:00,B3,1,990,25,45.0 45.1")
  outcome = sheets.run()
  expect outcome.exit_code == 1 and outcome.stdout.contains("DON'T RUN")
}

test "a running nozzle that's out of reach leaves the others' advice as it is" with scenarios {
  judged = "      510  204.00 g  +0.00 g  ±0.86 g  leave"
  expected = """
    Next batch: none is planned. Add it at the end of batches.csv.

    Current batch: L2, A, last sampled 2025-01-02 08:00
    {usual_target}
    Nozzle  Setting   Average   Off by   Normal  Advice
    {alike(1, 4, judged)}
         5      510  196.00 g  -8.00 g  ±0.86 g  DON'T RUN: the top of the dial is short of the target
    {alike(6, 12, judged)}
    """

  var sheets = Sheets { plant: "2,530,0.1", batches: batches_of("A A"), samples: rounds_to(2) }
  sheets.set_weights(5, "195.6 196.0 196.4")
  expect sheets.run() == CommandResult { ..advised(expected), exit_code: 1 }
}

test "a row with an old batch's name doesn't bring back that batch's samples" with scenarios {
  expected = """
    Next batch: L3, A, at 25 °C
    Target: 204.00 g (200 g + 2%, density 1)
    Nozzle  Setting   Aims at
         1      500  204.20 g
         2      505  204.21 g
    {alike(3, 12, "      500  204.20 g")}

    Current batch: L1, A, last sampled 2025-01-02 09:00
    Target: 204.00 g (200 g + 2%, density 1)
    Nozzle  Setting   Average   Off by   Normal  Advice
         1      500  204.20 g  +0.20 g  ±0.23 g  leave
    {alike(2, 12, "                                       weigh again: another batch has run since")}
    """

  var sheets = Sheets { batches: batches_of("A A A"), samples: round(1, tight_weights, 500) }
  sheets.set_weights(2, "202.1 202.2 202.3")
  sheets.samples += round(2, tight_weights, 500).map(row => row.replace("L2,2,500", "L2,2,505"))
  sheets.samples += round(1, tight_weights, 500, time: "09:00", day: 2)[..1]
  expect sheets.run() == advised(expected)
}

test "a sample from before another batch doesn't cause exit code 1" with scenarios {
  var sheets = Sheets { batches: batches_of("A A"), samples: round(1, tight_weights, 500) }
  sheets.samples.push("2025-01-01 09:00,L1,2,990,25,180.0 180.1 180.2")
  expect sheets.run().exit_code == 1
  sheets.samples += round(2, tight_weights, 500)[..1]
  sheets.samples += round(1, tight_weights, 500, time: "09:00", day: 2)[..1]
  sheets.maintenance.push("2025-01-01 12:00,3,serviced,")
  outcome = sheets.run()
  expect outcome.exit_code == 0
  expect outcome.stdout.count("another batch has run since") == 10
  expect outcome.stdout.count("it has been worked on since") == 1
}
