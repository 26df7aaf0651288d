// The remarks beside a nozzle's starting setting.
import server/scenarios
import ./line { Sheets, batches_of, round, rounds_to, tight_weights, work_on }
import ./printed { advised, alike, unusual, usual_target }

test "a nozzle that hasn't been weighed since a service gets a warning" with scenarios {
  judged = "      500  204.20 g  +0.20 g  ±0.23 g  leave"
  expected = """
    Next batch: L3, A, at 25 °C
    Target: 204.00 g (200 g + 2%, density 1)
    Nozzle  Setting   Aims at
    {alike(1, 4, "      500  204.20 g")}
         5      500  204.20 g  not yet learned: weigh its first bottles
    {alike(6, 8, "      500  204.20 g")}
         9      500  204.20 g  serviced since it was last weighed: weigh its first bottles
    {alike(10, 12, "      500  204.20 g")}

    Current batch: L2, A, last sampled 2025-01-02 08:00
    Target: 204.00 g (200 g + 2%, density 1)
    Nozzle  Setting   Average   Off by   Normal  Advice
    {alike(1, 4, judged)}
         5                                       weigh again: it has been worked on since
    {alike(6, 8, judged)}
         9                                       weigh again: it has been worked on since
    {alike(10, 12, judged)}
    """

  var sheets = Sheets { batches: batches_of("A A A"), samples: rounds_to(2, tight_weights, 500) }
  sheets.maintenance = [
    "2025-01-01 12:00,4,serviced,",
    "2025-01-02 08:00,9,serviced,",
    "2025-01-02 09:00,5,replaced,",
    "2025-01-02 10:00,5,serviced,",
    "2025-01-02 10:00,6,inspected,",
  ]
  expect sheets.run() == advised(expected)
}

test "a nozzle that's short and uneven gets a warning on its next start" with scenarios {
  judged = "      510  204.00 g   +0.00 g   ±0.84 g  leave"
  expected = """
    Next batch: L7, A, at 25 °C
    {usual_target}
    Nozzle  Setting   Aims at
    {alike(1, 4, "      510  204.00 g")}
         5      511  204.38 g  {unusual}
    {alike(6, 12, "      510  204.00 g")}

    Current batch: L6, A, last sampled 2025-01-06 08:00
    {usual_target}
    Nozzle  Setting   Average    Off by    Normal  Advice
    {alike(1, 4, judged)}
         5      510  184.00 g  -20.00 g  ±17.32 g  RAISE to 566 (+56), and find out why it's so short (the bottles disagree, so weigh again) (check that the dial was at 510)
    {alike(6, 12, judged)}
    """

  var sheets = Sheets { batches: batches_of("A A A A A A A"), samples: rounds_to(6) }
  sheets.set_weights(5, "174.0 184.0 194.0")
  expect sheets.run() == advised(expected)
}

test "a nozzle that fails after an interruption gets a warning on another product's start"
    with scenarios {
  judged = "      510  204.00 g   +0.00 g  ±0.85 g  leave"
  expected = """
    Next batch: L3, B, at 25 °C
    {usual_target}
    Nozzle  Setting   Aims at
    {alike(1, 4, "      510  204.01 g")}
         5      511  204.38 g  {unusual}
         6      510  204.01 g
         7      511  204.31 g
    {alike(8, 12, "      510  204.01 g")}

    Current batch: L1, A, last sampled 2025-01-01 11:00
    {usual_target}
    Nozzle  Setting   Average    Off by   Normal  Advice
    {alike(1, 4, judged)}
         5      510  183.60 g  -20.40 g  ±0.85 g  RAISE to 567 (+57), and find out why it's so short (check that the dial was at 510)
         6{judged}
         7      510  200.00 g   -4.00 g  ±0.85 g  RAISE to 521 (+11)
    {alike(8, 12, judged)}
    """

  var sheets = Sheets { batches: batches_of("A B B"), samples: round(1) + round(1, time: "09:00") }
  sheets.samples += round(2, time: "10:00", day: 1) + round(1, time: "11:00")
  sheets.set_weights(5, "183.2 183.6 184.0")
  sheets.set_weights(7, "199.6 200.0 200.4")
  expect sheets.run() == advised(expected)
}

test "a last sample is unusual when it's over 3% from what's expected at its setting and density"
    with scenarios {
  // At 400 steps, and a density of 1.25, the estimates expect 200 g. They hardly follow these
  // bottles.
  (grams, is_unusual) = each((193.8, true), (194.2, false), (205.8, false), (206.2, true))
  work = each("inspected", "serviced", "replaced")
  var sheets = Sheets {
    batches: batches_of("A A") + ["L3,A,1.25,25", "L4,B,1,30"],
    samples: rounds_to(2) + round(3, "199.6 200.0 200.4", 400),
    maintenance: work_on(1, 1, work, "03 08:00") + work_on(2, 2, "serviced", "03 08:00"),
  }

  sheets.set_weights(1, "{grams - 20.0} {grams} {grams + 20.0}")
  starts = sheets.run().stdout.lines().map(row => copy row)
  expect starts[4].starts_with("     1 ")
  expect starts[4].ends_with(unusual) == (is_unusual and work == "inspected")
}
