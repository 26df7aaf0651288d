// Which sheets are read, and which are refused.
import server/scenarios
import ../main
import ./line { Sheets, batches_of, round, rounds_to }
import ./printed { advised, alike, refused, unusual, usual_target }

test "sheets may have semicolons, decimal commas and the day first" with scenarios {
  judged = "      510  204.00 g   +0.00 g   ±0.86 g  leave"
  expected = """
    Next batch: L3, A, at 25 °C
    {usual_target}
    Nozzle  Setting   Aims at
    {alike(1, 4, "      510  204.00 g")}
         5      510  204.01 g  {unusual}
         6      510  204.00 g
         7      508  204.28 g  {unusual}
    {alike(8, 12, "      510  204.00 g")}

    Current batch: L2, A, last sampled 2025-01-02 08:00
    {usual_target}
    Nozzle  Setting   Average    Off by    Normal  Advice
    {alike(1, 4, judged)}
         5      510  216.00 g  +12.00 g  ±36.01 g  leave (the bottles disagree, so weigh again)
         6{judged}
         7      510  207.00 g   +3.00 g   ±0.86 g  LOWER to 504 (-6)
    {alike(8, 12, judged)}
    """

  var sheets = Sheets { batches: batches_of("A A A"), samples: rounds_to(2) }
  sheets.set_weights(5, "203.6 240.0 204.4")
  sheets.set_weights(7, "206.6 207.0 207.4")
  var files = sheets.files()
  for _, edit text in files {
    text = text.replace(",", ";").replace(".", ",")
    for day in ["01", "02"] { text = text.replace("2025-01-{day}", "{day}/01/2025") }
  }

  expect main.run_on(files, "line")
    == advised(expected, "Servicing:\nNozzle 5 scatters 2.2 times as much as a typical one.")
}

test "a row that's pasted twice is refused" with scenarios {
  expect Sheets { batches: batches_of("A A"), samples: round(1) + round(1)[4..5] }.run()
    == refused("samples.csv, line 14: nozzle 5 already has a sample at 2025-01-01 08:00")
}
