// The list of nozzles that need servicing.
import server/scenarios
import ./line { Sheets, batches_of, round }
import ./printed { advised, alike, usual_target }

// Nozzle 1 is 8 g short, and nozzle 9 is erratic and gets weighed again this many times.
fn with_erratic_nozzle(reweighs: Int) -> Sheets {
  var sheets = Sheets { batches: batches_of("A"), samples: round(1) }
  sheets.set_weights(1, "195.6 196.0 196.4")
  sheets.set_weights(9, "198.0 204.0 210.0")
  for minute in 1..=reweighs {
    sheets.samples.push("2025-01-01 08:{minute.zero_pad(2)},L1,9,510,25,198.0 204.0 210.0")
  }

  sheets
}

test "an erratic nozzle is listed, and widens no other's normal scatter" with scenarios {
  judged = "      510  204.00 g  +0.00 g   ±0.89 g  leave"
  expected = """
    Next batch: none is planned. Add it at the end of batches.csv.

    Current batch: L1, A, last sampled 2025-01-01 08:10
    {usual_target}
    Nozzle  Setting   Average   Off by    Normal  Advice
         1      510  196.00 g  -8.00 g   ±0.89 g  RAISE to 531 (+21)
    {alike(2, 8, judged)}
         9      510  204.00 g  +0.00 g  ±10.39 g  leave (the bottles disagree, so weigh again)
    {alike(10, 12, judged)}
    """

  expect with_erratic_nozzle(reweighs: 10).run()
    == advised(expected, "Servicing:\nNozzle 9 scatters 3.7 times as much as a typical one.")
}
