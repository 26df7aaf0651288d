// The list of nozzles that need servicing.
import server/scenarios
import ./line { Sheets, batches_of, round, shampoo_line }
import ./printed { advised, alike, usual_target }

test "an erratic nozzle is listed until it has been serviced" with scenarios {
  var sheets = shampoo_line()
  sheets.samples.push("2025-03-04 09:00,B1,9,400,25,211.0 217.0 214.0 212.5 216.0")
  expect sheets.run().stdout
    .ends_with("\nServicing:\nNozzle 9 scatters 2.9 times as much as a typical one.\n")
  sheets.maintenance.push("2025-03-04 09:30,9,serviced,new seal")
  expect sheets.run().stdout.ends_with("\nServicing: none is called for.\n")
}

// Nozzle 1 is 8 g short, and nozzle 9 is erratic and gets weighed again this many times.
fn with_erratic_nozzle(reweighs: Int) -> Sheets {
  var sheets = Sheets { batches: batches_of("A"), samples: round(1) }
  sheets.set_weights(1, "195.6 196.0 196.4")
  sheets.set_weights(9, "198.0 204.0 210.0")
  for minute in 1..=reweighs {
    sheets.samples.push("2025-01-01 08:{minute.zero_pad(2)},L1,9,510,25,198.0 204.0 210.0")
  }

  sheets
}

test "an erratic nozzle is listed, and widens no other's normal scatter" with scenarios {
  judged = "      510  204.00 g  +0.00 g   ±0.89 g  leave"
  expected = """
    Next batch: none is planned. Add it at the end of batches.csv.

    Current batch: L1, A, last sampled 2025-01-01 08:10
    {usual_target}
    Nozzle  Setting   Average   Off by    Normal  Advice
         1      510  196.00 g  -8.00 g   ±0.89 g  RAISE to 531 (+21)
    {alike(2, 8, judged)}
         9      510  204.00 g  +0.00 g  ±10.39 g  leave (the bottles disagree, so weigh again)
    {alike(10, 12, judged)}
    """

  expect with_erratic_nozzle(reweighs: 10).run()
    == advised(expected, "Servicing:\nNozzle 9 scatters 3.7 times as much as a typical one.")
}

test "reweighing an erratic nozzle withdraws neither another's raise nor its own listing"
    with scenarios {
  (reweighs, is_whole_line) = (each(0, 1, 2, 10, 50), each(false, true))
  var sheets = with_erratic_nozzle(reweighs)
  if not is_whole_line {
    sheets.samples.retain(row => row.split(',').get(2) is some("1" | "2" | "9"))
  }

  [_, corrections, servicing] =
    sheets.run().stdout.split_text("\n\n").map(part => copy part) else panic("it has three parts")
  expect corrections.lines()[3].ends_with("RAISE to 531 (+21)")
  expect servicing.lines().size == 2 and servicing.starts_with("Servicing:\nNozzle 9 scatters")
}
