// The corrections for the current batch.
import server/scenarios { CommandResult }
import ./line { Sheets, batches_of, rounds_to }
import ./printed { advised, alike, usual_target }

test "a running nozzle that's out of reach leaves the others' advice as it is" with scenarios {
  judged = "      510  204.00 g  +0.00 g  ±0.86 g  leave"
  expected = """
    Next batch: none is planned. Add it at the end of batches.csv.

    Current batch: L2, A, last sampled 2025-01-02 08:00
    {usual_target}
    Nozzle  Setting   Average   Off by   Normal  Advice
    {alike(1, 4, judged)}
         5      510  196.00 g  -8.00 g  ±0.86 g  DON'T RUN: the top of the dial is short of the target
    {alike(6, 12, judged)}
    """

  var sheets = Sheets { plant: "2,530,0.1", batches: batches_of("A A"), samples: rounds_to(2) }
  sheets.set_weights(5, "195.6 196.0 196.4")
  expect sheets.run() == CommandResult { ..advised(expected), exit_code: 1 }
}
