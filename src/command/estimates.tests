// What --estimates prints.
import server/scenarios { CommandResult }
import ./line { Sheets, batches_of, round }
import ./printed { alike }

test "the estimates show an own effect, and a product that borrows it" with scenarios {
  expected = """
    Nozzle    Bias  Scatter  Batches
    {alike(1, 12, "  +0.00%     0.8x        7")}

    Product  ml/step       At  Scatter  Batches  Per °C
    B         0.4000  25.0 °C    0.25%        1  +1.00%  borrowed
    A         0.4021  25.5 °C    0.24%        6  +1.00%  give or take 0.04%

    """

  var sheets = Sheets { batches: batches_of("B"), samples: round(1) }
  for batch in 2..=7 {
    (degrees, weights) = [("20", "193.7 194.1 194.5"), ("30", "214.0 214.4 214.8")][batch % 2]
    sheets.batches.push("L{batch},A,1,{degrees}")
    sheets.samples += round(batch, weights, degrees: degrees)
  }

  expect sheets.run("--estimates") == CommandResult { exit_code: 0, stdout: expected }
}
