// What --estimates prints.
import server/scenarios { CommandResult }
import ./line { Sheets, batches_of, round, shampoo_line }
import ./printed { alike }

test "the estimates are shown, and a replacement changes one line of them" with scenarios {
  var sheets = shampoo_line()
  before = sheets.run("--estimates").stdout
  expect before.starts_with("Nozzle    Bias  Scatter  Batches\n     1  +0.04%     0.9x        1\n")
  expect before.ends_with("\nShampoo   0.5100  25.0 °C    0.22%        1  +0.00%  borrowed\n")

  sheets.maintenance.push("2025-03-04 09:30,2,replaced,")
  after = sheets.run("--estimates").stdout
  expect after != before
  expect after == before.replace(before.lines()[2], "     2  +0.00%     1.0x        0")
  expect sheets.run("--estimates --next B2").exit_code == 2
}

test "the estimates show an own effect, and a product that borrows it" with scenarios {
  expected = """
    Nozzle    Bias  Scatter  Batches
    {alike(1, 12, "  +0.00%     0.8x        7")}

    Product  ml/step       At  Scatter  Batches  Per °C
    B         0.4000  25.0 °C    0.25%        1  +1.00%  borrowed
    A         0.4021  25.5 °C    0.24%        6  +1.00%  give or take 0.04%

    """

  var sheets = Sheets { batches: batches_of("B"), samples: round(1) }
  for batch in 2..=7 {
    (degrees, weights) = [("20", "193.7 194.1 194.5"), ("30", "214.0 214.4 214.8")][batch % 2]
    sheets.batches.push("L{batch},A,1,{degrees}")
    sheets.samples += round(batch, weights, degrees: degrees)
  }

  expect sheets.run("--estimates") == CommandResult { exit_code: 0, stdout: expected }
}
