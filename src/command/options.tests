// What --next and --at do.
import server/scenarios { CommandResult }
import ./line { Sheets, batches_of, example_line, round, shampoo_line, tight_weights }
import ./printed { refused }

test "another batch can be chosen, and a new product's settings are called a guess" with scenarios {
  expect shampoo_line()
    .run("--next b3").stdout
    .starts_with(
      "Next batch: B3, Cream, at 25 °C\nTarget: 51.00 g (50 g + 2%, density 0.95)\nThis product is new"
    )
  expect shampoo_line().run("--next B9") == refused("batch B9 isn't in batches.csv")
}

test "--at gives what batches.csv would give with that temperature" with scenarios {
  (typed, listed) = each(("31", "31"), ("18,25", "18.25"), ("-20", "-20"), ("150.00", "150"))
  (next, row) = each(("", "L107,Shampoo Coco,1.031"), (" --next l106", "L106,Creme de Açaí,0.963"))

  // The dial is too short for the coldest starts.
  var sheets = Sheets { ..example_line(), plant: "2,495,0.1" }
  outcome = sheets.run("{next} --at {typed}")
  expect outcome.stdout.lines()[0].ends_with(", at {listed} °C")
  if typed == "-20" { expect outcome.exit_code == 1 }

  for edit batch in sheets.batches {
    if batch.starts_with(row) { batch = "{row},{listed}" }
  }

  // Only batches.csv counts for the check of the temperature. L106 was sampled at 28.
  after = sheets.run(next)
  warning = "Check the temperature: batch L106 of this product was sampled far from its planned {listed} °C.\n"
  is_far = not next.is_empty() and listed is "-20" | "150"
  expect after.stdout.count(warning) == if is_far { 2 } else { 0 }
  expect outcome == CommandResult { ..after, stdout: after.stdout.replace(warning, "") }
}

test "--at refuses any other value, and --estimates" with scenarios {
  arguments = each(
    "150.01",
    "-20,01",
    "25.001",
    "1,000",
    "2,5.0",
    "1e1",
    "warm",
    "",
    "25 --estimates",
    "25 --next B2 --estimates",
  )
  outcome = shampoo_line().run("--at {arguments}")
  expect outcome.exit_code == 2 and outcome.stdout == "" and outcome.stderr.contains("--at")
}

test "--at changes nothing when no batch is planned" with scenarios {
  sheets = Sheets { batches: batches_of("A"), samples: round(1, tight_weights, 500) }
  expect sheets.run("--at 40") == sheets.run()
}
