// The warning about a product that comes above its starting settings. overhaul.tests has one more.
import server/scenarios
import ./line {
  Sheets, batches_of, example_line, round, rounds_to, shampoo_line, tight_weights, work_on,
}
import ./printed { advised, alike, unusual, usual_target }

test "a product that only a failed nozzle has measured gets a warning" with scenarios {
  expected = """
    Next batch: L3, B, at 25 °C
    Target: 204.00 g (200 g + 2%, density 1)
    This product hasn't been measured well yet, so weigh the first bottles.
    Nozzle  Setting   Aims at
         1      460  204.42 g  not yet learned: weigh its first bottles
    {alike(2, 12, "      460  204.42 g")}

    Current batch: L2, B, last sampled 2025-01-02 08:00
    Target: 204.00 g (200 g + 2%, density 1)
    Nozzle  Setting  Average  Off by  Normal  Advice
         1                                    weigh again: it has been worked on since
    {alike(2, 12, "                                    not weighed in this batch")}
    """

  sheets = Sheets {
    batches: batches_of("A B B"),
    samples: round(1, tight_weights, 500) + round(2, "222.1 222.2 222.3", 500)[..1],
    maintenance: work_on(1, 1, "replaced", "02 09:00"),
  }

  expect sheets.run() == advised(expected)
}

test "three nozzles measure a product, and a density that's just 3% off passes" with scenarios {
  expected = """
    Next batch: L3, B, at 25 °C
    Target: 204.00 g (200 g + 2%, density 1.03)
    Nozzle  Setting   Aims at
    {alike(1, 12, "      485  204.02 g")}

    Current batch: L2, B, last sampled 2025-01-02 08:00
    Target: 204.00 g (200 g + 2%, density 1)
    Nozzle  Setting   Average   Off by   Normal  Advice
    {alike(1, 3, "      500  204.20 g  +0.20 g  ±0.39 g  leave")}
    {alike(4, 12, "                                       not weighed in this batch")}
    """

  sheets = Sheets {
    batches: ["L1,A,1,25", "L2,B,1,25", "L3,B,1.03,25"],
    samples: round(1, tight_weights, 500) + round(2, tight_weights, 500)[..3],
  }

  expect sheets.run() == advised(expected)
}

test "a new product and a new nozzle that have only met each other get warnings" with scenarios {
  var sheets = example_line()
  sheets.products.push("Gel,200,g,0.4")
  sheets.batches += ["L108,Gel,1,25", "L109,Gel,1,25", "L110,Gel,1,25"]
  sheets.maintenance.push("2025-03-16 07:00,1,replaced,")
  for row in ["16 08:00,L108", "17 08:00,L109"] {
    sheets.samples.push("2025-03-{row},1,515,25,212.1 212.2 212.0 212.1")
    expect sheets.run().stdout.lines()[2]
      == "This product hasn't been measured well yet, so weigh the first bottles."
    expect sheets.run("--next L107").stdout
      .lines()[3]
      .ends_with("not yet learned: weigh its first bottles")
  }

  // One learned nozzle tells them apart.
  sheets.samples.push("2025-03-17 08:05,L109,2,515,25,204.3 204.4 204.2 204.3")
  expect not sheets.run().stdout.contains("not yet learned")

  // The product's warning lasts until a third nozzle has been sampled.
  expect sheets.run().stdout.contains("hasn't been measured well yet")
  sheets.samples.push("2025-03-17 08:05,L109,3,504,25,204.3 204.4 204.2 204.3")
  advice = sheets.run().stdout
  expect not advice.contains("first bottles") and advice.lines()[4].starts_with("     2      515 ")
}

test "a start at an untried temperature gets a warning" with scenarios {
  var sheets = shampoo_line()
  sheets.batches += ["B4,Shampoo,1.05,35", "B5,Shampoo,1.05,15", "B6,Shampoo,1.05,27"]
  expect sheets.run("--next B4").stdout.lines()[2]
    == "This product hasn't been measured this warm, so weigh the first bottles."
  expect sheets.run("--next B5").stdout.lines()[2]
    == "This product hasn't been measured this cold, so weigh the first bottles."
  expect sheets.run("--next B6").stdout.lines()[2]
    == "Little is known about this temperature, so weigh the first bottles."
}

test "a start is flagged while an odd sample or an odd batch is still unconfirmed" with scenarios {
  var sheets = shampoo_line()
  first_round = copy sheets.samples
  sheets.batches += ["B4,Shampoo,1.05,25", "B5,Shampoo,1.05,25", "B6,Shampoo,1.05,25"]
  for row in first_round {
    sheets.samples.push(row.replace("04 09:00,B1,", "05 09:00,B4,").replace("210.", "180."))
  }

  after_odd_sample = sheets.run().stdout
  expect after_odd_sample.count("unusual") == 1
  expect after_odd_sample.lines()[4].ends_with(unusual)

  for row in first_round {
    sheets.samples.push(row.replace("04 09:00,B1,", "06 09:00,B5,").replace(",400,", ",500,"))
  }

  after_odd_batch = sheets.run().stdout
  expect after_odd_batch.lines()[2].starts_with("This product's last batch was unusual")

  // The four nozzles that it sampled are far from the estimates too.
  expect after_odd_batch.count("unusual") == 5
  expect after_odd_batch.lines()[4..8].all(row => row.ends_with(unusual))
}

test "an unusual batch marks its product, and the nozzles that it sampled" with scenarios {
  raised = "RAISE to 567 (+57), and find out why it's so short (check that the dial was at 510)"
  expected = """
    Next batch: L5, A, at 25 °C
    {usual_target}
    This product's last batch was unusual, so weigh the first bottles.
    Nozzle  Setting   Aims at
    {alike(1, 4, "      514  204.02 g  {unusual}")}
    {alike(5, 12, "      514  204.02 g")}

    Current batch: L4, A, last sampled 2025-01-04 08:00
    {usual_target}
    Nozzle  Setting   Average    Off by   Normal  Advice
    {alike(1, 4, "      510  183.60 g  -20.40 g  ±0.86 g  {raised}")}
    {alike(5, 12, "                                        not weighed in this batch")}
    """

  samples = rounds_to(3) + round(4, "183.2 183.6 184.0")[..4]
  expect Sheets { batches: batches_of("A A A A A"), samples }.run() == advised(expected)
}

test "with several warnings at once, the product and each nozzle get their first" with scenarios {
  expected = """
    Next batch: L4, B, at 28 °C
    {usual_target}
    This product hasn't been measured this warm, so weigh the first bottles.
    Nozzle  Setting   Aims at
         1      510  204.00 g  not yet learned: weigh its first bottles
    {alike(2, 10, "      510  204.00 g  serviced since it was last weighed: weigh its first bottles")}
        11      511  204.38 g  {unusual}
        12      510  204.00 g

    Current batch: L3, A, last sampled 2025-01-03 08:00
    {usual_target}
    Nozzle  Setting   Average    Off by    Normal  Advice
    {alike(1, 10, "                                         weigh again: it has been worked on since")}
        11      510  194.00 g  -10.00 g  ±17.32 g  leave (the bottles disagree, so weigh again)
        12      510  204.00 g   +0.00 g   ±0.86 g  leave
    """

  var sheets = Sheets { batches: batches_of("B A A B"), samples: rounds_to(3) }
  sheets.set_weights(11, "184.0 194.0 204.0")
  sheets.maintenance =
    work_on(1, 1, "replaced", "03 09:00") + work_on(2, 10, "serviced", "03 09:00")
  expect sheets.run("--at 28") == advised(expected)
}
