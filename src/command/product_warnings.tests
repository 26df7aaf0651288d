// The warning about a product that comes above its starting settings.
import server/scenarios
import ./line { Sheets, batches_of, round, rounds_to, work_on }
import ./printed { advised, alike, unusual, usual_target }

test "an unusual batch marks its product, and the nozzles that it sampled" with scenarios {
  raised = "RAISE to 567 (+57), and find out why it's so short (check that the dial was at 510)"
  expected = """
    Next batch: L5, A, at 25 °C
    {usual_target}
    This product's last batch was unusual, so weigh the first bottles.
    Nozzle  Setting   Aims at
    {alike(1, 4, "      514  204.02 g  {unusual}")}
    {alike(5, 12, "      514  204.02 g")}

    Current batch: L4, A, last sampled 2025-01-04 08:00
    {usual_target}
    Nozzle  Setting   Average    Off by   Normal  Advice
    {alike(1, 4, "      510  183.60 g  -20.40 g  ±0.86 g  {raised}")}
    {alike(5, 12, "                                        not weighed in this batch")}
    """

  samples = rounds_to(3) + round(4, "183.2 183.6 184.0")[..4]
  expect Sheets { batches: batches_of("A A A A A"), samples }.run() == advised(expected)
}

test "with several warnings at once, the product and each nozzle get their first" with scenarios {
  expected = """
    Next batch: L4, B, at 28 °C
    {usual_target}
    This product hasn't been measured this warm, so weigh the first bottles.
    Nozzle  Setting   Aims at
         1      510  204.00 g  not yet learned: weigh its first bottles
    {alike(2, 10, "      510  204.00 g  serviced since it was last weighed: weigh its first bottles")}
        11      511  204.38 g  {unusual}
        12      510  204.00 g

    Current batch: L3, A, last sampled 2025-01-03 08:00
    {usual_target}
    Nozzle  Setting   Average    Off by    Normal  Advice
    {alike(1, 10, "                                         weigh again: it has been worked on since")}
        11      510  194.00 g  -10.00 g  ±17.32 g  leave (the bottles disagree, so weigh again)
        12      510  204.00 g   +0.00 g   ±0.86 g  leave
    """

  var sheets = Sheets { batches: batches_of("B A A B"), samples: rounds_to(3) }
  sheets.set_weights(11, "184.0 194.0 204.0")
  sheets.maintenance =
    work_on(1, 1, "replaced", "03 09:00") + work_on(2, 10, "serviced", "03 09:00")
  expect sheets.run("--at 28") == advised(expected)
}
