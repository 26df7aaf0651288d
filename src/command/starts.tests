// The starting settings for the next batch.
import server/scenarios
import ./line { Sheets }
import ./printed { advised, alike }

test "on a plant's first day, every start is a guess" with scenarios {
  expected = """
    Next batch: L1, A, at 25 °C
    Target: 210.12 g (200 ml + 2%, density 1.03)
    This product is new, so these are a guess. Weigh the first bottles.
    Nozzle  Setting   Aims at
    {alike(1, 12, "      454  210.43 g  not yet learned: weigh its first bottles")}

    Current batch: none has been sampled.
    """

  expect Sheets { products: ["A,200,ml,0.45"], batches: ["L1,A,1.03,25"] }.run()
    == advised(expected)
}
