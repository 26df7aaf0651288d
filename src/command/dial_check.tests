// When a correction asks for a check of the setting that was typed.
import random
import server/scenarios
import ./line { Sheets, batches_of, round, rounds_to, three_bottles, tight_weights }
import ./printed { advised, alike, whole }

test "a correction from a setting that may be mistyped asks for a check" with scenarios {
  expected = """
    Next batch: L3, A, at 25 °C
    Target: 204.00 g (200 g + 2%, density 1)
    Nozzle  Setting   Aims at
         1      499  204.14 g  its last sample was unusual: weigh its first bottles
         2      500  204.14 g
    {alike(3, 12, "      500  204.20 g")}

    Current batch: L2, A, last sampled 2025-01-02 09:00
    Target: 204.00 g (200 g + 2%, density 1)
    Nozzle  Setting   Average    Off by   Normal  Advice
         1      440  202.20 g   -1.80 g  ±0.22 g  RAISE to 444 (+4) (check that the dial was at 440)
         2      500  202.20 g   -1.80 g  ±0.22 g  RAISE to 505 (+5)
         3      440  179.70 g  -24.30 g  ±0.22 g  RAISE to 500 (+60), and find out why it's so short
    {alike(4, 12, "      500  204.20 g   +0.20 g  ±0.22 g  leave")}
    """

  var sheets = Sheets { batches: batches_of("A A A"), samples: rounds_to(2, tight_weights, 500) }
  sheets.samples += [
    "2025-01-02 09:00,L2,1,440,25,202.1 202.2 202.3",
    "2025-01-02 09:00,L2,2,500,25,202.1 202.2 202.3",
    "2025-01-02 09:00,L2,3,440,25,179.6 179.7 179.8",
  ]
  sheets.samples += round(2, tight_weights, 500, time: "09:00")[3..]
  expect sheets.run() == advised(expected)
}

test "a correction asks for a check just when its sample calls for a setting far from the start" (
  seed: Int,
) {
  var rng = random.new(seed)

  // On the coarsest dial one step is over 5%, and on a short one some nozzles have no start.
  usual = [8, 30, 500][rng.below(3)]
  dial_max = [usual, 999][rng.below(2)]
  var sheets = Sheets {
    plant: "2,{dial_max},0.1",
    batches: batches_of("A A B"),
    samples: rounds_to(2, tight_weights, usual),
  }

  var sampled = List<(Int, Int)>()
  for nozzle in 1..=12 {
    setting = min(dial_max, usual * (85 + rng.below(31)) / 100)
    weight = 180_000 + 100 * rng.below(480)
    weights = three_bottles(weight, apart: [100, 3000][rng.below(2)])
    sheets.samples.push("2025-01-02 09:00,L2,{nozzle},{setting},25,{weights}")
    sampled.push((setting, weight))
  }

  starts = sheets.sections("L2")
  advice = sheets.sections("L3")
  for at, row in advice[1].lines().last_items(12) {
    (setting, weight) = sampled[at]
    called_for = F64(setting) * 204_000.0 / F64(weight)
    is_far = starts[0].lines().last_items(12)[at].words().get(1)?.to_float() is some(start_setting)
      and (called_for - start_setting).abs() > max(1.0, 0.05 * start_setting) + 1e-9
    is_change = row.contains("RAISE") or row.contains("LOWER")
    expect row.contains("check that") == (is_change and is_far)
    expect row.ends_with(" (check that the dial was at {setting})") == (is_change and is_far)
  }
}

test "a correction with no check stays near the true dial, whatever setting was typed" {
  typed = 5 * each(60..=140)
  grams = each(190, 202, 207, 220)

  // The dial is really at 500.
  var sheets = Sheets { batches: batches_of("A A"), samples: rounds_to(2, tight_weights, 500) }
  sheets.samples.push("2025-01-02 09:00,L2,1,{typed},25,{grams}.0 {grams}.1 {grams}.2")
  row = sheets.sections("L2")[1].lines()[3]
  if row.ends_with("(check that the dial was at {typed})") { return }

  // It's within 5% of what the nozzle has needed so far, unless it's a cut that stops short.
  setting = whole(row.words().list()[10])
  expect setting >= 474 and (setting <= 526 or row.ends_with("and weigh again"))
}

test "a current batch whose own start would be refused is still corrected" with scenarios {
  var sheets = Sheets { plant: "2,1000000,0.1", batches: batches_of("A Vat A") }
  sheets.products.push("Vat,20000,g,1")
  sheets.samples = round(1, tight_weights, 500) + ["2025-01-02 08:00,L2,1,10,25,18000"]
  expect sheets.run("--next L2").exit_code == 2
  outcome = sheets.run()
  expect outcome.exit_code == 0 and outcome.stdout.contains("RAISE to 12 (+2)")
  expect not outcome.stdout.contains("check that")
}
