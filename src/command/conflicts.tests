// The checks of a density or a temperature that conflicts with other records.
import random
import server/scenarios
import ./line { Sheets, round, tight_weights }
import ./printed { advised, alike, usual_target }

test "a density that's unlike the product's last is pointed out, for both batches" with scenarios {
  expected = """
    Next batch: L3, A, at 25 °C
    Target: 204.00 g (200 g + 2%, density 1.31)
    Check the density: batch L2 of this product had 1.031.
    Nozzle  Setting   Aims at
    {alike(1, 12, "      382  204.36 g")}

    Current batch: L2, A, last sampled 2025-01-02 08:00
    Target: 204.00 g (200 g + 2%, density 1.031)
    Check the density: batch L1 of this product had 1.
    Nozzle  Setting   Average   Off by   Normal  Advice
    {alike(1, 12, "      485  204.20 g  +0.20 g  ±0.23 g  leave")}
    """

  sheets = Sheets {
    batches: ["L1,A,1,25", "L2,A,1.031,25", "L3,A,1.31,25"],
    samples: round(1, tight_weights, 500) + round(2, tight_weights, 485),
  }

  expect sheets.run() == advised(expected)
}

test "a density is doubted just when it's over 3% from its product's nearest one above" (
  seed: Int,
) {
  var rng = random.new(seed), sheets = Sheets {}

  // Several pairs of these are at the limit, or just beyond it.
  densities = ["0.9699", "0.97", "1", "1.03", "1.0301", "1.0609", "1.31"]
  batches = List.filled_by(6, _ => (["A", "a", "B"][rng.below(3)], densities[rng.below(7)]))
  for at, (product, density) in batches { sheets.batches.push("L{at + 1},{product},{density},25") }
  (next, current) = (rng.below(6), rng.below(6))
  sheets.samples.extend(round(current + 1, tight_weights, 500)[..1 + rng.below(4)])

  sections = sheets.sections("L{next + 1}")
  for section, at in [next, current] {
    (product, density) = batches[at]
    var expected = ""
    for above, (other_product, other) in batches[..at] {
      if not other_product.equals_no_case_ascii(product) { continue }
      ratio = (density.to_float() else panic("it's a number"))
        / (other.to_float() else panic("it's a number"))
      is_far = (ratio - 1.0).abs() > 0.030001
      expected = if is_far {
        "Check the density: batch L{above + 1} of this product had {other}."
      } else {
        ""
      }
    }

    expect sections[section].count("Check the density") == if expected.is_empty() { 0 } else { 1 }
    expect sections[section].lines()[2].starts_with(expected)
  }
}

test "a batch that was sampled far from its planned temperature is pointed out, for both batches"
    with scenarios {
  warning =
    "Check the temperature: batch L2 of this product was sampled far from its planned 25 °C."
  expected = """
    Next batch: L6, A, at 25 °C
    {usual_target}
    {warning}
    Nozzle  Setting   Aims at
    {alike(1, 12, "      435  204.38 g")}

    Current batch: L5, A, last sampled 2025-01-05 08:00
    {usual_target}
    {warning}
    Nozzle  Setting   Average   Off by   Normal  Advice
    {alike(1, 12, "      459  204.40 g  +0.40 g  ±0.84 g  leave")}
    """

  sheets = Sheets {
    batches: ["L1,A,1,34", "L2,A,1,25", "L3,A,1,34", "L4,A,1,22", "L5,A,1,34", "L6,A,1,25"],
    samples: round(1, "204.0 204.4 204.8", 459, "34")
      + round(2, degrees: "52")
      + round(3, "204.0 204.4 204.8", 459, "34")
      + round(4, "203.8 204.2 204.6", 529, "22")
      + round(5, "204.0 204.4 204.8", 459, "34"),
  }

  expect sheets.run() == advised(expected)
}

test "the last batch with every sample over 10 degrees off is named, under the density"
    with scenarios {
  expected = """
    Next batch: L6, A, at 26 °C
    {usual_target}
    Check the density: batch L4 of this product had 1.04.
    Check the temperature: batch L3 of this product was sampled far from its planned 25 °C.
    Nozzle  Setting   Aims at
    {alike(1, 12, "      510  204.04 g")}

    Current batch: L5, B, last sampled 2025-01-05 08:00
    {usual_target}
    Nozzle  Setting   Average   Off by   Normal  Advice
    {alike(1, 12, "      510  204.00 g  +0.00 g  ±0.89 g  leave")}
    """

  var fourth = round(4, setting: 490, degrees: "36")
  fourth[0] = fourth[0].replace(",36,", ",35,")
  sheets = Sheets {
    batches: ["L1,A,1,25", "L2,A,1,25", "L3,A,1,25", "L4,A,1.04,25", "L6,A,1,25", "L5,B,1,25"],
    samples: round(1) + round(2, degrees: "40") + round(3, degrees: "14.99") + fourth + round(5),
  }

  expect sheets.run("--next L6 --at 26") == advised(expected)
}

test "the check of the temperature goes by batches.csv whatever --at says, and before other warnings"
    with scenarios {
  sheets = Sheets { batches: ["L1,A,1,25.50"], samples: round(1, degrees: each("15.49", "35.51")) }
  expect sheets.run("--next L1 --at {each("0", "60")}").stdout
      .lines()[2..4]
      .map(row => row.first_bytes(33))
    == ["Check the temperature: batch L1 o", "This product hasn't been measured"]
  expect sheets.run("--next L1 --at 25").stdout.count("its planned 25.5 °C.\n") == 2
}

test "neither --at nor samples just 10 degrees off cast doubt on a temperature" with scenarios {
  sheets = Sheets { batches: ["L1,A,1,25.50"], samples: round(1, degrees: each("15.5", "35.5")) }
  expect not sheets.run("--next L1 --at 60").stdout.contains("Check the temperature")
}
