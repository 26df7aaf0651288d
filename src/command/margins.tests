// A product's own margin.
import random
import server/scenarios { CommandResult }
import ../history
import ../records { Action }
import ../units { Percent, Thousandths }
import ./line { Sheets }
import ./printed { advised, refused }

const shampoo_settings = [454, 449, 468, 445, 454, 458, 447, 454, 456, 452, 454, 456]

const shampoo_grams = [
  210.4, 210.2, 210.4, 210.4, 210.4, 210.2, 210.3, 210.4, 210.3, 210.5, 210.4, 210.3,
]

const cream_settings = [473, 468, 487, 463, 473, 477, 466, 473, 475, 470, 473, 475]

const cream_grams = [
  122.6, 122.5, 122.4, 122.4, 122.6, 122.4, 122.6, 122.6, 122.5, 122.4, 122.6, 122.5,
]

// Shampoo and cream take turns. Four batches were filled to the plant's 2%, and L5 and L6 are
// planned. The parameters are the products' cells for their margins.
fn with_margins(shampoo: Str, cream: Str) -> Sheets {
  var sheets = Sheets { products: ["Shampoo,200,ml,0.45,{shampoo}", "Creme,120,g,0.27,{cream}"] }
  sheets.headings[:products] += ",margin_percent"
  for at in 0..6 {
    sheets.batches.push("L{at + 1},{["Shampoo,1.03", "Creme,0.96"][at % 2]},25")
  }

  for at in 0..4 {
    settings = [shampoo_settings, cream_settings][at % 2]
    for index, grams in [shampoo_grams, cream_grams][at % 2] {
      weights = [-0.3, 0.0, 0.3].map(error => (grams + error).to_fixed(1)).join(" ")
      sheets.samples.push(
        "2025-03-{16 + at} 08:00,L{at + 1},{index + 1},{settings[index]},25,{weights}"
      )
    }
  }

  sheets
}

const cream_at_plant_margin = """
  Current batch: L4, Creme, last sampled 2025-03-19 08:00
  Target: 122.40 g (120 g + 2%, density 0.96)
  Nozzle  Setting   Average   Off by   Normal  Advice
       1      473  122.60 g  +0.20 g  ±0.64 g  leave
       2      468  122.50 g  +0.10 g  ±0.64 g  leave
       3      487  122.40 g  +0.00 g  ±0.64 g  leave
       4      463  122.40 g  +0.00 g  ±0.64 g  leave
       5      473  122.60 g  +0.20 g  ±0.64 g  leave
       6      477  122.40 g  +0.00 g  ±0.64 g  leave
       7      466  122.60 g  +0.20 g  ±0.64 g  leave
       8      473  122.60 g  +0.20 g  ±0.64 g  leave
       9      475  122.50 g  +0.10 g  ±0.64 g  leave
      10      470  122.40 g  +0.00 g  ±0.64 g  leave
      11      473  122.60 g  +0.20 g  ±0.64 g  leave
      12      475  122.50 g  +0.10 g  ±0.64 g  leave
  """

test "the next batch starts by its product's margin, and the current one keeps the plant's"
    with scenarios {
  expected = """
    Next batch: L5, Shampoo, at 25 °C
    Target: 214.24 g (200 ml + 4%, density 1.03)
    Nozzle  Setting   Aims at
         1      463  214.58 g
         2      458  214.40 g
         3      477  214.43 g
         4      454  214.64 g
         5      463  214.58 g
         6      467  214.32 g
         7      456  214.53 g
         8      463  214.58 g
         9      465  214.45 g
        10      461  214.69 g
        11      463  214.58 g
        12      465  214.45 g

    {cream_at_plant_margin}
    """

  expect with_margins("4", "").run() == advised(expected)
}

test "the current batch is corrected to its product's margin, and the next keeps the plant's"
    with scenarios {
  expected = """
    Next batch: L5, Shampoo, at 26 °C
    Target: 210.12 g (200 ml + 2%, density 1.03)
    Little is known about this temperature, so weigh the first bottles.
    Nozzle  Setting   Aims at
         1      454  210.41 g
         2      449  210.19 g
         3      468  210.38 g
         4      445  210.39 g
         5      454  210.41 g
         6      458  210.19 g
         7      447  210.30 g
         8      454  210.41 g
         9      456  210.30 g
        10      452  210.50 g
        11      454  210.41 g
        12      456  210.30 g

    Current batch: L4, Creme, last sampled 2025-03-19 08:00
    Target: 132.00 g (120 g + 10%, density 0.96)
    Nozzle  Setting   Average   Off by   Normal  Advice
         1      473  122.60 g  -9.40 g  ±0.69 g  RAISE to 510 (+37), and find out why it's so short
         2      468  122.50 g  -9.50 g  ±0.69 g  RAISE to 505 (+37), and find out why it's so short
         3      487  122.40 g  -9.60 g  ±0.69 g  RAISE to 526 (+39), and find out why it's so short
         4      463  122.40 g  -9.60 g  ±0.69 g  RAISE to 500 (+37), and find out why it's so short
         5      473  122.60 g  -9.40 g  ±0.69 g  RAISE to 510 (+37), and find out why it's so short
         6      477  122.40 g  -9.60 g  ±0.69 g  RAISE to 515 (+38), and find out why it's so short
         7      466  122.60 g  -9.40 g  ±0.69 g  RAISE to 502 (+36), and find out why it's so short
         8      473  122.60 g  -9.40 g  ±0.69 g  RAISE to 510 (+37), and find out why it's so short
         9      475  122.50 g  -9.50 g  ±0.69 g  RAISE to 512 (+37), and find out why it's so short
        10      470  122.40 g  -9.60 g  ±0.69 g  RAISE to 507 (+37), and find out why it's so short
        11      473  122.60 g  -9.40 g  ±0.69 g  RAISE to 510 (+37), and find out why it's so short
        12      475  122.50 g  -9.50 g  ±0.69 g  RAISE to 512 (+37), and find out why it's so short
    """

  expect with_margins("", "10").run("--at 26") == advised(expected)
}

test "a named batch goes by its product's margin, from any column and with a decimal comma"
    with scenarios {
  expected = """
    Next batch: L6, Creme, at 25 °C
    Target: 123.90 g (120 g + 3.25%, density 0.96)
    Nozzle  Setting   Aims at
         1      479  124.14 g
         2      474  124.08 g
         3      493  123.93 g
         4      469  123.99 g
         5      479  124.14 g
         6      483  123.95 g
         7      471  123.91 g
         8      479  124.14 g
         9      481  124.05 g
        10      476  123.96 g
        11      479  124.14 g
        12      481  124.05 g

    Current batch: L4, Creme, last sampled 2025-03-19 08:00
    Target: 123.90 g (120 g + 3.25%, density 0.96)
    Nozzle  Setting   Average   Off by   Normal  Advice
         1      473  122.60 g  -1.30 g  ±0.65 g  RAISE to 479 (+6)
         2      468  122.50 g  -1.40 g  ±0.65 g  RAISE to 474 (+6)
         3      487  122.40 g  -1.50 g  ±0.65 g  RAISE to 493 (+6)
         4      463  122.40 g  -1.50 g  ±0.65 g  RAISE to 469 (+6)
         5      473  122.60 g  -1.30 g  ±0.65 g  RAISE to 479 (+6)
         6      477  122.40 g  -1.50 g  ±0.65 g  RAISE to 483 (+6)
         7      466  122.60 g  -1.30 g  ±0.65 g  RAISE to 471 (+5)
         8      473  122.60 g  -1.30 g  ±0.65 g  RAISE to 479 (+6)
         9      475  122.50 g  -1.40 g  ±0.65 g  RAISE to 481 (+6)
        10      470  122.40 g  -1.50 g  ±0.65 g  RAISE to 476 (+6)
        11      473  122.60 g  -1.30 g  ±0.65 g  RAISE to 479 (+6)
        12      475  122.50 g  -1.40 g  ±0.65 g  RAISE to 481 (+6)
    """

  var sheets = with_margins("", "")
  sheets.headings[:products] = "product;Margin_Percent;label;unit;ml_per_step"
  sheets.products = ["Shampoo;5;200;ml;0,45", "Creme;3,25;120;g;0,27"]
  expect sheets.run("--next L6") == advised(expected)
}

test "a product's margin can put a nozzle out of reach" with scenarios {
  expected = """
    Next batch: L5, Shampoo, at 25 °C
    Target: 220.42 g (200 ml + 7%, density 1.03)
    Nozzle  Setting   Aims at
         1      476  220.61 g
         2      471  220.49 g
         3     none            DON'T RUN: the top of the dial is short of the target
         4      467  220.79 g
         5      476  220.61 g
         6      481  220.74 g
         7      469  220.65 g
         8      476  220.61 g
         9      478  220.45 g
        10      474  220.75 g
        11      476  220.61 g
        12      478  220.45 g

    {cream_at_plant_margin}
    """

  sheets = Sheets { ..with_margins("7", ""), plant: "2,488,0.1" }
  expect sheets.run() == CommandResult { ..advised(expected), exit_code: 1 }
}

test "the estimates show nothing of the products' margins" with scenarios {
  expected = """
    Nozzle    Bias  Scatter  Batches
         1  +0.00%     0.9x        4
         2  +1.01%     0.9x        4
         3  -3.00%     0.9x        4
         4  +2.02%     0.9x        4
         5  +0.00%     0.9x        4
         6  -0.98%     0.9x        4
         7  +1.52%     0.9x        4
         8  +0.00%     0.9x        4
         9  -0.49%     0.9x        4
        10  +0.49%     0.9x        4
        11  +0.00%     0.9x        4
        12  -0.49%     0.9x        4

    Product  ml/step       At  Scatter  Batches  Per °C
    Shampoo   0.4499  25.0 °C    0.18%        2  +0.00%  borrowed
    Creme     0.2700  25.0 °C    0.30%        2  +0.00%  borrowed

    """

  expect with_margins("4", "10").run("--estimates")
    == CommandResult { exit_code: 0, stdout: expected }
}

test "a margin that can't be used is refused, even if its product has no batch" with scenarios {
  var sheets = with_margins("4", "")
  sheets.products.push("Gel,50,g,0.1,4%")
  expect sheets.run() == refused(
    "products.csv, line 4: margin_percent must be a number with at most 2 decimal places"
  )
}

test "a margin over 100 is refused" with scenarios {
  expect with_margins("100.01", "").run()
    == refused("products.csv, line 2: margin_percent must be 0 to 100")
}

// Returns five batches of A or B at several temperatures, with uneven sampling and some work on the
// nozzles. L5 and L6 are planned.
fn drawn_line(seed: Int) -> Sheets {
  var rng = random.new(seed)
  var sheets = Sheets { plant: "2,{[530, 999][rng.below(2)]},0.1" }
  for at in 0..5 {
    (day, degrees) = ("2025-03-{10 + at}", 20 + rng.below(10))
    sheets.batches.push("L{at},{["A", "B"][rng.below(2)]},1,{degrees}")
    for nozzle in 1..=1 + rng.below(12) {
      mean = 190_000 + 500 * degrees + rng.below(6000)
      weights = List.filled_by(3, _ => "{Thousandths.units(mean + rng.below(600))}").join(" ")
      setting = [500, 500, 460][rng.below(3)]
      sheets.samples.push("{day} 08:00,L{at},{nozzle},{setting},{degrees},{weights}")
    }

    sheets.maintenance.push("{day} 09:00,{1 + rng.below(12)},{Action.all[rng.below(3)]},")
  }

  sheets.batches += ["L5,A,1,24", "L6,B,1,26"]
  sheets
}

test "a margin acts on its product as the plant's would, and on nothing else" (
  seed: Int,
  margin: Percent,
) {
  plain = drawn_line(seed)
  var with_own = copy plain, with_plants = copy plain
  with_own.add_margins(["{margin}", ""])
  if margin > 2 { with_plants.plant = "{margin}{plain.plant.trim_prefix("2")}" }

  for next in ["L5", "L6"] {
    (as_plants, as_plain) = (with_plants.sections(next), plain.sections(next))
    for at, section in with_own.sections(next) {
      expect section
        == if section.lines()[0].contains(", A,") { as_plants[at] } else { as_plain[at] }
    }
  }

  expect history.learn(with_own.records()) == history.learn(plain.records())
}
