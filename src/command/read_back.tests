// The proofs stop before the report, so this reads the printed advice back, and checks it against
// the sheets with plain arithmetic of its own. Weights are in milligrams.
import random
import ../main
import ../units { Hundredths }
import ./line { Sheets, shampoo_line, three_bottles }
import ./printed { whole }

data Row { minute: Int, batch: Int, nozzle: Int, setting: Int, weight: Int }

// Returns the number that's printed in a word such as ±0.72, in milligrams.
fn milligrams(word: Str) -> Int {
  10 * (word.trim_prefix("±").replace(".", "").to_int() else panic("{word} isn't a weight"))
}

fn check_correction(words: [Str], row: Row, target: Int, dial_max: Int) {
  [_, setting, average, "g", off_by, "g", normal, "g", action, ..] =
    words else panic("it isn't a verdict")
  expect whole(setting) == row.setting and milligrams(average) == row.weight
  expect milligrams(off_by) == row.weight - target

  // The figure for scatter is printed to the nearest 10 mg, so a tie could go either way.
  scatter = milligrams(normal)
  if (row.weight - target).abs() == scatter { return }

  if (row.weight - target).abs() < scatter {
    expect words[8..] == ["leave"]
  } else if row.weight < target {
    needed = (target * row.setting).ceil_div(row.weight)
    expect if needed > dial_max {
      action == "DON'T"
    } else {
      action == "RAISE" and whole(words[10]) == needed
    }
  } else if action == "LOWER" {
    lowered = whole(words[10])
    expect lowered < row.setting <= lowered + max(1, row.setting / 20)
    expect row.weight * lowered >= target * row.setting
  } else {
    expect action == "leave:"
      and (row.weight - scatter - 5) * (row.setting - 1) < target * row.setting
  }
}

test "the printed advice keeps the rules, in whatever order the rows are" (seed: Int) {
  var rng = random.new(seed)
  margin = rng.below(6)
  own_margins: List<Int?> =
    List.filled_by(2, _ => if rng.below(3) == 0 { none } else { rng.below(9) })
  dial_max = [420, 999][rng.below(2)]
  densities = List.filled_by(3, _ => 90 + rng.below(20))

  // B0 and B2 are 200 ml of shampoo, and B1 is 50 g of cream.
  labels = [20 * densities[0], 500, 20 * densities[2]]
  margins =
    own_margins.map(own => if own is some(higher) and higher > margin { higher } else { margin })
  targets = List.filled_by(3, at => labels[at] * (100 + margins[at % 2]))
  var rows = List<Row>(), batch = rng.below(2)
  run_length = [2, 30][rng.below(2)]
  for minute in 0..1 + rng.below(40) {
    if rng.below(run_length) == 0 { batch = 1 - batch }
    weight = (targets[batch] * (960 + rng.below(80)) / 1000).round_up(10)
    setting = (if batch == 0 { 380 } else { 110 }) + rng.below(41)
    rows.push(Row { minute, batch, nozzle: 1 + rng.below(12), setting, weight })
  }

  var sheets = Sheets { plant: "{margin},{dial_max},0.01", products: shampoo_line().products }
  sheets.add_margins(own_margins.map(own => own.map(percent => "{percent}") else ""))
  for at, product in ["Shampoo", "Cream", "Shampoo"] {
    sheets.batches.push("B{at},{product},{Hundredths.units(densities[at])},25")
  }

  var shuffled = copy rows
  rng.shuffle(edit shuffled)
  for row in shuffled {
    time = "2025-03-04 09:{row.minute.zero_pad(2)}"
    weights = three_bottles(row.weight, apart: 100)
    sheets.samples.push("{time},B{row.batch},{row.nozzle},{row.setting},25,{weights}")
  }

  (text, is_out_of_reach) = main.advice_on(sheets.records(), "B2")
  expect is_out_of_reach == text.contains("DON'T RUN")
  [starts, corrections, _] = text.split_text("\n\n").list() else panic("it has three parts")
  expect starts.lines()[1].contains(" + {margins[0]}%, ")

  for at, line in starts.lines().last_items(12) {
    words = line.words().list()
    expect whole(words[0]) == at + 1
    if words[1] == "none" {
      expect words[2] == "DON'T"
    } else {
      (setting, aim) = (whole(words[1]), milligrams(words[2]))
      expect setting <= dial_max and aim >= targets[2]
      expect (aim - 5) * (setting - 1) < targets[2] * setting
    }
  }

  current = rows[rows.size - 1].batch
  expect corrections.starts_with("Current batch: B{current},")
  expect corrections.lines()[1].contains(" + {margins[current]}%, ")
  for at, line in corrections.lines().last_items(12) {
    words = line.words().list()
    expect whole(words[0]) == at + 1
    if rows.last_where(row => row.batch == current and row.nozzle == at + 1) is some(row) {
      if rows.any(other => other.batch != current and other.minute > row.minute) {
        expect words[1..].join(" ") == "weigh again: another batch has run since"
      } else {
        check_correction(words, row, targets[current], dial_max)
      }
    } else {
      expect line.ends_with("not weighed in this batch")
    }
  }
}
