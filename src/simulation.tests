// Runs a made-up filler for many batches, with an operator who follows the advice. Its true
// behavior is known, so the advice is judged by what really goes into the bottles.
import random
import ./check
import ./fixtures { gel_records, note, weigh }
import ./history
import ./records { Batch, Product, Records }
import ./start
import ./units { Label, TenThousandths }

table Recipe | milliliters: Int | flow: F64 | density: F64 | scatter: F64 {
  shampoo    | 200              | 0.46      | 1.03         | 0.002
  cream      | 100              | 0.21      | 0.96         | 0.004
  toner      | 300              | 0.62      | 0.99         | 0.0015
}

type Filler {
  rng: random.Rng,
  records: Records,
  biases: List<F64>,
  looseness: List<F64>,          // How many times the product's scatter each nozzle has.
  start_errors: List<F64> = [],  // How far each true starting fill was from its target, as a share.
  end_errors: List<F64> = [],
  effects: List<F64> = [0.005, 0.005, 0.005],  // What a degree adds to each recipe, as a share.
  coldest: Int = 19,
  bottles: Size = 3,
  judgments: Int = 0,
  needless_corrections: Int = 0,
}

fn Filler.new(seed: Int) -> Filler {
  var rng = random.new(seed)
  biases = List.filled_by(12, _ => 0.02 * rng.normal())
  Filler {
    rng,
    records: Records { ..gel_records(), batches: [] },
    biases,
    looseness: List.filled(12, 1.0),
  }
}

fn Filler.plan_batch(edit self, recipe: Recipe) -> Batch {
  density = recipe.density * (1.0 + 0.01 * @rng.normal())
  batch = Batch {
    name: "B{@records.batches.size}",
    product: Product {
      name: recipe.name,
      label: Label { amount: units.Thousandths(recipe.milliliters), unit: :ml },
      ml_per_step: TenThousandths.from_float(recipe.flow * 1.05, :up) else panic("it's a flow"),
    },
    density: TenThousandths.from_float(density, :half_even) else panic("it's a density"),
    temperature: units.Hundredths(@rng.between(@coldest, @coldest + 14)),
  }

  @records.batches.push(batch)
  batch
}

// Starts a batch as advised, and then samples and corrects it three times.
fn Filler.run_batch(edit self) {
  at = @records.batches.size
  recipe = Recipe.all[at % 3]
  batch = @plan_batch(recipe)
  for edit bias in @biases { bias += 0.0003 * @rng.normal() }

  // Each batch is a little thicker or thinner than the last.
  warmth = (1.0 + @effects[at % 3]).pow(F64(batch.temperature) - 25.0)
  flow = recipe.flow * warmth * (1.0 + 0.003 * @rng.normal())
  grams_per_step = @biases.map(bias => flow * (1.0 + bias) * F64(batch.density))
  target = F64(recipe.milliliters) * 1.02 * F64(batch.density)

  plan = start.plan(batch, @records.plant, history.learn(@records))
  var settings = plan.settings.map(chosen => chosen?.setting else panic("the dial is long enough"))
  for index, setting in settings {
    @start_errors.push(grams_per_step[index] * F64(setting) / target - 1.0)
  }

  for round in 0..3 {
    for index, setting in settings {
      fill = grams_per_step[index] * F64(setting)
      deviation = fill * recipe.scatter * @looseness[index]
      grams =
        List.filled_by(@bottles, _ => ((fill + deviation * @rng.normal()) * 10.0).round() / 10.0)
      weigh(edit @records, 24 * at + round, index + 1, grams, setting, batch.temperature)
    }

    found = check.current_batch(@records, history.learn(@records)) else panic("it was sampled")
    for index, status in found.statuses {
      :judged(verdict) = status else panic("every nozzle was sampled")
      is_best = 0.0 <= grams_per_step[index] * F64(settings[index]) - target < grams_per_step[index]
      if is_best { @judgments += 1 }
      if verdict.correction is :change(to) {
        if is_best { @needless_corrections += 1 }
        settings[index] = to.setting
      }
    }
  }

  for index, setting in settings {
    @end_errors.push(grams_per_step[index] * F64(setting) / target - 1.0)
  }
}

fn Filler.run(edit self, batches: Int) {
  for _ in 0..batches { @run_batch() }
}

fn Filler.flagged(self) -> List<Int> {
  known = history.learn(@records)
  List.filled_by(12, at => at + 1).filter(number => known.nozzle(number).scatter.needs_service())
}

fn typical(errors: [F64]) -> F64 {
  (errors.sum(error => error * error) / F64(errors.size)).sqrt()
}

test "starts get as close as the batches' own variation allows, with few needless corrections" {
  var filler = Filler(each(0..5))
  filler.run(24)

  // A first guess is 5% off, and nozzles differ by 2%. Batches differ by 0.3%, which can't be
  // known.
  expect typical(filler.start_errors[..36]) > 0.04
  starts = filler.start_errors.last_items(12 * 15)
  expect typical(starts) < 0.0065
  expect starts.sum() > 0.0 and starts.all(error => error > -0.015)

  // Until a product has had five batches, their own variation still shows in its effect.
  later = starts.last_items(12 * 9)
  expect typical(later) < 0.006 and later.all(error => error > -0.012)

  // Corrections bring the fills closer still, and a nozzle at its best setting is left alone.
  ends = filler.end_errors.last_items(12 * 15)
  expect typical(ends) < typical(starts)
  expect filler.judgments > 100 and filler.needless_corrections * 100 <= filler.judgments

  known = history.learn(filler.records)
  for recipe in Recipe.all {
    expect (known.effect_of(recipe.name).value - 0.005).abs() < 0.001
  }

  expect filler.flagged().is_empty()
}

test "after five batches a product starts within 0.6%, whether the effects differ or are alike" {
  effects: List<F64> = each([0.006, 0.012, 0.0], [0.005, 0.005, 0.005], [0.03, -0.01, 0.03])
  var sixth = List<F64>(), later = List<F64>()
  for seed in 0..10 {
    var filler = Filler { ..Filler(seed), effects, coldest: 20 }
    filler.run(24)
    sixth.extend(filler.start_errors[12 * 15..12 * 18])
    later.extend(filler.start_errors[12 * 18..])
  }

  expect typical(sixth) < 0.006 and typical(later) < 0.006
}

test "a worn nozzle is found, and its replacement is learned in one batch" {
  var filler = Filler(each(0..5))
  filler.run(9)
  (filler.looseness[6], filler.biases[6]) = (3.5, filler.biases[6] - 0.03)
  filler.run(4)
  expect filler.flagged() == [7]

  note(edit filler.records, 24 * 12 + 20, 7, :replaced)
  (filler.looseness[6], filler.biases[6]) = (1.0, 0.04)
  filler.run(2)
  expect filler.flagged().is_empty()

  // The batch's own error is the same for every nozzle, so the new one is compared with the rest.
  starts = filler.start_errors.last_items(12)
  expect (starts[6] - starts.sum() / 12.0).abs() < 0.005
}

test "a plant that weighs one bottle at a time gets good advice too" {
  var filler = Filler { ..Filler(each(0..5)), bottles: 1 }
  filler.looseness[6] = 4.0
  filler.run(24)
  expect typical(filler.start_errors.last_items(12 * 12)) < 0.007
  expect filler.needless_corrections * 50 <= filler.judgments
  expect filler.flagged() == [7]
}
