// Chooses the starting settings for a batch that hasn't been run.
import ./dial { Fill, Goal, Recommendation }
import ./knowledge { Knowledge }
import ./records { Batch, Maintenance, Plant, Records, is_goal_of }
import ./units { Grams, NozzleNumber, Thousandths, nozzle_count }

// The plant's guess at a product's flow is taken to be for this temperature.
pub const usual_temperature = 25.0

// `settings` has an entry for each nozzle, which is none if the dial can't reach the target.
pub data Start { batch: Batch, goal: Goal, settings: List<Recommendation?> }

// The estimates put a fill beyond any weight that there could be.
pub data WildForecast {}

// Returns the first batch that has no samples, and is listed after the one that's running.
pub fn next_batch(records: Records) -> Batch? {
  sampled = Set.of(records.samples.map(sample => sample.batch))
  for at in (records.samples.last()?.batch else 0)..records.batches.size {
    if not sampled.has(at) { return records.batches[at] }
  }

  none
}

// What the estimates say that a nozzle will deliver of this batch, at the top of the dial.
spec fn forecast(batch: Batch, plant: Plant, known: Knowledge, bias: F64) -> Grams? {
  effect = known.effect_of(batch.product.name).value
  (flow, measured_at) = match known.products.get(batch.product.name) {
    some(product) => (product.flow.value, product.temperature)
    none => (F64(batch.product.ml_per_step).ln(), usual_temperature)
  }

  level = flow + effect * (F64(batch.temperature) - measured_at) + bias
  to_grams(level.exp() * F64(plant.dial_max) * F64(batch.density))
}

pub fn plan(batch: Batch, plant: Plant, known: Knowledge) -> Start {
  // Every nozzle is answered for, against this batch's label, density and margin.
  claim if succeeds {
    result.batch == batch and is_goal_of(result.goal, batch, plant)
  }

  claim if succeeds { result.settings.size == nozzle_count }
  claim if succeeds {
    every setting in result.settings {
      if setting is some(chosen) { is_goal_of(chosen.goal, batch, plant) }
    }
  }

  // **Each setting comes from that nozzle's own bias,** with this product's flow and temperature.
  claim if succeeds {
    every at, setting in result.settings {
      forecast(batch, plant, known, known.nozzles[at].bias.value) is some(weight)
        and setting == dial.recommend(Fill { weight, setting: plant.dial_max }, result.goal)
    }
  }

  // It's refused only if a forecast is no weight at all.
  claim if fails {
    any nozzle in known.nozzles { forecast(batch, plant, known, nozzle.bias.value) is none }
  }

  level = expected_level(batch, known)
  goal = plant.goal(batch)
  var settings = List<Recommendation?>()
  for nozzle in known.nozzles {
    milliliters = (level + nozzle.bias.value).exp() * F64(plant.dial_max)
    weight = to_grams(milliliters * F64(batch.density)) else fail WildForecast {}
    settings.push(dial.recommend(Fill { weight, setting: plant.dial_max }, goal))
  }

  Start { batch, goal, settings }
}

fn maintained(known: Knowledge, note: Maintenance) -> Knowledge {
  var after = copy known
  after.maintain(note)
  after
}

// The harm, in the operator's terms: work on one nozzle never moves another's starting setting.
pub proof fn other_starts_stay(
  batch: Batch,
  plant: Plant,
  known: Knowledge,
  note: Maintenance,
  other: NozzleNumber,
) {
  require other != note.nozzle

  claim if plan(batch, plant, known) returns before
      and plan(batch, plant, maintained(known, note)) returns after {
    after.settings[other - 1] == before.settings[other - 1]
  }
}

// Returns the level to expect through a nozzle with no bias.
fn expected_level(batch: Batch, known: Knowledge) -> F64 {
  effect = known.effect_of(batch.product.name)
  temperature = F64(batch.temperature)
  if known.products.get(batch.product.name) is some(product) {
    product.expected(temperature, effect).value
  } else {
    F64(batch.product.ml_per_step).ln() + effect.value * (temperature - usual_temperature)
  }
}

fn to_grams(weight: F64) -> Grams? { Grams.of(try Thousandths.from_float(weight, :half_even)) }
