// Chooses the starting settings for a batch that hasn't been run.
import ./dial { Fill, Goal, Recommendation }
import ./history
import ./knowledge { Knowledge }
import ./records { Batch, Maintenance, Plant, Records, is_goal_of }
import ./tried { Tried, fewest_nozzles }
import ./units { Celsius, Grams, NozzleNumber, Thousandths, nozzle_count }

// The plant's guess at a product's flow is taken to be for this temperature.
pub const usual_temperature = 25.0

// A forecast gets a warning if the temperature alone could put it off by this share.
const temperature_doubt_limit = 0.005

pub type Basis =
  | learned
  | odd_last_batch
  | unlearned_product
  | untried_warmth
  | untried_cold
  | doubtful_effect
  | untried_product

// `settings` has an entry for each nozzle, which is none if the dial can't reach the target.
pub data Start { batch: Batch, goal: Goal, basis: Basis, settings: List<Recommendation?> }

// The estimates put a fill beyond any weight that there could be.
pub data WildForecast {}

// Returns the first batch that has no samples, and is listed after the one that's running.
pub fn next_batch(records: Records) -> Batch? {
  sampled = Set.of(records.samples.map(sample => sample.batch))
  for at in (records.samples.last()?.batch else 0)..records.batches.size {
    if not sampled.has(at) { return records.batches[at] }
  }

  none
}

// What the estimates say that a nozzle will deliver of this batch, at the top of the dial.
spec fn forecast(batch: Batch, plant: Plant, known: Knowledge, bias: F64) -> Grams? {
  effect = known.effect_of(batch.product.name).value
  (flow, measured_at) = match known.products.get(batch.product.name) {
    some(product) => (product.flow.value, product.temperature)
    none => (F64(batch.product.ml_per_step).ln(), usual_temperature)
  }

  level = flow + effect * (F64(batch.temperature) - measured_at) + bias
  to_grams(level.exp() * F64(plant.dial_max) * F64(batch.density))
}

pub fn plan(batch: Batch, plant: Plant, known: Knowledge) -> Start {
  // Every nozzle is answered for, against this batch's label, density and margin.
  claim if succeeds {
    result.batch == batch and is_goal_of(result.goal, batch, plant)
  }

  claim if succeeds { result.settings.size == nozzle_count }
  claim if succeeds {
    every setting in result.settings {
      if setting is some(chosen) { is_goal_of(chosen.goal, batch, plant) }
    }
  }

  // **Each setting comes from that nozzle's own bias,** with this product's flow and temperature.
  claim if succeeds {
    every at, setting in result.settings {
      forecast(batch, plant, known, known.nozzles[at].bias.value) is some(weight)
        and setting == dial.recommend(Fill { weight, setting: plant.dial_max }, result.goal)
    }
  }

  // It's refused only if a forecast is no weight at all.
  claim if fails {
    any nozzle in known.nozzles { forecast(batch, plant, known, nozzle.bias.value) is none }
  }

  // A product that's new, unlearned, unsettled or measured by few nozzles always gets a warning.
  claim if succeeds and result.basis == :learned {
    known.products.get(batch.product.name) is some(product)
      and product.is_learned
      and product.standard == known.standard
      and product.dispute is none
      and product.measured_by.size >= 3
  }

  // So does one that fewer than three nozzles have measured about that warm, or that cold.
  claim if succeeds and result.basis == :learned {
    spans = known.tried_on(batch.product.name).spans
    spans.count(each => each is some(span) and span.warmest.units >= batch.temperature.units - 200)
        >= 3
      and spans.count(
        each => each is some(span) and span.coldest.units <= batch.temperature.units + 200
      ) >= 3
  }

  (level, basis) = expected_level(batch, known)
  goal = plant.goal(batch)
  var settings = List<Recommendation?>()
  for nozzle in known.nozzles {
    milliliters = (level + nozzle.bias.value).exp() * F64(plant.dial_max)
    weight = to_grams(milliliters * F64(batch.density)) else fail WildForecast {}
    settings.push(dial.recommend(Fill { weight, setting: plant.dial_max }, goal))
  }

  Start { batch, goal, basis, settings }
}

fn maintained(known: Knowledge, note: Maintenance) -> Knowledge {
  var after = copy known
  after.maintain(note)
  after
}

// The harm, in the operator's terms: work on one nozzle never moves another's starting setting.
pub proof fn other_starts_stay(
  batch: Batch,
  plant: Plant,
  known: Knowledge,
  note: Maintenance,
  other: NozzleNumber,
) {
  require other != note.nozzle

  claim if plan(batch, plant, known) returns before
      and plan(batch, plant, maintained(known, note)) returns after {
    after.settings[other - 1] == before.settings[other - 1]
  }
}

// Counts the nozzles up to `last` that have a sample of this product in that range of temperatures,
// which is in hundredths of a degree.
spec fn nozzles_between(low: Int, high: Int, name: Text, records: Records, last: Int) -> Int {
  if last <= 0 { return 0 }
  has_one = any sample in records.samples {
    sample.nozzle == last
      and records.batches.get(sample.batch)?.product.name == name
      and low <= sample.temperature.units <= high
  }

  nozzles_between(low, high, name, records, last - 1) + Int(has_one)
}

// The harm, in terms of the sheets: **a start has no warning only if three nozzles have really been
// sampled on its product that warm, and three that cold,** to within 2 °C.
pub proof fn unwarned_starts_were_tried(batch: Batch, records: Records) {
  spec name = batch.product.name
  spec hundredths = batch.temperature.units
  claim if plan(batch, records.plant, history.learn(records)) returns start
      and start.basis == :learned {
    nozzles_between(hundredths - 200, 15_000, name, records, nozzle_count) >= 3
      and nozzles_between(-2000, hundredths + 200, name, records, nozzle_count) >= 3
  }

  spans_are_sampled(history.learn(records).tried_on(name), hundredths, name, records, nozzle_count)
}

proof fn spans_are_sampled(tried: Tried, hundredths: Int, name: Text, records: Records, last: Int) {
  require 0 <= last <= nozzle_count
  require every number: NozzleNumber, degrees: Celsius {
    if tried.ends_at(number, degrees) { history.is_sampled_at(number, degrees, name, records) }
  }

  claim tried.spans[..last].count(
    each => each is some(span) and span.warmest.units >= hundredths - 200
  ) <= nozzles_between(hundredths - 200, 15_000, name, records, last)
  claim tried.spans[..last].count(
    each => each is some(span) and span.coldest.units <= hundredths + 200
  ) <= nozzles_between(-2000, hundredths + 200, name, records, last)

  if last > 0 {
    spans_are_sampled(tried, hundredths, name, records, last - 1)
    if tried.spans[last - 1] is some(span) {
      prove tried.ends_at(last, span.coldest) and tried.ends_at(last, span.warmest)
    }
  }
}

fn expected_level(batch: Batch, known: Knowledge) -> (F64, Basis) {
  effect = known.effect_of(batch.product.name)
  temperature = F64(batch.temperature)
  product = known.products.get(batch.product.name) else {
    nominal = F64(batch.product.ml_per_step).ln() + effect.value * (temperature - usual_temperature)
    return (nominal, :untried_product)
  }

  doubt = effect.times(temperature - product.temperature).variance.sqrt()
  is_well_measured = product.is_learned
    and product.standard == known.standard
    and product.measured_by.size >= fewest_nozzles
  basis: Basis = if product.is_unsettled() {
    :odd_last_batch
  } else if not is_well_measured {
    :unlearned_product
  } else if product.tried.nozzles_as_warm_as(batch.temperature) < fewest_nozzles {
    :untried_warmth
  } else if product.tried.nozzles_as_cold_as(batch.temperature) < fewest_nozzles {
    :untried_cold
  } else if doubt > temperature_doubt_limit {
    :doubtful_effect
  } else {
    :learned
  }

  (product.expected(temperature, effect).value, basis)
}

fn to_grams(weight: F64) -> Grams? { Grams.of(try Thousandths.from_float(weight, :half_even)) }
