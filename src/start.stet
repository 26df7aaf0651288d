// Chooses the starting settings for a batch that hasn't been run.
import ./dial { Fill, Recommendation }
import ./knowledge { Knowledge }
import ./records { Batch, Plant, Records }
import ./units { Grams, Thousandths, nozzle_count }

// The plant's guess at a product's flow is taken to be for this temperature.
pub const usual_temperature = 25.0

// A forecast gets a warning if the temperature alone could put it off by this share.
const temperature_doubt_limit = 0.005

pub type Basis =
  | learned
  | odd_last_batch
  | unlearned_nozzles
  | untried_temperature
  | untried_product

// `settings` has an entry for each nozzle, which is none if the dial can't reach the target.
pub data Start { batch: Batch, basis: Basis, settings: List<Recommendation?> }

// The estimates put a fill beyond any weight that there could be.
pub data WildForecast {}

// Returns the first batch that has no samples, and is listed after the one that's running.
pub fn next_batch(records: Records) -> Batch? {
  sampled = Set.of(records.samples.map(sample => sample.batch))
  for at in (records.samples.last()?.batch else 0)..records.batches.size {
    if not sampled.has(at) { return records.batches[at] }
  }

  none
}

pub fn plan(batch: Batch, plant: Plant, known: Knowledge) -> Start {
  // Every nozzle is answered for, against this batch's label and density and the plant's margin.
  claim if succeeds { result.settings.size == nozzle_count }
  claim if succeeds {
    every setting in result.settings {
      if setting is some(chosen) {
        chosen.goal.label == batch.product.label
          and chosen.goal.density == batch.density
          and chosen.goal.margin == plant.margin_percent
          and chosen.goal.dial_max == plant.dial_max
      }
    }
  }

  (level, basis) = expected_level(batch, known)
  var settings = List<Recommendation?>()
  for number in 1..=nozzle_count {
    milliliters = (level + known.nozzle(number).bias.value).exp() * F64(plant.dial_max)
    weight = to_grams(milliliters * F64(batch.density)) else fail WildForecast {}
    settings.push(dial.recommend(Fill { weight, setting: plant.dial_max }, plant.goal(batch)))
  }

  Start { batch, basis, settings }
}

fn expected_level(batch: Batch, known: Knowledge) -> (F64, Basis) {
  effect = known.temperature_effect
  temperature = F64(batch.temperature)
  product = known.products.get(batch.product.name) else {
    nominal = F64(batch.product.ml_per_step).ln() + effect.value * (temperature - usual_temperature)
    return (nominal, :untried_product)
  }

  doubt = effect.times(temperature - product.temperature).variance.sqrt()
  basis: Basis = if product.is_unsettled() {
    :odd_last_batch
  } else if not product.is_learned {
    :unlearned_nozzles
  } else if doubt > temperature_doubt_limit {
    :untried_temperature
  } else {
    :learned
  }

  (product.expected(temperature, effect).value, basis)
}

fn to_grams(weight: F64) -> Grams? { Grams.of(try Thousandths.from_float(weight, :half_even)) }
