// The plant's records, read from its five sheets and checked against each other.
import csv
import unicode
import ./dial { Goal, Recommendation }
import ./sheet { BadRecord, BadRow, PlantTime, Sheet, Weights, each_row }
import ./units { Amount, Celsius, Density, Flow, Label, NozzleNumber, Percent, Steps, Unit }

pub data Plant is csv.Csv {
  margin_percent: Percent,
  dial_max: Steps,
  scale_step: Amount,  // The smallest difference that the scale shows, in grams.
}

// `ml_per_step` is the plant's guess, which is used only until the product has been run.
pub data Product { name: Text, label: Label, ml_per_step: Flow, own_margin: Percent? = none }

// `temperature` is what's expected at the start. What's learned comes from the samples' own.
pub data Batch { name: Text, product: Product, density: Density, temperature: Celsius }

// Bottles that were taken together from one nozzle.
pub data Sample {
  time: PlantTime,
  batch: Size,  // A position in `Records.batches`.
  nozzle: NozzleNumber,
  setting: Steps,
  temperature: Celsius,
  weights: Weights,
}

pub table Action | changes_nozzle: Bool {
  replaced       | true
  serviced       | true
  inspected      | false
}

pub Action is Shown, FromText {
  misfit = "must be replaced, serviced or inspected"

  fn text(self) -> Text { @name }
  fn read(text: Str) -> Action? { Action.from_name(text.lower_ascii()) }
}

pub data Maintenance is csv.Csv { time: PlantTime, nozzle: NozzleNumber, action: Action }

// Whether the sample's bottles were filled before this work changed their nozzle. A tie counts as
// before, so that an old nozzle's bottles are never held against a new one.
pub fn Maintenance.outdates(self, sample: Sample) -> Bool {
  @action.changes_nozzle and @nozzle == sample.nozzle and sample.time.moment <= @time.moment
}

// Batches are in the order of their sheet. Samples and maintenance are in order of time.
pub data Records {
  plant: Plant,
  batches: List<Batch>,
  samples: List<Sample>,
  maintenance: List<Maintenance>,
}

pub spec fn is_in_order(samples: [Sample]) -> Bool {
  every later in 0..samples.size {
    every earlier in 0..later { samples[earlier].time.moment <= samples[later].time.moment }
  }
}

pub spec fn is_worked_on_since(sample: Sample, records: Records) -> Bool {
  any note in records.maintenance {
    note.nozzle == sample.nozzle
      and note.action != :inspected
      and note.time.moment >= sample.time.moment
  }
}

// Whether it's this batch's label and density, with the plant's dial. The margin is the product's
// own, unless it has none or that's less than the plant's.
pub spec fn is_goal_of(goal: Goal, batch: Batch, plant: Plant) -> Bool {
  goal.label == batch.product.label
    and goal.density == batch.density
    and goal.dial_max == plant.dial_max
    and if batch.product.own_margin is some(own) and own >= plant.margin_percent {
      goal.margin == own
    } else {
      goal.margin == plant.margin_percent
    }
}

pub fn Plant.goal(self, batch: Batch) -> Goal {
  Goal {
    label: batch.product.label,
    // No setting may aim below the plant's margin, so a product's own can only raise it.
    margin: max(@margin_percent, batch.product.own_margin else @margin_percent),
    density: batch.density,
    dial_max: @dial_max,
  }
}

// Whether the setting aims at least this far over the product's label.
spec fn aims_over_label(chosen: Recommendation, batch: Batch, margin: Percent) -> Bool {
  label = batch.product.label
  grams_per_unit = if label.unit == :ml { batch.density.units } else { 10_000 }
  chosen.aim().units * 100_000_000 >= label.amount.units * grams_per_unit * (10_000 + margin.units)
}

// The harm, in the plant's terms: **no setting aims below either margin,** whichever is the lower.
pub proof fn both_margins_are_honored(chosen: Recommendation, batch: Batch, plant: Plant) {
  require is_goal_of(chosen.goal, batch, plant)

  claim aims_over_label(chosen, batch, plant.margin_percent)
  claim if batch.product.own_margin is some(own) { aims_over_label(chosen, batch, own) }
}

data ProductRow is csv.Csv {
  product: Text,
  label: Amount,
  unit: Unit,
  ml_per_step: Flow,
  margin_percent: Percent?,
}

data BatchRow is csv.Csv { batch: Text, product: Text, density: Density, temperature: Celsius }

data SampleRow is csv.Csv {
  time: PlantTime,
  batch: Text,
  nozzle: NozzleNumber,
  setting: Steps,
  temperature: Celsius,
  weights: Weights,
}

pub fn read<E>(now: Moment, load: fn(Sheet) -> List<u8> fails E) -> Records {
  claim if succeeds { is_in_order(result.samples) }

  plant = read_plant(load(:plant))
  batches = read_batches(load(:batches), read_products(load(:products)))
  samples = read_samples(load(:samples), plant, batches, now)
  maintenance = read_maintenance(load(:maintenance), now)
  Records { plant, batches, samples, maintenance }
}

fn read_plant(contents: [u8]) -> Plant {
  var plant: Plant? = none
  each_row<Plant>(:plant, contents, row => {
    if plant is not none {
      fail BadRow { problem: "there can be only one row of settings" }
    }

    plant = row
  })

  plant else fail BadRecord { sheet: :plant, line: 2, problem: "the row of settings is missing" }
}

// Returns the products by the keys of their names.
fn read_products(contents: [u8]) -> Map<Text, Product> {
  var products = Map<Text, Product>()
  each_row<ProductRow>(:products, contents, row => {
    key = unicode.name_key(row.product)
    if key.is_empty() { fail BadRow { problem: "the product has no name" } }
    if products.has(key) {
      fail BadRow { problem: "product {row.product} is listed twice" }
    }

    products[key] = Product {
      name: row.product,
      label: Label { amount: row.label, unit: row.unit },
      ml_per_step: row.ml_per_step,
      own_margin: row.margin_percent,
    }
  })

  products
}

fn read_batches(contents: [u8], products: Map<Text, Product>) -> List<Batch> {
  var batches = List<Batch>(), keys = Set<Text>()
  each_row<BatchRow>(:batches, contents, row => {
    key = unicode.name_key(row.batch)
    if key.is_empty() { fail BadRow { problem: "the batch has no name" } }
    if not keys.add(key) { fail BadRow { problem: "batch {row.batch} is listed twice" } }
    product = products.get(unicode.name_key(row.product))
      else fail BadRow { problem: "product {row.product} isn't in products.csv" }
    batches.push(Batch {
      name: row.batch,
      product,
      density: row.density,
      temperature: row.temperature,
    })
  })

  batches
}

fn read_samples(contents: [u8], plant: Plant, batches: [Batch], now: Moment) -> List<Sample> {
  claim if succeeds { is_in_order(result) }

  var positions = Map<Text, Size>()
  for at, batch in batches { positions[unicode.name_key(batch.name)] = at }

  var samples = List<Sample>(), seen = Set<(Int, Int)>(), running = Map<Int, Size>()
  each_row<SampleRow>(:samples, contents, row => {
    SampleRow { time, nozzle, setting, temperature, weights, .. } = row
    batch = positions.get(unicode.name_key(row.batch))
      else fail BadRow { problem: "batch {row.batch} isn't in batches.csv" }
    check_is_past(time, now)
    check_weights(weights, plant.goal(batches[batch]))
    if setting > plant.dial_max {
      fail BadRow { problem: "setting is above the top of the dial, which is {plant.dial_max}" }
    }

    // A row that's pasted twice would count as confirming itself.
    if not seen.add((time.moment.ms(), nozzle)) {
      fail BadRow { problem: "nozzle {nozzle} already has a sample at {time}" }
    }

    // The line fills one batch at a time, so one of two such rows has a wrong name or time.
    other = running.get_or_insert(time.moment.ms(), batch)
    if other != batch {
      fail BadRow {
        problem: "batch {batches[other].name} was running at {time}, by an earlier row",
      }
    }

    samples.push(Sample { time, batch, nozzle, setting, temperature, weights })
  })

  samples.sort_by(sample => (sample.time.moment, sample.nozzle))
  samples
}

// Catches a slipped decimal mark, or a weight in the wrong unit.
fn check_weights(weights: Weights, goal: Goal) {
  target = goal.target()
  for weight in weights.grams {
    if weight > target * 5 or weight * 5 < target {
      fail BadRow { problem: "{weight} g can't be right for a target of {target} g" }
    }
  }
}

fn read_maintenance(contents: [u8], now: Moment) -> List<Maintenance> {
  var notes = List<Maintenance>()
  each_row<Maintenance>(:maintenance, contents, note => {
    check_is_past(note.time, now)
    notes.push(note)
  })

  notes.sort_by(note => note.time.moment)
  notes
}

// With a mistyped year, a sample would stay the latest, and a replacement would go on erasing
// what's learned. The day's grace allows for any time zone.
fn check_is_past(time: PlantTime, now: Moment) {
  if time.moment > now + 24h { fail BadRow { problem: "{time} is in the future" } }
}
