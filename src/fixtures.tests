// Builds records for tests. The product is 200 g of gel with a 2% margin, so the target is 204 g.
import ./records { Action, Batch, Maintenance, Plant, Product, Records, Sample }
import ./sheet { PlantTime, Weights }
import ./units { Amount, Celsius, Label, NozzleNumber, Steps, Thousandths }

pub fn at_minute(minute: Int) -> PlantTime { PlantTime { moment: Moment.epoch() + 1m * minute } }
fn at_hour(hour: Int) -> PlantTime { at_minute(60 * hour) }

fn weight(grams: F64) -> Amount {
  Thousandths.from_float(grams, :half_even) else panic("it's a weight")
}

// Four batches are planned, and none has been run.
pub fn gel_records() -> Records {
  product = Product { name: "gel", label: Label { amount: 200, unit: :g }, ml_per_step: 0.4 }
  Records {
    plant: Plant { margin_percent: 2, dial_max: 999, scale_step: 0.1 },
    batches: List.filled_by(4, at => Batch { name: "B{at}", product, density: 1, temperature: 25 }),
    samples: [],
    maintenance: [],
  }
}

// Returns a batch like the gel's, of a product with any name.
pub fn batch_of(product_name: Str, temperature: Celsius = 25) -> Batch {
  var batch = gel_records().batches[0]
  (batch.product.name, batch.temperature) = (product_name, temperature)
  batch
}

// Returns the weights of three bottles that average `grams`, and scatter by 0.2%.
pub fn close_to(grams: F64) -> List<F64> { [0.998, 1.0, 1.002].map(share => share * grams) }

// Returns the weights of three bottles that average `grams`, and are 0.5 g apart.
pub fn around(grams: F64) -> List<F64> { [grams - 0.5, grams, grams + 0.5] }

pub fn weights_of(grams: [F64]) -> Weights { Weights { grams: grams.map(each => weight(each)) } }

// Returns a sample that isn't in any records.
pub fn sample_of(
  nozzle: NozzleNumber,
  grams: [F64],
  setting: Steps = 400,
  temperature: Celsius = 25,
  time: PlantTime = at_hour(0),
  batch: Size = 0,
) -> Sample {
  Sample { time, batch, nozzle, setting, temperature, weights: weights_of(grams) }
}

// Adds a sample. Unless `batch` says otherwise, it's of that day's batch, and a day has 24 hours.
pub fn weigh(
  edit records: Records,
  hour: Int,
  nozzle: NozzleNumber,
  grams: [F64],
  setting: Steps = 400,
  temperature: Celsius = 25,
  batch: Size? = none,
) {
  records.samples.push(
    sample_of(nozzle, grams, setting, temperature, at_hour(hour), batch else (hour / 24))
  )
}

// Adds three bottles from each nozzle, around the weight that `grams` gives for it.
pub fn weigh_all(
  edit records: Records,
  hour: Int,
  temperature: Celsius = 25,
  batch: Size? = none,
  grams: fn(NozzleNumber) -> F64,
) {
  for nozzle in 1..=12 {
    weigh(edit records, hour, nozzle, around(grams(nozzle)), temperature: temperature, batch: batch)
  }
}

pub fn note(edit records: Records, hour: Int, nozzle: NozzleNumber, action: Action) {
  records.maintenance.push(Maintenance { time: at_hour(hour), nozzle, action })
}
