// Builds records for tests. The product is 200 g of gel with a 2% margin, so the target is 204 g.
import ./records { Action, Batch, Maintenance, Plant, Product, Records, Sample }
import ./sheet { PlantTime, Weights }
import ./units { Amount, Label, NozzleNumber, Steps, Thousandths }

pub fn at_hour(hour: Int) -> PlantTime { PlantTime { moment: Moment.epoch() + 1h * hour } }

pub fn weight(grams: F64) -> Amount {
  Thousandths.from_float(grams, :half_even) else panic("it's a weight")
}

// Four batches are planned, and none has been run.
pub fn gel_records() -> Records {
  product = Product { name: "gel", label: Label { amount: 200, unit: :g }, ml_per_step: 0.4 }
  Records {
    plant: Plant { margin_percent: 2, dial_max: 999, scale_step: 0.1 },
    batches: List.filled_by(4, at => Batch { name: "B{at}", product, density: 1, temperature: 25 }),
    samples: [],
    maintenance: [],
  }
}

// Adds a sample to the batch of that day, which has 24 hours.
pub fn weigh(
  edit records: Records,
  hour: Int,
  nozzle: NozzleNumber,
  grams: [F64],
  setting: Steps = 400,
) {
  weights = Weights { grams: grams.map(each => weight(each)) }
  records.samples.push(Sample {
    time: at_hour(hour),
    batch: hour / 24,
    nozzle,
    setting,
    temperature: 25,
    weights,
  })
}

// Adds three bottles from each nozzle, which scatter by 0.5 g around `grams`.
pub fn weigh_all(edit records: Records, hour: Int, grams: fn(NozzleNumber) -> F64) {
  for nozzle in 1..=12 {
    mean = grams(nozzle)
    weigh(edit records, hour, nozzle, [mean - 0.5, mean, mean + 0.5])
  }
}

pub fn note(edit records: Records, hour: Int, nozzle: NozzleNumber, action: Action) {
  records.maintenance.push(Maintenance { time: at_hour(hour), nozzle, action })
}
