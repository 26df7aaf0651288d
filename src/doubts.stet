// Finds what casts doubt on the advice for a batch, where the records can't settle the truth. Only
// the report reads these doubts, so they can't change an estimate or a setting.
import ./records { Batch, Records, conflicting_density }
import ./units { Celsius }

// A batch is doubted if all of its samples are further than this from its planned temperature.
const temperature_limit: Celsius = 10

// The two conflicts are batches of the same product.
pub data Doubts { density_conflict: Batch?, temperature_conflict: Batch? }

// `at` is the batch's position in `records.batches`.
pub fn about(at: Size, records: Records) -> Doubts {
  require at < records.batches.size

  product_name = records.batches[at].product.name
  Doubts {
    density_conflict: conflicting_density(records.batches, at),
    temperature_conflict: conflicting_temperature(product_name, records),
  }
}

// Whether it's a batch of this product that has samples, and all are over 10 °C from its plan.
spec fn is_sampled_far_from_plan(at: Int, product_name: Text, records: Records) -> Bool {
  0 <= at < records.batches.size
    and records.batches[at].product.name == product_name
    and (any sample in records.samples { sample.batch == at })
    and every sample in records.samples {
      if sample.batch == at {
        (sample.temperature.units - records.batches[at].temperature.units).abs() > 1000
      }
    }
}

// Returns the product's last batch whose samples cast doubt on its temperature.
fn conflicting_temperature(product_name: Text, records: Records) -> Batch? {
  claim if result is none {
    every at in 0..records.batches.size { not is_sampled_far_from_plan(at, product_name, records) }
  }

  claim if result is some(batch) {
    any at in 0..records.batches.size {
      records.batches[at] == batch
        and is_sampled_far_from_plan(at, product_name, records)
        and every later in at + 1..records.batches.size {
          not is_sampled_far_from_plan(later, product_name, records)
        }
    }
  }

  // A batch's entry is none until it has a sample.
  var has_near_sample: List<Bool?> = List.filled(records.batches.size, none)
  for done, sample in records.samples {
    invariant every at in 0..records.batches.size {
      (has_near_sample[at] is none)
        == every earlier in records.samples[..done] { earlier.batch != at }
    }

    invariant every at in 0..records.batches.size {
      (has_near_sample[at] == true) == any earlier in records.samples[..done] {
        earlier.batch == at
          and (earlier.temperature.units - records.batches[at].temperature.units).abs() <= 1000
      }
    }

    gap = (sample.temperature - records.batches[sample.batch].temperature).abs()
    has_near_sample[sample.batch] =
      has_near_sample[sample.batch] == true or gap <= temperature_limit
  }

  for at, batch in reverse records.batches {
    if batch.product.name == product_name and has_near_sample[at] == false { return batch }
  }

  none
}
