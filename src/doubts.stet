// Finds what casts doubt on the advice for a batch, where the records can't settle the truth. Only
// the report reads these doubts, so they can't change an estimate or a setting.
import ./knowledge { Knowledge }
import ./records { Batch, Records, Sample, conflicting_density, is_in_order, is_worked_on_since }
import ./units { Celsius, NozzleNumber, nozzle_count }

// A batch is doubted if all of its samples are further than this from its planned temperature.
const temperature_limit: Celsius = 10

// A sample is unusual if its average differs from the expected weight by more than this share of
// it.
const weight_limit = 0.03

// Work on this many nozzles leaves too few of the others to show what it changed.
const overhaul_size = 10

// The two conflicts are batches of the same product.
pub data Doubts {
  density_conflict: Batch?,
  temperature_conflict: Batch?,
  is_overhauled_since: Bool,
  is_last_sample_unusual: List<Bool>,  // For each nozzle.
}

// `at` is the batch's position in `records.batches`.
pub fn about(at: Size, records: Records, known: Knowledge) -> Doubts {
  require at < records.batches.size
  proved require is_in_order(records.samples)

  product_name = records.batches[at].product.name
  Doubts {
    density_conflict: conflicting_density(records.batches, at),
    temperature_conflict: conflicting_temperature(product_name, records),
    is_overhauled_since: is_overhauled_since(product_name, records),
    is_last_sample_unusual: List.filled_by(
      nozzle_count,
      index => is_last_sample_unusual(index + 1, records, known),
    ),
  }
}

// Whether it's a batch of this product that has samples, and all are over 10 °C from its plan.
spec fn is_sampled_far_from_plan(at: Int, product_name: Text, records: Records) -> Bool {
  0 <= at < records.batches.size
    and records.batches[at].product.name == product_name
    and (any sample in records.samples { sample.batch == at })
    and every sample in records.samples {
      if sample.batch == at {
        (sample.temperature.units - records.batches[at].temperature.units).abs() > 1000
      }
    }
}

// Returns the product's last batch whose samples cast doubt on its temperature.
fn conflicting_temperature(product_name: Text, records: Records) -> Batch? {
  claim if result is none {
    every at in 0..records.batches.size { not is_sampled_far_from_plan(at, product_name, records) }
  }

  claim if result is some(batch) {
    any at in 0..records.batches.size {
      records.batches[at] == batch
        and is_sampled_far_from_plan(at, product_name, records)
        and every later in at + 1..records.batches.size {
          not is_sampled_far_from_plan(later, product_name, records)
        }
    }
  }

  // A batch's entry is none until it has a sample.
  var has_near_sample: List<Bool?> = List.filled(records.batches.size, none)
  for done, sample in records.samples {
    invariant every at in 0..records.batches.size {
      (has_near_sample[at] is none)
        == every earlier in records.samples[..done] { earlier.batch != at }
    }

    invariant every at in 0..records.batches.size {
      (has_near_sample[at] == true) == any earlier in records.samples[..done] {
        earlier.batch == at
          and (earlier.temperature.units - records.batches[at].temperature.units).abs() <= 1000
      }
    }

    gap = (sample.temperature - records.batches[sample.batch].temperature).abs()
    has_near_sample[sample.batch] =
      has_near_sample[sample.batch] == true or gap <= temperature_limit
  }

  for at, batch in reverse records.batches {
    if batch.product.name == product_name and has_near_sample[at] == false { return batch }
  }

  none
}

// Whether most nozzles have been worked on since the product's latest sample. A serviced nozzle
// keeps its bias, so a change that they all share is put down to the next product that runs.
fn is_overhauled_since(product_name: Text, records: Records) -> Bool {
  proved require is_in_order(records.samples)

  latest = records.samples.last_where(
    sample => records.batches[sample.batch].product.name == product_name
  ) else return false
  work = records.maintenance.filter(
    note => note.action.changes_nozzle and note.time.moment >= latest.time.moment
  )

  Set.of(work.map(note => note.nozzle)).size >= overhaul_size
    and work.any(note => note.action == :serviced)
}

// Whether it's the latest of that nozzle's samples, of any product.
spec fn is_latest_from(sample: Sample, nozzle: Int, records: Records) -> Bool {
  sample.nozzle == nozzle and every other in records.samples {
    if other.nozzle == nozzle { other.time.moment <= sample.time.moment }
  }
}

// The estimates barely follow an uneven sample, or one that another batch seems to overrule. So
// this checks them against the sample itself.
fn is_last_sample_unusual(nozzle: NozzleNumber, records: Records, known: Knowledge) -> Bool {
  proved require is_in_order(records.samples)

  claim (not result and every sample in records.samples { sample.nozzle != nozzle })
    or any sample in records.samples {
      is_latest_from(sample, nozzle, records)
        and result
          == (not is_worked_on_since(sample, records)
            and is_far_from_expected(sample, records, known))
    }

  sample = records.samples.last_where(each => each.nozzle == nozzle) else return false
  not records.maintenance.any(note => note.outdates(sample))
    and is_far_from_expected(sample, records, known)
}

fn is_far_from_expected(sample: Sample, records: Records, known: Knowledge) -> Bool {
  batch = records.batches[sample.batch]
  product = known.products.get(batch.product.name) else panic("the batch has been learned from")
  level = product.expected(F64(sample.temperature), known.effect_of(batch.product.name)).value
    + known.nozzle(sample.nozzle).bias.value
  expected = level.exp() * F64(sample.setting) * F64(batch.density)
  average = F64(sample.weights.grams.sum()) / F64(sample.weights.grams.size)
  (average / expected - 1.0).abs() > weight_limit
}
