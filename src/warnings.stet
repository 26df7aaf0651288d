// Decides the warnings about a start, and about records that conflict. Only the report reads them,
// so they can't change an estimate or a setting. The remarks on a correction are part of its
// verdict, in check.stet.
import ./history
import ./knowledge { Knowledge }
import ./records { Batch, Records, Sample, is_in_order, is_worked_on_since }
import ./tried { Tried }
import ./units { Celsius, NozzleNumber, fewest_nozzles, nozzle_count }

// A start gets a warning if the temperature alone could put it off by this share.
const temperature_doubt_limit = 0.005

// A density is doubted if it's more than this many percent from its product's previous one.
const density_limit = 3

// A batch is doubted if all of its samples are further than this from its planned temperature.
const temperature_limit: Celsius = 10

// A sample is unusual if its average differs from the expected weight by more than this share of
// it.
const weight_limit = 0.03

// Work on this many nozzles leaves too few of the others to show what it changed.
const overhaul_size = 10

// A product gets the first of these that applies, and so does a nozzle.
pub type ProductWarning =
  | untried_product
  | odd_last_batch
  | unlearned_product
  | untried_warmth
  | untried_cold
  | doubtful_effect
  | overhauled

pub type NozzleWarning = unlearned | unusual_sample | unweighed_service

// The batches of the same product that cast doubt on a batch's density and on its temperature.
pub data Conflicts { density: Batch?, temperature: Batch? }

// `nozzles` has an entry for each nozzle.
pub data StartWarnings {
  conflicts: Conflicts,
  product: ProductWarning?,
  nozzles: List<NozzleWarning?>,
}

// `at` is the batch's position in `records.batches`, and `temperature` is the one that it starts
// at.
pub fn about_start(
  at: Size,
  temperature: Celsius,
  records: Records,
  known: Knowledge,
) -> StartWarnings {
  require at < records.batches.size
  proved require is_in_order(records.samples)

  // **A doubt in the product's estimates is always passed on,** and so is one about a nozzle.
  claim if doubt_in_estimates(Batch { ..records.batches[at], temperature }, known)
      is some(warning) {
    result.product == warning
  }

  claim result.nozzles.size == nozzle_count and every index, nozzle in known.nozzles {
    if result.nozzles[index] is none { nozzle.is_learned and not nozzle.is_serviced_since_weighed }
  }

  batch = Batch { ..records.batches[at], temperature }
  StartWarnings {
    conflicts: conflicts_with(at, records),
    product: about_product(batch, records, known),
    nozzles: List.filled_by(nozzle_count, index => about_nozzle(index + 1, records, known)),
  }
}

// These are all that the current batch is checked for.
pub fn conflicts_with(at: Size, records: Records) -> Conflicts {
  require at < records.batches.size

  Conflicts {
    density: conflicting_density(records.batches, at),
    temperature: conflicting_temperature(records.batches[at].product.name, records),
  }
}

fn about_product(batch: Batch, records: Records, known: Knowledge) -> ProductWarning? {
  proved require is_in_order(records.samples)

  if doubt_in_estimates(batch, known) is some(warning) { return warning }
  if is_overhauled_since(batch.product.name, records) { :overhauled } else { none }
}

fn doubt_in_estimates(batch: Batch, known: Knowledge) -> ProductWarning? {
  // A product that's new, unlearned, unsettled or measured by few nozzles always gets a warning.
  claim if result is none {
    known.products.get(batch.product.name) is some(product)
      and product.is_learned
      and product.standard_number == known.standard_number
      and product.dispute is none
      and product.measured_by.size >= 3
  }

  // So does one that fewer than three nozzles have measured about that warm, or that cold.
  claim if result is none {
    spans = known.tried_on(batch.product.name).spans
    spans.count(each => each is some(span) and span.warmest.units >= batch.temperature.units - 200)
        >= 3
      and spans.count(
        each => each is some(span) and span.coldest.units <= batch.temperature.units + 200
      ) >= 3
  }

  product = known.products.get(batch.product.name) else return :untried_product
  warmer = F64(batch.temperature) - product.temperature
  doubt = known.effect_of(batch.product.name).times(warmer).variance.sqrt()
  is_well_measured = product.is_learned
    and product.standard_number == known.standard_number
    and product.measured_by.size >= fewest_nozzles
  if product.is_unsettled() {
    :odd_last_batch
  } else if not is_well_measured {
    :unlearned_product
  } else if product.tried.nozzles_as_warm_as(batch.temperature) < fewest_nozzles {
    :untried_warmth
  } else if product.tried.nozzles_as_cold_as(batch.temperature) < fewest_nozzles {
    :untried_cold
  } else if doubt > temperature_doubt_limit {
    :doubtful_effect
  } else {
    none
  }
}

// Whether most nozzles have been worked on since the product's latest sample. A serviced nozzle
// keeps its bias, so a change that they all share is put down to the next product that runs.
fn is_overhauled_since(product_name: Text, records: Records) -> Bool {
  proved require is_in_order(records.samples)

  latest = records.samples.last_where(
    sample => records.batches[sample.batch].product.name == product_name
  ) else return false
  work = records.maintenance.filter(
    note => note.action.changes_nozzle and note.time.moment >= latest.time.moment
  )

  Set.of(work.map(note => note.nozzle)).size >= overhaul_size
    and work.any(note => note.action == :serviced)
}

fn about_nozzle(number: NozzleNumber, records: Records, known: Knowledge) -> NozzleWarning? {
  proved require is_in_order(records.samples)

  nozzle = known.nozzle(number)
  if not nozzle.is_learned {
    :unlearned
  } else if nozzle.is_unsettled() or is_last_sample_unusual(number, records, known) {
    :unusual_sample
  } else if nozzle.is_serviced_since_weighed {
    :unweighed_service
  } else {
    none
  }
}

// Whether it's the latest of that nozzle's samples, of any product.
spec fn is_latest_from(sample: Sample, nozzle: Int, records: Records) -> Bool {
  sample.nozzle == nozzle and every other in records.samples {
    if other.nozzle == nozzle { other.time.moment <= sample.time.moment }
  }
}

// The estimates barely follow an uneven sample, or one that another batch seems to overrule. So
// this checks them against the sample itself.
fn is_last_sample_unusual(nozzle: NozzleNumber, records: Records, known: Knowledge) -> Bool {
  proved require is_in_order(records.samples)

  claim (not result and every sample in records.samples { sample.nozzle != nozzle })
    or any sample in records.samples {
      is_latest_from(sample, nozzle, records)
        and result
          == (not is_worked_on_since(sample, records)
            and is_far_from_expected(sample, records, known))
    }

  sample = records.samples.last_where(each => each.nozzle == nozzle) else return false
  not records.maintenance.any(note => note.outdates(sample))
    and is_far_from_expected(sample, records, known)
}

fn is_far_from_expected(sample: Sample, records: Records, known: Knowledge) -> Bool {
  batch = records.batches[sample.batch]
  product = known.products.get(batch.product.name) else panic("the batch has been learned from")
  level = product.expected(F64(sample.temperature), known.effect_of(batch.product.name)).value
    + known.nozzle(sample.nozzle).bias.value
  expected = level.exp() * F64(sample.setting) * F64(batch.density)
  average = F64(sample.weights.grams.sum()) / F64(sample.weights.grams.size)
  (average / expected - 1.0).abs() > weight_limit
}

// Whether `previous` is the position of the nearest batch of the same product above this one.
spec fn is_previous_of(previous: Int, at: Int, batches: [Batch]) -> Bool {
  0 <= previous < at < batches.size
    and batches[previous].product.name == batches[at].product.name
    and every between in previous + 1..at {
      batches[between].product.name != batches[at].product.name
    }
}

// Returns the product's previous batch, if its density casts doubt on that of the batch at `at`.
fn conflicting_density(batches: [Batch], at: Size) -> Batch? {
  require at < batches.size

  claim if result is not none {
    any previous in 0..at { is_previous_of(previous, at, batches) }
  }

  claim every previous in 0..at {
    if is_previous_of(previous, at, batches) {
      (own, other) = (batches[at].density.units, batches[previous].density.units)
      if 97 * other <= 100 * own <= 103 * other {
        result is none
      } else {
        result == batches[previous]
      }
    }
  }

  batch = batches[at]
  previous = try batches[..at].last_where(each => each.product.name == batch.product.name)
  difference = (batch.density - previous.density).abs()
  if difference * 100 > previous.density * density_limit { previous } else { none }
}

// Whether it's a batch of this product that has samples, and all are over 10 °C from its plan.
spec fn is_sampled_far_from_plan(at: Int, product_name: Text, records: Records) -> Bool {
  0 <= at < records.batches.size
    and records.batches[at].product.name == product_name
    and (any sample in records.samples { sample.batch == at })
    and every sample in records.samples {
      if sample.batch == at {
        (sample.temperature.units - records.batches[at].temperature.units).abs() > 1000
      }
    }
}

// Returns the product's last batch whose samples cast doubt on its temperature.
fn conflicting_temperature(product_name: Text, records: Records) -> Batch? {
  claim if result is none {
    every at in 0..records.batches.size { not is_sampled_far_from_plan(at, product_name, records) }
  }

  claim if result is some(batch) {
    any at in 0..records.batches.size {
      records.batches[at] == batch
        and is_sampled_far_from_plan(at, product_name, records)
        and every later in at + 1..records.batches.size {
          not is_sampled_far_from_plan(later, product_name, records)
        }
    }
  }

  // A batch's entry is none until it has a sample.
  var has_near_sample: List<Bool?> = List.filled(records.batches.size, none)
  for done, sample in records.samples {
    invariant every at in 0..records.batches.size {
      (has_near_sample[at] is none)
        == every earlier in records.samples[..done] { earlier.batch != at }
    }

    invariant every at in 0..records.batches.size {
      (has_near_sample[at] == true) == any earlier in records.samples[..done] {
        earlier.batch == at
          and (earlier.temperature.units - records.batches[at].temperature.units).abs() <= 1000
      }
    }

    gap = (sample.temperature - records.batches[sample.batch].temperature).abs()
    has_near_sample[sample.batch] =
      has_near_sample[sample.batch] == true or gap <= temperature_limit
  }

  for at, batch in reverse records.batches {
    if batch.product.name == product_name and has_near_sample[at] == false { return batch }
  }

  none
}

// Counts the nozzles up to `last` that have a sample of this product in that range of temperatures,
// which is in hundredths of a degree.
spec fn nozzles_between(low: Int, high: Int, name: Text, records: Records, last: Int) -> Int {
  if last <= 0 { return 0 }
  has_one = any sample in records.samples {
    sample.nozzle == last
      and records.batches.get(sample.batch)?.product.name == name
      and low <= sample.temperature.units <= high
  }

  nozzles_between(low, high, name, records, last - 1) + Int(has_one)
}

// The harm, in terms of the sheets: **a start has no warning only if three nozzles have really been
// sampled on its product that warm, and three that cold,** to within 2 °C.
pub proof fn unwarned_starts_were_tried(batch: Batch, records: Records) {
  spec name = batch.product.name
  spec hundredths = batch.temperature.units
  claim if doubt_in_estimates(batch, history.learn(records)) returns warning and warning is none {
    nozzles_between(hundredths - 200, 15_000, name, records, nozzle_count) >= 3
      and nozzles_between(-2000, hundredths + 200, name, records, nozzle_count) >= 3
  }

  spans_are_sampled(history.learn(records).tried_on(name), hundredths, name, records, nozzle_count)
}

proof fn spans_are_sampled(tried: Tried, hundredths: Int, name: Text, records: Records, last: Int) {
  require 0 <= last <= nozzle_count
  require every number: NozzleNumber, degrees: Celsius {
    if tried.ends_at(number, degrees) { history.is_sampled_at(number, degrees, name, records) }
  }

  claim tried.spans[..last].count(
    each => each is some(span) and span.warmest.units >= hundredths - 200
  ) <= nozzles_between(hundredths - 200, 15_000, name, records, last)
  claim tried.spans[..last].count(
    each => each is some(span) and span.coldest.units <= hundredths + 200
  ) <= nozzles_between(-2000, hundredths + 200, name, records, last)

  if last > 0 {
    spans_are_sampled(tried, hundredths, name, records, last - 1)
    if tried.spans[last - 1] is some(span) {
      prove tried.ends_at(last, span.coldest) and tried.ends_at(last, span.warmest)
    }
  }
}
