// Judges the latest sample from each nozzle in the batch that's running.
import ./dial { Correction, Fill, Goal }
import ./knowledge { Knowledge }
import ./records { Batch, Records, Sample, is_goal_of, is_in_order, is_worked_on_since }
import ./running { square }
import ./start { WildForecast }
import ./units { Amount, Grams, NozzleNumber, Steps, Thousandths, nozzle_count }

// As on a control chart, an average may stray by this many of its standard errors.
const control_limit = 3.0

// Bottles that differ by this many times the usual scatter suggest a typo or a misfire.
const disagreement_limit = 3.0

// A sample that calls for a setting this many percent from the start may have the wrong setting.
const setting_limit = 5

// `scatter` is how far the average in `fill` could be from the target by chance.
pub data Verdict {
  fill: Fill,
  scatter: Grams,
  correction: Correction,
  bottles_disagree: Bool,
  is_setting_doubtful: Bool,
}

pub type Status = not_weighed | maintained_since | other_batch_since | judged(Verdict)

// `statuses` has an entry for each nozzle.
pub data Check { batch: Batch, goal: Goal, latest: Sample, statuses: List<Status> }

// Whether this is the latest of the batch's samples from that nozzle.
spec fn is_latest_of(sample: Sample, nozzle: Int, batch_at: Int, records: Records) -> Bool {
  sample.batch == batch_at and sample.nozzle == nozzle and every other in records.samples {
    if other.batch == batch_at and other.nozzle == nozzle {
      other.time.moment <= sample.time.moment
    }
  }
}

spec fn has_other_batch_run_since(sample: Sample, records: Records) -> Bool {
  any other in records.samples {
    other.batch != sample.batch and other.time.moment > sample.time.moment
  }
}

// Whether the verdict is what `dial.correct` makes of this sample's setting and average weight.
spec fn is_verdict_on(verdict: Verdict, sample: Sample, goal: Goal) -> Bool {
  grams = sample.weights.grams
  verdict.fill.setting == sample.setting
    and verdict.fill.weight.units == grams.sum().units / grams.size
    and verdict.fill.setting <= goal.dial_max
    and verdict.correction == dial.correct(verdict.fill, verdict.scatter, goal)
}

spec fn is_status_of(
  status: Status,
  nozzle: Int,
  batch_at: Int,
  goal: Goal,
  records: Records,
) -> Bool {
  match status {
    :not_weighed => every sample in records.samples {
      sample.batch != batch_at or sample.nozzle != nozzle
    }
    :maintained_since => any sample in records.samples {
      is_latest_of(sample, nozzle, batch_at, records) and is_worked_on_since(sample, records)
    }
    :other_batch_since => any sample in records.samples {
      is_latest_of(sample, nozzle, batch_at, records)
        and not is_worked_on_since(sample, records)
        and has_other_batch_run_since(sample, records)
    }
    :judged(verdict) => any sample in records.samples {
      is_latest_of(sample, nozzle, batch_at, records)
        and not is_worked_on_since(sample, records)
        and not has_other_batch_run_since(sample, records)
        and is_verdict_on(verdict, sample, goal)
    }
  }
}

pub fn current_batch(records: Records, known: Knowledge) -> Check? {
  proved require is_in_order(records.samples)

  // The batch that's running is the one with the latest sample, and it's held to its own goal.
  claim (result is none) == records.samples.is_empty()
  claim if result is some(current) {
    records.samples.has(current.latest)
      and every sample in records.samples { sample.time.moment <= current.latest.time.moment }
  }

  claim if result is some(current) {
    records.batches.get(current.latest.batch) == current.batch
      and is_goal_of(current.goal, current.batch, records.plant)
  }

  // **Each nozzle is judged by its own latest sample,** unless there's none, or it has been worked
  // on or another batch has run since.
  claim if result is some(current) {
    current.statuses.size == nozzle_count and every at, status in current.statuses {
      is_status_of(status, at + 1, current.latest.batch, current.goal, records)
    }
  }

  latest = try records.samples.last()
  batch = records.batches[latest.batch]
  goal = records.plant.goal(batch)
  product = known.products.get(batch.product.name) else panic("the batch has been learned from")
  statuses = List.filled_by(nozzle_count, at => {
    usual_deviation = known.nozzles[at].scatter.normal_variance(product.scatter).sqrt()
    status_of(at + 1, latest.batch, usual_deviation, known, goal, records)
  })

  Check { batch, goal, latest, statuses }
}

// Returns the setting that the sample's nozzle would start its batch at now, if it would get one.
// It goes by the sample's own temperature, so that a warm tank doesn't look like a wrong setting.
fn starting_setting_for(sample: Sample, records: Records, known: Knowledge) -> Steps? {
  batch = Batch { ..records.batches[sample.batch], temperature: sample.temperature }
  plan = start.plan(batch, records.plant, known) catch WildForecast(_) { return none }
  plan.settings[sample.nozzle - 1]?.setting
}

fn status_of(
  nozzle: NozzleNumber,
  batch_at: Size,
  usual_deviation: F64,
  known: Knowledge,
  goal: Goal,
  records: Records,
) -> Status {
  proved require is_in_order(records.samples)
  claim is_status_of(result, nozzle, batch_at, goal, records)

  sample = records.samples.last_where(each => each.batch == batch_at and each.nozzle == nozzle)
    else return :not_weighed
  if records.maintenance.any(note => note.outdates(sample)) { return :maintained_since }

  // The dials get reset between batches.
  if records.samples.last_where(each => each.batch != batch_at) is some(other)
      and other.time.moment > sample.time.moment {
    return :other_batch_since
  }

  :judged(judge(sample, usual_deviation, starting_setting_for(sample, records, known), goal))
}

// `usual_deviation` is one bottle's standard deviation, as a share of its weight.
fn judge(sample: Sample, usual_deviation: F64, starting_setting: Steps?, goal: Goal) -> Verdict {
  claim is_verdict_on(result, sample, goal)

  weights = sample.weights.grams
  fill = Fill { weight: weights.sum().div(weights.size, :down), setting: sample.setting }
  usual = usual_deviation * F64(goal.target())
  own = deviation_of(weights, fill.weight)

  // Counting the sample's own deviation means that one wild bottle can never cause a correction.
  // However many bottles there are, a difference within one bottle's deviation is left alone.
  deviations = max(1.0, control_limit / F64(weights.size).sqrt())
  scatter = Thousandths.from_float(max(usual, own) * deviations, :ceiling)
    else panic("scatter is of the order of a weight")
  correction = dial.correct(fill, scatter, goal)

  // A difference that only the sample's own deviation excuses may well be real.
  difference = F64((fill.weight - goal.target()).abs())
  is_excused = own > usual and correction is :within_scatter and difference > usual * deviations
  Verdict {
    fill,
    scatter,
    correction,
    bottles_disagree: is_excused or own > disagreement_limit * usual,
    is_setting_doubtful: starting_setting is some(setting) and is_far_from(sample, setting, goal),
  }
}

// Whether the setting that the sample calls for is far from this one, and over a step from it.
fn is_far_from(sample: Sample, setting: Steps, goal: Goal) -> Bool {
  // Both settings are multiplied by the bottles' total weight, so that nothing is rounded.
  weights = sample.weights.grams
  one_step = i128(weights.sum().units)
  called_for = i128(sample.setting) * goal.target().units * weights.size
  difference = (called_for - one_step * setting).abs()
  difference > one_step and difference * 100 > one_step * setting * setting_limit
}

fn deviation_of(weights: [Amount], mean: Grams) -> F64 {
  if weights.size < 2 { return 0.0 }
  (weights.sum(weight => square(F64(weight - mean))) / F64(weights.size - 1)).sqrt()
}
