// Judges the latest sample from each nozzle in the batch that's running.
import ./dial { Correction, Fill }
import ./knowledge { Knowledge }
import ./records { Batch, Records, Sample }
import ./running { square }
import ./units { Amount, Grams, NozzleNumber, Thousandths, nozzle_count }

// As on a control chart, an average may stray by this many of its standard errors.
const control_limit = 3.0

// Bottles that differ by this many times the usual scatter suggest a typo or a misfire.
const disagreement_limit = 3.0

// `scatter` is how far the average in `fill` could be from the target by chance.
pub data Verdict { fill: Fill, scatter: Grams, correction: Correction, bottles_disagree: Bool }

pub type Status = not_weighed | maintained_since | judged(Verdict)

// `statuses` has an entry for each nozzle.
pub data Check { batch: Batch, latest: Sample, statuses: List<Status> }

// The batch that's running is the one with the latest sample.
pub fn current_batch(records: Records, known: Knowledge) -> Check? {
  latest = try records.samples.last()
  statuses = List.filled_by(nozzle_count, at => status_of(at + 1, latest.batch, records, known))
  Check { batch: records.batches[latest.batch], latest, statuses }
}

fn status_of(nozzle: NozzleNumber, batch_at: Size, records: Records, known: Knowledge) -> Status {
  sample = records.samples.last_where(each => each.batch == batch_at and each.nozzle == nozzle)
    else return :not_weighed
  if records.maintenance.any(note => note.outdates(sample)) { return :maintained_since }

  batch = records.batches[batch_at]
  product = known.products.get(batch.product.name) else panic("the batch has been learned from")
  usual_deviation = known.nozzle(nozzle).scatter.normal_variance(product.scatter).sqrt()
  :judged(judge(sample, usual_deviation, records.plant.goal(batch)))
}

// `usual_deviation` is one bottle's standard deviation, as a share of its weight.
fn judge(sample: Sample, usual_deviation: F64, goal: dial.Goal) -> Verdict {
  weights = sample.weights.grams
  fill = Fill { weight: weights.sum().div(weights.size, :down), setting: sample.setting }
  usual = usual_deviation * F64(goal.target())
  own = deviation_of(weights, fill.weight)

  // Counting the sample's own deviation means that one wild bottle can never cause a correction.
  // However many bottles there are, a difference within one bottle's deviation is left alone.
  limit = max(usual, own) * max(1.0, control_limit / F64(weights.size).sqrt())
  scatter =
    Thousandths.from_float(limit, :ceiling) else panic("scatter is of the order of a weight")
  Verdict {
    fill,
    scatter,
    correction: dial.correct(fill, scatter, goal),
    bottles_disagree: own > disagreement_limit * usual,
  }
}

fn deviation_of(weights: [Amount], mean: Grams) -> F64 {
  if weights.size < 2 { return 0.0 }
  (weights.sum(weight => square(F64(weight - mean))) / F64(weights.size - 1)).sqrt()
}
