// Estimates that are brought up to date by one measurement at a time.
import sorted

// A measurement this many standard deviations from what was expected isn't put down to chance.
const surprise_limit = 4.0

// An estimate of a level is sure if its standard deviation is at most this, which is about 1%.
const sure_limit = 0.01

pub fn square(x: F64) -> F64 { x * x }

pub fn median(values: [F64]) -> F64? { (try sorted.quantiles(values, [0.5]))[0] }

// A number that's known only roughly. It's used for a measurement too.
pub data Estimate { value: F64, variance: F64 }

pub fn Estimate.plus(self, other: Estimate) -> Estimate {
  Estimate { value: @value + other.value, variance: @variance + other.variance }
}

pub fn Estimate.minus(self, other: Estimate) -> Estimate { @plus(other.times(-1.0)) }

pub fn Estimate.times(self, factor: F64) -> Estimate {
  Estimate { value: @value * factor, variance: @variance * square(factor) }
}

// Returns the same value, with this standard deviation of further doubt.
pub fn Estimate.widened(self, deviation: F64) -> Estimate {
  Estimate { value: @value, variance: @variance + square(deviation) }
}

pub fn Estimate.is_sure(self) -> Bool { @variance <= square(sure_limit) }

pub fn Estimate.agrees_with(self, other: Estimate) -> Bool {
  square(other.value - @value) <= square(surprise_limit) * (@variance + other.variance)
}

// Returns how much of the way to this measurement the estimate should move.
pub fn Estimate.gain(self, measured: Estimate) -> F64 {
  @variance / (@variance + measured.variance)
}

// Weighs the two by how sure each is, as a step of a Kalman filter does.
pub fn Estimate.combined(self, measured: Estimate) -> Estimate {
  gain = @gain(measured)
  Estimate { value: @value + gain * (measured.value - @value), variance: gain * measured.variance }
}

// Answers a measurement that doesn't agree, and may be a mistake. The value moves no further than
// chance could have moved it, but becomes so unsure that the next measurement settles the matter.
pub fn Estimate.unsettled_by(self, measured: Estimate) -> Estimate {
  gap = measured.value - @value
  reach = surprise_limit * (@variance + measured.variance).sqrt()
  move = @gain(measured) * gap.clamp(-reach, reach)

  // A vague estimate would otherwise go most of the way.
  furthest = surprise_limit * measured.variance.sqrt()
  Estimate { value: @value + move.clamp(-furthest, furthest), variance: square(gap) }
}

// A measurement that nothing has confirmed yet, and the estimate that it was far from.
pub data Dispute { settled: Estimate, odd: Estimate }

// Returns what to go by until it's over.
pub fn Dispute.estimate(self) -> Estimate { @settled.unsettled_by(@odd) }

// Returns none if the measurement can be believed. During a dispute it has to agree with one side,
// since the estimate is then too unsure to disagree with anything.
pub fn Estimate.disputed_by(self, measured: Estimate, open: Dispute?) -> Dispute? {
  if open is some(dispute) and dispute.odd.agrees_with(measured) { return none }
  settled = open?.settled else self
  if settled.agrees_with(measured) { none } else { Dispute { settled, odd: measured } }
}

// Combines several measurements of one number, leaving out those that are far from the rest.
pub fn consensus(measurements: [Estimate]) -> Estimate? {
  middle = try weighted_median(measurements)
  var total: Estimate? = none
  for measured in measurements {
    if middle.agrees_with(measured) { total = total?.combined(measured) else measured }
  }

  total
}

fn weighted_median(measurements: [Estimate]) -> Estimate? {
  var weight_left = measurements.sum(measured => 1.0 / measured.variance) / 2.0
  for measured in measurements.sorted_by(measured => measured.value) {
    weight_left -= 1.0 / measured.variance
    if weight_left <= 0.0 { return measured }
  }

  none
}

// A weighted average in which older values fade.
pub data Average { value: F64, weight: F64 }

// Adds a value. All that came before it counts for at most `memory`.
pub fn Average.add(edit self, value: F64, weight: F64, memory: F64) {
  @weight = min(@weight, memory) + weight
  @value += (value - @value) * weight / @weight
}
