// What one nozzle's samples say about it during one batch, and one stint.
//
// A level is the logarithm of the milliliters that one dial step delivers. So a product's flow, a
// nozzle's bias and the effect of temperature add up, and 0.01 is a difference of about 1%.
import ./records { Sample }
import ./running { Estimate, median, square }
import ./scatter { Spread }
import ./units { Amount, Density, NozzleNumber, nozzle_count }

pub data Conditions {
  density: Density,
  scale_step: Amount,
  temperature: F64,         // Levels are restated as if they had been measured at this temperature,
  temperature_effect: F64,  // by this much for each degree.
}

// It takes this many other nozzles to tell how the whole line moved between two samples.
const fewest_peers = 3

// One sample.
data Point {
  time: Moment,
  level: F64,
  warmer: F64,  // Degrees above the conditions' temperature.
  bottles: F64,
  variance: F64,        // Between its bottles, or 0 for a lone one.
  least_variance: F64,  // Bottles that read the same may still differ by less than the scale shows.
}

pub type Reading {
  pub readonly nozzle: NozzleNumber,
  pub readonly stint: Size,
  points: List<Point>,
  pub readonly spreads: List<Spread>,
}

// Returns a reading for each stint of each nozzle that was sampled, in order of nozzle. The samples
// are in order of time.
pub fn of_batch(
  samples: [Sample],
  conditions: Conditions,
  stint_of: fn(Sample) -> Size,
) -> List<Reading> {
  var readings = List<Reading>()
  for nozzle in 1..=nozzle_count {
    for sample in samples {
      if sample.nozzle != nozzle { continue }
      stint = stint_of(sample)
      is_first = readings.last()?.nozzle != nozzle
      if is_first or readings.last()?.stint != stint {
        readings.push(Reading { nozzle, stint, points: [], spreads: [] })
      }

      readings[readings.size - 1].add(sample, conditions, is_first)
    }
  }

  for at in 0..readings.size { readings[at].spreads += lone_spreads(readings[at], readings) }
  readings
}

// `is_first` says whether it's its nozzle's first sample in the batch, in any stint.
fn Reading.add(edit self, sample: Sample, conditions: Conditions, is_first: Bool) {
  grams = sample.weights.grams.map(weight => F64(weight))
  bottles = F64(grams.size)
  mean = grams.sum() / bottles
  warmer = F64(sample.temperature) - conditions.temperature
  level = (mean / F64(conditions.density) / F64(sample.setting)).ln()
    - conditions.temperature_effect * warmer
  least_variance = square(F64(conditions.scale_step) / 2.0 / mean)
  var variance = 0.0
  if grams.size > 1 {
    variance = grams.sum(weight => square(weight / mean - 1.0)) / (bottles - 1.0)
    @spreads.push(Spread {
      variance: max(variance, least_variance),
      freedom: bottles - 1.0,
      origin: if is_first { :first_sample } else { :reweigh },
    })
  }

  @points.push(Point { time: sample.time.moment, level, warmer, bottles, variance, least_variance })
}

// A lone bottle can only be compared with the sample before it. What the other nozzles did
// meanwhile is taken out, or a drop in the whole line would count as scatter, and so excuse itself.
fn lone_spreads(own: Reading, readings: [Reading]) -> List<Spread> {
  var spreads = List<Spread>()
  for round, point in own.points {
    if round == 0 or point.bottles > 1.0 { continue }
    before = own.points[round - 1]
    peers = readings.filter_map(other => if other.nozzle == own.nozzle {
      none
    } else {
      other.change_between(before.time, point.time)
    })

    if peers.size < fewest_peers { continue }

    line_change = median(peers) else panic("there are peers")
    variance = square(point.level - before.level - line_change) / (1.0 + 1.0 / before.bottles)
    spreads.push(Spread {
      variance: max(variance, point.least_variance),
      freedom: 1.0,
      origin: :lone_bottle,
    })
  }

  spreads
}

// Returns how its level changed, if it was sampled near both times. This goes by the clock, since a
// nozzle that was reweighed, skipped or replaced is out of step with the others' rounds.
fn Reading.change_between(self, from: Moment, to: Moment) -> F64? {
  reach = (to - from) / 2
  (try @level_near(to, reach)) - (try @level_near(from, reach))
}

fn Reading.level_near(self, time: Moment, reach: Duration) -> F64? {
  later = @points.partition_point(point => point.time < time)
  neighbors = @points[max(later - 1, 0)..].first_items(2)
  nearest = try neighbors.min_by(point => (point.time - time).abs())
  if (nearest.time - time).abs() < reach { nearest.level } else { none }
}

// Whether it rests on more than one row of the sheet. They needn't agree.
pub fn Reading.is_repeated(self) -> Bool { @points.size > 1 }

fn Reading.total(self, of: fn(Point) -> F64) -> F64 {
  @points.sum(point => point.bottles * of(point))
}

fn Reading.mean(self, of: fn(Point) -> F64) -> F64 { @total(of) / @total(_ => 1.0) }

// Returns the nozzle's level. It's less sure if the bottles or the samples disagree by more than
// `normal_variance`, which is what's expected of one bottle.
pub fn Reading.level(self, normal_variance: F64) -> Estimate {
  value = @mean(point => point.level)
  var variance = normal_variance
  if not @spreads.is_empty() {
    squares = @spreads.sum(spread => spread.variance * spread.freedom)
    variance = max(variance, squares / @spreads.sum(spread => spread.freedom))
  }

  if @is_repeated() {
    variance = max(variance, @total(point => square(point.level - value)) / F64(@points.size - 1))
  }

  Estimate { value, variance: variance / @total(_ => 1.0) }
}

// Returns the level by its last sample alone. `effect_doubt` is the standard deviation of the
// temperature effect.
pub fn Reading.last_level(self, normal_variance: F64, effect_doubt: F64) -> Estimate {
  last = @points[@points.size - 1]
  Estimate {
    value: last.level,
    variance: max(normal_variance, last.variance) / last.bottles,
  }.widened(effect_doubt * last.warmer)
}

// Restates the levels, for a temperature effect that's this much larger than the conditions had.
pub fn Reading.allow_for(edit self, further_effect: F64) {
  for edit point in @points { point.level -= further_effect * point.warmer }
}

// Returns how many degrees above the conditions' temperature its bottles were filled, on average.
pub fn Reading.mean_warmer(self) -> F64 { @mean(point => point.warmer) }

pub fn Reading.temperature_range(self) -> F64 {
  var coldest = @points[0].warmer, warmest = coldest
  for point in @points {
    (coldest, warmest) = (min(coldest, point.warmer), max(warmest, point.warmer))
  }

  warmest - coldest
}

// Returns how much the level rose for each degree, beyond what the conditions allowed for. Returns
// none if the temperature didn't change.
pub fn Reading.slope(self, normal_variance: F64) -> Estimate? {
  if @temperature_range() == 0.0 { return none }

  warmer = @mean_warmer()
  squares = @total(point => square(point.warmer - warmer))
  Estimate {
    value: @total(point => (point.warmer - warmer) * point.level) / squares,
    variance: normal_variance / squares,
  }
}
