// What one nozzle's samples say about it during one batch.
//
// A level is the logarithm of the milliliters that one dial step delivers. So a product's flow, a
// nozzle's bias and the effect of temperature add up, and 0.01 is a difference of about 1%.
import ./records { Sample }
import ./running { Estimate, square }
import ./scatter { Spread }
import ./units { Amount, Density }

pub data Conditions {
  density: Density,
  scale_step: Amount,
  temperature: F64,         // Levels are restated as if they had been measured at this temperature,
  temperature_effect: F64,  // by this much for each degree.
}

// One sample's average level, and how many degrees warmer than the conditions it was.
data Point { level: F64, warmer: F64, bottles: F64 }

pub type Reading { points: List<Point>, pub readonly spreads: List<Spread> }

// The samples are in order of time.
pub fn Reading.new(samples: [Sample], conditions: Conditions) -> Reading {
  require not samples.is_empty()

  var points = List<Point>(), spreads = List<Spread>()
  for at, sample in samples {
    grams = sample.weights.grams.map(weight => F64(weight))
    bottles = F64(grams.size)
    mean = grams.sum() / bottles
    warmer = F64(sample.temperature) - conditions.temperature
    level = (mean / F64(conditions.density) / F64(sample.setting)).ln()
      - conditions.temperature_effect * warmer

    // Bottles that read the same may still differ by less than the scale can show.
    least = square(F64(conditions.scale_step) / 2.0 / mean)
    if grams.size > 1 {
      variance = grams.sum(weight => square(weight / mean - 1.0)) / (bottles - 1.0)
      spreads.push(Spread { variance: max(variance, least), freedom: bottles - 1.0 })
    } else if points.last() is some(previous) and samples[at - 1].setting == sample.setting {
      // A lone bottle can only be compared with the sample before it.
      variance = square(level - previous.level) / (1.0 + 1.0 / previous.bottles)
      spreads.push(Spread { variance: max(variance, least), freedom: 1.0 })
    }

    points.push(Point { level, warmer, bottles })
  }

  Reading { points, spreads }
}

// Whether it rests on more than one row of the sheet, so that a single typo can't explain it.
pub fn Reading.is_repeated(self) -> Bool { @points.size > 1 }

fn Reading.total(self, of: fn(Point) -> F64) -> F64 {
  @points.sum(point => point.bottles * of(point))
}

fn Reading.mean(self, of: fn(Point) -> F64) -> F64 { @total(of) / @total(_ => 1.0) }

// Returns the nozzle's level. It's less sure if the bottles or the samples disagree by more than
// `normal_variance`, which is what's expected of one bottle.
pub fn Reading.level(self, normal_variance: F64) -> Estimate {
  value = @mean(point => point.level)
  var variance = normal_variance
  if not @spreads.is_empty() {
    squares = @spreads.sum(spread => spread.variance * spread.freedom)
    variance = max(variance, squares / @spreads.sum(spread => spread.freedom))
  }

  if @is_repeated() {
    variance = max(variance, @total(point => square(point.level - value)) / F64(@points.size - 1))
  }

  Estimate { value, variance: variance / @total(_ => 1.0) }
}

pub fn Reading.temperature_range(self) -> F64 {
  var coldest = @points[0].warmer, warmest = coldest
  for point in @points {
    (coldest, warmest) = (min(coldest, point.warmer), max(warmest, point.warmer))
  }

  warmest - coldest
}

// Returns how much the level rose for each degree, beyond what the conditions allowed for. Returns
// none if the temperature didn't change.
pub fn Reading.slope(self, normal_variance: F64) -> Estimate? {
  if @temperature_range() == 0.0 { return none }

  warmer = @mean(point => point.warmer)
  squares = @total(point => square(point.warmer - warmer))
  Estimate {
    value: @total(point => (point.warmer - warmer) * point.level) / squares,
    variance: normal_variance / squares,
  }
}
