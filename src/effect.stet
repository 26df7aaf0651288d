// How much each degree adds to one product's level. Levels are logarithms, so it compounds.
import ./running { Estimate, median, square }

// These are standard deviations, for each degree. The drift is from one batch to the next.
const borrowed_doubt = 0.01
const drift = 0.00003
const sharp_limit = 0.002

// A measurement moves a well-known effect by at most this many of its standard deviations. A batch
// makes two: one from its warming, and one from its level.
const furthest_move = 0.5

// A measurement misses if it's this many standard deviations from the effect.
const miss_limit = 3.0

// Any effect from -1% to +3% a degree has to be learned.
const least_expected = F64(0.99).ln()
const most_expected = F64(1.03).ln()

// Returns the median of other products' own effects. It's taken of the factors, so that halfway
// between two is halfway between their percentages.
pub fn borrowed_from(effects: [F64]) -> Estimate {
  factor = median(effects.map(effect => effect.exp())) else 1.0
  Estimate { value: factor.ln(), variance: square(borrowed_doubt) }
}

// Until `is_own`, `estimate` only serves the batch that's being learned from, and what the batches
// measure is saved up in `early`. `miss` is how far off this batch's last sharp measurement was, or
// 0 if it was near, and `earlier_miss` is the same for the latest batch before it that had one.
pub type Effect {
  pub readonly estimate: Estimate,
  pub readonly is_own: Bool = false,
  began_sharp: Bool = false,  // So one measurement can't open the way for the batch's other.
  early: Estimate? = none,
  miss: F64? = none,
  earlier_miss: F64 = 0.0,
}

pub fn Effect.new() -> Effect { Effect { estimate: guess(0.0) } }

pub fn Effect.own(self) -> Estimate? {
  if @is_own { @estimate } else { none }
}

// Has enough doubt that no effect in the expected range would be taken for an odd batch.
fn guess(value: F64) -> Estimate {
  furthest = max(value - least_expected, most_expected - value)
  Estimate { value, variance: square(max(borrowed_doubt, furthest / 3.0)) }
}

// Begins from what's borrowed now. If it's to be the product's own, it never looks at others again.
pub fn Effect.borrow(edit self, borrowed: F64, becomes_own: Bool) {
  (@estimate, @is_own) = (guess(borrowed), becomes_own)
}

pub fn Effect.begin_batch(edit self) {
  @began_sharp = is_sharp(@estimate)
  @estimate = @estimate.widened(drift)
}

// An effect that's sharp counts as well known, and only a sharp measurement can show it to be
// wrong.
fn is_sharp(effect: Estimate) -> Bool { effect.variance <= square(sharp_limit) }

// Whether the effect would move less than this measurement calls for.
pub fn Effect.holds_back_from(self, measured: Estimate) -> Bool { @distrust_of(measured) > 0.0 }

// Returns how much to widen a measurement, to keep it within `furthest_move`. A mistyped
// temperature is far from the others, and would outweigh them all.
fn Effect.distrust_of(self, measured: Estimate) -> F64 {
  if not @began_sharp and not is_sharp(@estimate) { return 0.0 }
  least_total = (measured.value - @estimate.value).abs() * @estimate.variance.sqrt() / furthest_move
  max(least_total - @estimate.variance - measured.variance, 0.0).sqrt()
}

pub fn Effect.learn(edit self, measured: Estimate) {
  @note_miss(measured)
  if not @is_own { @early = @early?.combined(measured) else measured }
  @combine(measured)
}

fn Effect.combine(edit self, measured: Estimate) {
  @estimate = @estimate.combined(measured.widened(@distrust_of(measured)))
}

// Answers a measurement that's far from what was expected. It may be odd, or the effect may be
// wrong.
pub fn Effect.doubt(edit self, measured: Estimate?) {
  if measured is some(odd) { @note_miss(odd) }
  @raise_variance(@estimate.variance * 2.0)
}

fn Effect.raise_variance(edit self, variance: F64) {
  @estimate.variance = min(max(@estimate.variance, variance), guess(@estimate.value).variance)
}

fn Effect.note_miss(edit self, measured: Estimate) {
  if not is_sharp(measured) { return }
  gap = measured.minus(@estimate)
  @miss = if square(gap.value) > square(miss_limit) * gap.variance { gap.value } else { 0.0 }
}

pub fn Effect.end_batch(edit self) {
  // Two batches that miss the same way suggest that the effect came from an odd one. It keeps its
  // value, but becomes so unsure that the next batches settle the matter.
  if @miss.take() is some(miss) {
    if miss * @earlier_miss > 0.0 { @raise_variance(square(miss)) }
    @earlier_miss = miss
  }

  // The early measurements rest on few nozzles, so the batch that made it its own can overrule
  // them.
  if @is_own and @early.take() is some(early) and @estimate.agrees_with(early) { @combine(early) }
}
