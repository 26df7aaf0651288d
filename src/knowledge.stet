// What has been learned about the line, and how each batch adds to it. The model is
//
//     level = product's flow + nozzle's bias + product's temperature effect * degrees
//
// in the logarithmic levels of reading.stet. Each term has an estimate of its own. A bias is
// learned by comparing nozzles in the same batch, and the temperature effect by comparing a product
// with itself, so that none of them takes the blame for another.
import ./effect { Effect, borrowed_from }
import ./reading { Conditions, Reading }
import ./records { Batch, Maintenance, Sample }
import ./running { Dispute, Estimate, consensus, median, square }
import ./scatter { NozzleScatter, NozzleSpreads, ProductScatter }
import ./tried { Tried }
import ./units { Amount, Celsius, NozzleNumber, fewest_nozzles, nozzle_count }

// These are standard deviations. A drift is a lasting change from one batch to the next, and sets
// how soon old batches are forgotten. A wobble passes with its batch.
const new_bias_doubt = 0.05
const serviced_bias_doubt = 0.01
const bias_drift = 0.0004
const bias_wobble = 0.001
const flow_drift = 0.0015
const flow_wobble = 0.005

// This is the same, for each degree.
const effect_wobble = 0.001

// How far the whole line may wander during a batch, for reasons other than temperature.
const line_wander = 0.003

// `is_learned`, here and in a product, says that its estimate has been sure at some time.
pub data Nozzle {
  bias: Estimate,
  scatter: NozzleScatter,
  batches: Int,
  is_learned: Bool = false,
  dispute: Dispute? = none,
  is_serviced_since_weighed: Bool = false,
}

// Whether a batch disagreed with the estimate, and none has made it sure again since. It isn't
// enough that one has agreed, since a vague batch agrees with anything.
pub fn Nozzle.is_unsettled(self) -> Bool { @dispute is not none }

// Whether a product or another nozzle can be measured against it.
fn Nozzle.is_yardstick(self) -> Bool { @is_learned and not @is_unsettled() }

pub fn Nozzle.new() -> Nozzle {
  // The claims about a replacement compare with this, so it has to be unlearned itself.
  claim not result.is_learned and result.dispute is none and result.batches == 0
  claim result.bias.value == 0.0

  Nozzle {
    bias: Estimate { value: 0.0, variance: square(new_bias_doubt) },
    scatter: NozzleScatter(),
    batches: 0,
  }
}

// `flow` is the level at `temperature`, which follows the temperatures that the product was run at.
// So it stays true when more is learned about the temperature effect. `standard_number` says which
// of the line's standards it was measured by, and `measured_by` has the nozzles sampled on it since
// then. `tried` and `effect` go back to its first batch, whatever the standard.
pub data KnownProduct {
  flow: Estimate,
  temperature: F64,
  standard_number: Int,
  scatter: ProductScatter,
  batches: Int,
  measured_by: Set<NozzleNumber> = Set(),
  tried: Tried = Tried(),
  effect: Effect = Effect(),
  is_learned: Bool = false,
  dispute: Dispute? = none,
}

pub fn KnownProduct.is_unsettled(self) -> Bool { @dispute is not none }

// Returns the level to expect of a batch, through a nozzle with no bias.
pub fn KnownProduct.expected(self, temperature: F64, effect: Estimate) -> Estimate {
  @flow.plus(effect.times(temperature - @temperature)).widened(flow_wobble)
}

// A stint is a nozzle's time between two replacements or services. One that has ended is kept,
// since its samples still say something about the product, the temperature and the other nozzles.
data EndedStint { until: Moment, nozzle: Nozzle }

pub type Knowledge {
  pub readonly nozzles: [Nozzle; nozzle_count],
  ended_stints: [List<EndedStint>; nozzle_count],
  pub readonly products: Map<Text, KnownProduct>,
  pub readonly standard_number: Int = 0,  // How often a batch has set the standard for biases.
}

pub fn Knowledge.new() -> Knowledge {
  Knowledge {
    nozzles: [Nozzle(); nozzle_count],
    ended_stints: [List(); nozzle_count],
    products: Map(),
  }
}

pub fn Knowledge.nozzle(self, number: NozzleNumber) -> Nozzle { @nozzles[number - 1] }

pub fn Knowledge.own_effect(self, product_name: Text) -> Estimate? {
  (try @products.get(product_name)).effect.own()
}

// Returns the temperature effect to go by for a product, which needn't have been run.
pub fn Knowledge.effect_of(self, product_name: Text) -> Estimate {
  @own_effect(product_name)
    else borrowed_from(@products.filter_map((_, other) => other.effect.own()?.value))
}

pub spec fn Knowledge.has_measured(self, number: NozzleNumber, product_name: Text) -> Bool {
  @products.get(product_name) is some(product) and product.measured_by.has(number)
}

pub spec fn Knowledge.tried_on(self, product_name: Text) -> Tried {
  @products.get(product_name)?.tried else Tried()
}

// Takes account of work that was done on one nozzle. A nozzle's notes come in order of time.
pub fn Knowledge.maintain(edit self, note: Maintenance) {
  // **A replacement resets that nozzle** to just what it was before anything was learned.
  claim if note.action == :replaced {
    identical(@nozzle(note.nozzle), Knowledge().nozzle(note.nozzle))
  }

  // A service keeps the bias, and any warning about it.
  claim if note.action == :serviced {
    (before, after) = ((old @nozzles)[note.nozzle - 1], @nozzles[note.nozzle - 1])
    identical(after.bias.value, before.bias.value)
      and after.is_learned == before.is_learned
      and identical(after.dispute, before.dispute)
  }

  claim if note.action == :serviced { @nozzles[note.nozzle - 1].is_serviced_since_weighed }
  claim if note.action == :inspected { identical(@nozzles, old @nozzles) }

  // **And nothing else.**
  claim every other: NozzleNumber {
    other == note.nozzle
      or (identical(@nozzles[other - 1], (old @nozzles)[other - 1])
        and identical(@ended_stints[other - 1], (old @ended_stints)[other - 1]))
  }

  claim identical(self, Knowledge { ..old self, nozzles: @nozzles, ended_stints: @ended_stints })

  edit nozzle = @nozzles[note.nozzle - 1]
  if note.action.changes_nozzle {
    @ended_stints[note.nozzle - 1].push(EndedStint { until: note.time.moment, nozzle })
  }

  match note.action {
    :replaced => nozzle = Nozzle()
    :serviced => {
      nozzle.scatter = NozzleScatter()
      nozzle.bias = nozzle.bias.widened(serviced_bias_doubt)
      nozzle.is_serviced_since_weighed = true
    }
    :inspected => {}
  }
}

// Returns how many of its nozzle's stints had ended when the sample was taken.
fn Knowledge.stint_of(self, sample: Sample) -> Size {
  ended = @ended_stints[sample.nozzle - 1]
  1 + (ended.find_last_where(stint => stint.until < sample.time.moment) else -1)
}

// Returns the nozzle that a reading came from, which may not be the one that's there now.
fn Knowledge.source_of(self, own: Reading) -> edit Nozzle {
  if own.stint < @ended_stints[own.nozzle - 1].size {
    @ended_stints[own.nozzle - 1][own.stint].nozzle
  } else {
    @nozzles[own.nozzle - 1]
  }
}

// One nozzle's part in a batch. If it was worked on meanwhile, it has a part for each stint. Only
// the first is a witness to the batch's level, so that what the work did is never put down to the
// product. `last_level` goes by its last sample alone.
data Evidence { reading: Reading, level: Estimate, last_level: Estimate, witness: Estimate? }

// Learns from a batch's samples, which are in order of time. Any work that was done on a nozzle
// before one of its samples has to have been taken account of.
pub fn Knowledge.learn(edit self, batch: Batch, samples: [Sample], scale_step: Amount) {
  // One product's batch never changes what's known of another's flow, scatter or own effect.
  claim every other: Text {
    other == batch.product.name or identical(@products.get(other), (old @products).get(other))
  }

  // Its tried temperatures come from its own samples, and outlast being measured afresh.
  claim every number: NozzleNumber, degrees: Celsius {
    if @tried_on(batch.product.name).ends_at(number, degrees) {
      (old self).tried_on(batch.product.name).ends_at(number, degrees)
        or any sample in samples { sample.nozzle == number and sample.temperature == degrees }
    }
  }

  claim every number: NozzleNumber, degrees: Celsius {
    if (old self).tried_on(batch.product.name).covers(number, degrees) {
      @tried_on(batch.product.name).covers(number, degrees)
    }
  }

  // A nozzle only comes to count as having measured the product by being sampled on it.
  claim every number: NozzleNumber {
    if @has_measured(number, batch.product.name) {
      (old self).has_measured(number, batch.product.name)
        or any sample in samples { sample.nozzle == number }
    }
  }

  first_stints = @first_stints(samples)
  temperature = @witnessed_temperature(samples, first_stints) else return
  known = copy @products.get(batch.product.name)
  var tried = copy known?.tried else Tried(), effect = copy known?.effect else Effect()
  tried.add(samples)
  if not effect.is_own {
    effect.borrow(@effect_of(batch.product.name).value, becomes_own: tried.shows_effect())
  }

  conditions = Conditions {
    density: batch.density,
    scale_step,
    temperature,
    temperature_effect: effect.estimate.value,
  }

  var readings = reading.of_batch(samples, conditions, sample => @stint_of(sample))
  var scatter = copy known?.scatter else ProductScatter()
  scatter.learn(readings.map(own => NozzleSpreads {
    nozzle: own.nozzle,
    is_listed: @source_of(own).scatter.needs_service(),
    spreads: own.spreads,
  }))

  for own in readings { @source_of(own).scatter.learn(own.spreads, scatter) }

  // Temperature comes first, or a nozzle that was sampled late in a warming batch would look
  // generous.
  effect.begin_batch()
  @learn_from_warming(edit effect, readings, scatter)
  further_effect = effect.estimate.value - conditions.temperature_effect
  for edit own in readings { own.allow_for(further_effect) }

  evidence = @enter_evidence(readings, scatter, effect.estimate, first_stints)
  var product = @learn_levels(edit effect, evidence, known, scatter, temperature)
  effect.end_batch()
  product.measured_by.extend(samples.map(sample => sample.nozzle))
  @products[batch.product.name] = KnownProduct { ..product, tried, effect }
}

fn after_learning(known: Knowledge, batch: Batch, samples: [Sample], step: Amount) -> Knowledge {
  var after = copy known
  after.learn(batch, samples, step)
  after
}

// **A product's margin changes nothing that's learned from its batch.**
pub proof fn margin_is_not_learned(
  known: Knowledge,
  batch: Batch,
  other: Batch,
  samples: [Sample],
  scale_step: Amount,
) {
  require other.product.name == batch.product.name, other.density == batch.density

  claim identical(
    after_learning(known, batch, samples, scale_step),
    after_learning(known, other, samples, scale_step),
  )
}

// Shares out the batch's levels among the nozzles and the product, and returns the product.
fn Knowledge.learn_levels(
  edit self,
  edit effect: Effect,
  evidence: [Evidence],
  known: KnownProduct?,
  scatter: ProductScatter,
  temperature: F64,
) -> KnownProduct {
  claim every number in result.measured_by {
    known is some(before) and before.measured_by.has(number)
  }

  var level = consensus(evidence.filter_map(each => each.witness)) else panic("there's a sample")
  var expected = @comparable(known)?.expected(temperature, effect.estimate)
  var has_yardstick = @has_yardstick(evidence, expected)

  // A vague batch sets no standard, or the next would set another that didn't match it.
  as_standard = Estimate { ..level, variance: doubt_of_bottles(evidence) }
  if not has_yardstick
      and as_standard.widened(flow_wobble).is_sure()
      and @can_set_standard(evidence) {
    @standard_number += 1
    (level, expected, has_yardstick) = (as_standard, as_standard, true)
  }

  @learn_biases(evidence, expected, has_yardstick)
  var product = if @comparable(known) is some(before) {
    learn_flow(KnownProduct { ..before, scatter }, edit effect, level, temperature, has_yardstick)
  } else {
    batches = (known?.batches else 0) + 1
    KnownProduct {
      flow: level.widened(flow_wobble),
      temperature,
      standard_number: @standard_number,
      scatter,
      batches,
    }
  }

  if product.flow.is_sure() { product.is_learned = true }
  @dispute_late_changes(edit product, evidence, expected, temperature, effect.estimate)
  product
}

// Returns none for a product that was measured by an earlier standard, which has to start afresh.
fn Knowledge.comparable(self, product: KnownProduct?) -> KnownProduct? {
  if product?.standard_number == @standard_number { product } else { none }
}

// Returns the stint that each nozzle was in when it was first sampled.
fn Knowledge.first_stints(self, samples: [Sample]) -> [Size; nozzle_count] {
  var stints: [Size; nozzle_count] = [0; nozzle_count]
  for sample in reverse samples { stints[sample.nozzle - 1] = @stint_of(sample) }
  stints
}

// Returns the temperature at which the witnesses saw the batch.
fn Knowledge.witnessed_temperature(self, samples: [Sample], first_stints: [Size]) -> F64? {
  median(samples.filter_map(sample => {
    is_witness = @stint_of(sample) == first_stints[sample.nozzle - 1]
    if is_witness { F64(sample.temperature) } else { none }
  }))
}

// Counts one more batch for each reading's nozzle, and returns its part in that batch.
fn Knowledge.enter_evidence(
  edit self,
  take readings: List<Reading>,
  scatter: ProductScatter,
  effect: Estimate,
  first_stints: [Size],
) -> List<Evidence> {
  effect_doubt = effect.variance.sqrt()
  var evidence = List<Evidence>()
  for own in take readings {
    edit nozzle = @source_of(own)
    nozzle.bias = nozzle.bias.widened(bias_drift)
    nozzle.batches += 1
    nozzle.is_serviced_since_weighed = false
    normal = nozzle.scatter.normal_variance(scatter)
    level = own.level(normal).widened(bias_wobble).widened(effect_doubt * own.mean_warmer())
    last_level = own.last_level(normal, effect_doubt).widened(line_wander)

    // With its bias taken out, a nozzle is a witness to the batch's own level.
    is_witness = own.stint == first_stints[own.nozzle - 1]
    witness = if is_witness { level.minus(nozzle.bias) } else { none }
    evidence.push(Evidence { reading: own, level, last_level, witness })
  }

  evidence
}

// Whether the batch has anything sure to be measured against. If not, a nozzle's bias could pass
// for the product's flow, so it makes neither any surer, however often it's repeated.
fn Knowledge.has_yardstick(self, evidence: [Evidence], expected: Estimate?) -> Bool {
  var yardsticks = evidence.filter_map(each => {
    if @source_of(each.reading).is_yardstick() { each.witness } else { none }
  })

  if expected is some(level) { yardsticks.push(level) }
  consensus(yardsticks)?.is_sure() else false
}

// Whether this batch's nozzles are to average no bias by definition, and so become the yardsticks.
// The line's first batch does that. So does the whole line, if no yardstick is left on it.
fn Knowledge.can_set_standard(self, evidence: [Evidence]) -> Bool {
  newcomers =
    evidence.count(each => each.witness is not none and not @source_of(each.reading).is_yardstick())
  @standard_number == 0 or newcomers == nozzle_count
}

// Returns the variance that the batch's level would have if the witnesses' biases were known.
fn doubt_of_bottles(evidence: [Evidence]) -> F64 {
  1.0 / evidence.sum(each => if each.witness is none { 0.0 } else { 1.0 / each.level.variance })
}

// Returns all but one. The level that's expected of the product is one more witness, which matters
// when few nozzles were sampled, or when they're all new.
fn other_witnesses(witnesses: [Estimate?], at: Size, expected: Estimate?) -> List<Estimate> {
  var others = (witnesses[..at] + witnesses[at + 1..]).filter_map(witness => witness)
  if expected is some(level) { others.push(level) }
  others
}

// Compares each nozzle with the others.
fn Knowledge.learn_biases(
  edit self,
  evidence: [Evidence],
  expected: Estimate?,
  has_yardstick: Bool,
) {
  witnesses = evidence.map(each => each.witness)
  for at, own in evidence {
    others = other_witnesses(witnesses, at, expected)
    rest = consensus(others) else continue

    // Doubt about the rest's level makes a witness share the difference with the product's flow.
    // Any other stint has to account for all of it.
    unshared_doubt = if own.witness is none { rest.variance } else { 0.0 }
    measured = own.level.minus(Estimate { ..rest, variance: rest.variance - unshared_doubt })

    // A change is believed at once only if the nozzle's own samples agree on it, and two other
    // witnesses agree on the batch. With just one, either of them might be what changed.
    is_confirmed = own.reading.is_repeated()
      and measured.is_sure()
      and others.count(other => other.is_sure() and other.agrees_with(rest)) >= 2

    edit nozzle = @source_of(own.reading)
    least_doubt = if has_yardstick { 0.0 } else { nozzle.bias.variance }
    match nozzle.bias.disputed_by(measured, nozzle.dispute) {
      none => nozzle.bias = nozzle.bias.combined(measured)
      // The nozzle has really changed.
      some(_) if is_confirmed => nozzle.bias = measured
      some(dispute) => {
        (nozzle.bias, nozzle.dispute) = (dispute.estimate(), dispute)
        continue
      }
    }

    nozzle.bias.variance = max(nozzle.bias.variance + unshared_doubt, least_doubt)
    if nozzle.bias.is_sure() { (nozzle.is_learned, nozzle.dispute) = (true, none) }
  }
}

// A change during a batch only blurs its average, so this checks what was learned against how the
// batch ended. The next batch then settles whether the change has lasted.
fn Knowledge.dispute_late_changes(
  edit self,
  edit product: KnownProduct,
  evidence: [Evidence],
  expected: Estimate?,
  temperature: F64,
  effect: Estimate,
) {
  endings: List<Estimate?> = evidence.map(each => if each.witness is none {
    none
  } else {
    each.last_level.minus(@source_of(each.reading).bias)
  })

  for at, own in evidence {
    rest = consensus(other_witnesses(endings, at, expected)) else continue
    edit nozzle = @source_of(own.reading)
    if nozzle.is_unsettled() { continue }
    dispute = nozzle.bias.disputed_by(own.last_level.minus(rest), none) else continue
    (nozzle.bias, nozzle.dispute) = (dispute.estimate(), dispute)
  }

  if product.is_unsettled() { return }
  ending = consensus(endings.filter_map(each => each)) else panic("there's a sample")
  restated = ending.widened(flow_wobble).minus(effect.times(temperature - product.temperature))
  if product.flow.disputed_by(restated, none) is some(dispute) {
    (product.flow, product.dispute) = (dispute.estimate(), dispute)
  }
}

// Learns from how the fills followed the temperature during one batch.
fn Knowledge.learn_from_warming(
  self,
  edit effect: Effect,
  readings: [Reading],
  scatter: ProductScatter,
) {
  // Three nozzles, or most of them, have to have seen the change, or one mistyped temperature would
  // pass for it. A nozzle counts once, however many stints it had.
  ranges = readings
    .chunks_by(each => each.nozzle)
    .filter_map(stints => stints.map(each => each.temperature_range()).max())
    .sorted_by(range => range)
  typical_range = ranges[max(ranges.size - fewest_nozzles, (ranges.size - 1) / 2)]
  if typical_range == 0.0 { return }

  slopes = readings.filter_map(each => {
    variance = @source_of(each).scatter.normal_variance(scatter)
    each.slope(variance)?.widened(effect_wobble)
  })

  unexplained = consensus(slopes) else panic("a nozzle saw a change")
  measured = Estimate {
    value: effect.estimate.value + unexplained.value,
    variance: unexplained.variance + square(effect_wobble) + square(line_wander / typical_range),
  }

  if effect.estimate.agrees_with(measured) {
    effect.learn(measured)
  } else {
    effect.doubt(measured)
  }
}

// Returns the product after a batch that had this level.
fn learn_flow(
  product: KnownProduct,
  edit effect: Effect,
  level: Estimate,
  temperature: F64,
  has_yardstick: Bool,
) -> KnownProduct {
  flow = product.flow.widened(flow_drift)
  var measured = level.widened(flow_wobble)
  warmer = temperature - product.temperature
  restated = measured.minus(effect.estimate.times(warmer))
  shows_effect = has_yardstick and warmer.abs() > 0.01
  batches = product.batches + 1
  if flow.disputed_by(restated, product.dispute) is some(dispute) {
    // It may be an odd batch, or a sign that the temperature effect is wrong.
    effect.doubt(
      if shows_effect { measured.minus(dispute.settled).times(1.0 / warmer) } else { none }
    )
    return KnownProduct { ..product, flow: dispute.estimate(), batches, dispute }
  }

  if shows_effect {
    // If the effect holds back, the batch is no surer than the effect that restates it. Otherwise
    // all that a mistyped temperature leaves unexplained would go into the flow.
    slope = measured.minus(flow).times(1.0 / warmer)
    if effect.holds_back_from(slope) {
      measured = measured.widened(effect.estimate.variance.sqrt() * warmer)
    }

    effect.learn(slope)
  }

  var learned = flow.combined(measured)
  if not has_yardstick {
    learned.variance = max(learned.variance, min(flow.variance, measured.variance))
  }

  KnownProduct {
    ..product,
    flow: learned,
    temperature: product.temperature + flow.gain(measured) * warmer,
    batches,
    dispute: if learned.is_sure() { none } else { product.dispute },
  }
}
