// Shares out a batch's levels among the nozzles' biases and the product's flow.
part of knowledge

// One nozzle's part in a batch. If it was worked on meanwhile, it has a part for each stint. Only
// the first is a witness to the batch's level, so that what the work did is never put down to the
// product. `last_level` goes by its last sample alone.
data Evidence { reading: Reading, level: Estimate, last_level: Estimate, witness: Estimate? }

// Counts one more batch for each reading's nozzle, and returns its part in that batch.
fn Knowledge.enter_evidence(
  edit self,
  take readings: List<Reading>,
  scatter: ProductScatter,
  effect: Estimate,
  first_stints: [Size],
) -> List<Evidence> {
  effect_doubt = effect.variance.sqrt()
  var evidence = List<Evidence>()
  for own in take readings {
    edit nozzle = @source_of(own)
    nozzle.bias = nozzle.bias.widened(bias_drift)
    nozzle.batches += 1
    nozzle.is_serviced_since_weighed = false
    normal = nozzle.scatter.normal_variance(scatter)
    level = own.level(normal).widened(bias_wobble).widened(effect_doubt * own.mean_warmer())
    last_level = own.last_level(normal, effect_doubt).widened(line_wander)

    // With its bias taken out, a nozzle is a witness to the batch's own level.
    is_witness = own.stint == first_stints[own.nozzle - 1]
    witness = if is_witness { level.minus(nozzle.bias) } else { none }
    evidence.push(Evidence { reading: own, level, last_level, witness })
  }

  evidence
}

// Learns the biases and the flow, and returns the product.
fn Knowledge.learn_levels(
  edit self,
  edit effect: Effect,
  evidence: [Evidence],
  known: KnownProduct?,
  scatter: ProductScatter,
  temperature: F64,
) -> KnownProduct {
  claim every number in result.measured_by {
    known is some(before) and before.measured_by.has(number)
  }

  var level = consensus(evidence.filter_map(each => each.witness)) else panic("there's a sample")
  var expected = @comparable(known)?.expected(temperature, effect.estimate)
  var has_yardstick = @has_yardstick(evidence, expected)

  // A vague batch sets no standard, or the next would set another that didn't match it.
  as_standard = Estimate { ..level, variance: doubt_of_bottles(evidence) }
  if not has_yardstick
      and as_standard.widened(flow_wobble).is_sure()
      and @can_set_standard(evidence) {
    @standard_number += 1
    (level, expected, has_yardstick) = (as_standard, as_standard, true)
  }

  @learn_biases(evidence, expected, has_yardstick)
  var product = if @comparable(known) is some(before) {
    learn_flow(KnownProduct { ..before, scatter }, edit effect, level, temperature, has_yardstick)
  } else {
    batches = (known?.batches else 0) + 1
    KnownProduct {
      flow: level.widened(flow_wobble),
      temperature,
      standard_number: @standard_number,
      scatter,
      batches,
    }
  }

  if product.flow.is_sure() { product.is_learned = true }
  @dispute_late_changes(edit product, evidence, expected, temperature, effect.estimate)
  product
}

// Returns none for a product that was measured by an earlier standard, which has to start afresh.
fn Knowledge.comparable(self, product: KnownProduct?) -> KnownProduct? {
  if product?.standard_number == @standard_number { product } else { none }
}

// Whether the batch has anything sure to be measured against. If not, a nozzle's bias could pass
// for the product's flow, so it makes neither any surer, however often it's repeated.
fn Knowledge.has_yardstick(self, evidence: [Evidence], expected: Estimate?) -> Bool {
  var yardsticks = evidence.filter_map(each => {
    if @source_of(each.reading).is_yardstick() { each.witness } else { none }
  })

  if expected is some(level) { yardsticks.push(level) }
  consensus(yardsticks)?.is_sure() else false
}

// Whether this batch's nozzles are to average no bias by definition, and so become the yardsticks.
// The line's first batch does that. So does the whole line, if no yardstick is left on it.
fn Knowledge.can_set_standard(self, evidence: [Evidence]) -> Bool {
  newcomers =
    evidence.count(each => each.witness is not none and not @source_of(each.reading).is_yardstick())
  @standard_number == 0 or newcomers == nozzle_count
}

// Returns the variance that the batch's level would have if the witnesses' biases were known.
fn doubt_of_bottles(evidence: [Evidence]) -> F64 {
  1.0 / evidence.sum(each => if each.witness is none { 0.0 } else { 1.0 / each.level.variance })
}

// Returns all but one. The level that's expected of the product is one more witness, which matters
// when few nozzles were sampled, or when they're all new.
fn other_witnesses(witnesses: [Estimate?], at: Size, expected: Estimate?) -> List<Estimate> {
  var others = (witnesses[..at] + witnesses[at + 1..]).filter_map(witness => witness)
  if expected is some(level) { others.push(level) }
  others
}

// Compares each nozzle with the others.
fn Knowledge.learn_biases(
  edit self,
  evidence: [Evidence],
  expected: Estimate?,
  has_yardstick: Bool,
) {
  witnesses = evidence.map(each => each.witness)
  for at, own in evidence {
    others = other_witnesses(witnesses, at, expected)
    rest = consensus(others) else continue

    // Doubt about the rest's level makes a witness share the difference with the product's flow.
    // Any other stint has to account for all of it.
    unshared_doubt = if own.witness is none { rest.variance } else { 0.0 }
    measured = own.level.minus(Estimate { ..rest, variance: rest.variance - unshared_doubt })

    // A change is believed at once only if the nozzle's own samples agree on it, and two other
    // witnesses agree on the batch. With just one, either of them might be what changed.
    is_confirmed = own.reading.is_repeated()
      and measured.is_sure()
      and others.count(other => other.is_sure() and other.agrees_with(rest)) >= 2

    edit nozzle = @source_of(own.reading)
    least_doubt = if has_yardstick { 0.0 } else { nozzle.bias.variance }
    match nozzle.bias.disputed_by(measured, nozzle.dispute) {
      none => nozzle.bias = nozzle.bias.combined(measured)
      // The nozzle has really changed.
      some(_) if is_confirmed => nozzle.bias = measured
      some(dispute) => {
        (nozzle.bias, nozzle.dispute) = (dispute.estimate(), dispute)
        continue
      }
    }

    nozzle.bias.variance = max(nozzle.bias.variance + unshared_doubt, least_doubt)
    if nozzle.bias.is_sure() { (nozzle.is_learned, nozzle.dispute) = (true, none) }
  }
}

// A change during a batch only blurs its average, so this checks what was learned against how the
// batch ended. The next batch then settles whether the change has lasted.
fn Knowledge.dispute_late_changes(
  edit self,
  edit product: KnownProduct,
  evidence: [Evidence],
  expected: Estimate?,
  temperature: F64,
  effect: Estimate,
) {
  endings: List<Estimate?> = evidence.map(each => if each.witness is none {
    none
  } else {
    each.last_level.minus(@source_of(each.reading).bias)
  })

  for at, own in evidence {
    rest = consensus(other_witnesses(endings, at, expected)) else continue
    edit nozzle = @source_of(own.reading)
    if nozzle.is_unsettled() { continue }
    dispute = nozzle.bias.disputed_by(own.last_level.minus(rest), none) else continue
    (nozzle.bias, nozzle.dispute) = (dispute.estimate(), dispute)
  }

  if product.is_unsettled() { return }
  ending = consensus(endings.filter_map(each => each)) else panic("there's a sample")
  restated = ending.widened(flow_wobble).minus(effect.times(temperature - product.temperature))
  if product.flow.disputed_by(restated, none) is some(dispute) {
    (product.flow, product.dispute) = (dispute.estimate(), dispute)
  }
}

// Returns the product after a batch that had this level.
fn learn_flow(
  product: KnownProduct,
  edit effect: Effect,
  level: Estimate,
  temperature: F64,
  has_yardstick: Bool,
) -> KnownProduct {
  flow = product.flow.widened(flow_drift)
  var measured = level.widened(flow_wobble)
  warmer = temperature - product.temperature
  restated = measured.minus(effect.estimate.times(warmer))
  shows_effect = has_yardstick and warmer.abs() > 0.01
  batches = product.batches + 1
  if flow.disputed_by(restated, product.dispute) is some(dispute) {
    // It may be an odd batch, or a sign that the temperature effect is wrong.
    effect.doubt(
      if shows_effect { measured.minus(dispute.settled).times(1.0 / warmer) } else { none }
    )
    return KnownProduct { ..product, flow: dispute.estimate(), batches, dispute }
  }

  if shows_effect {
    // If the effect holds back, the batch is no surer than the effect that restates it. Otherwise
    // all that a mistyped temperature leaves unexplained would go into the flow.
    slope = measured.minus(flow).times(1.0 / warmer)
    if effect.holds_back_from(slope) {
      measured = measured.widened(effect.estimate.variance.sqrt() * warmer)
    }

    effect.learn(slope)
  }

  var learned = flow.combined(measured)
  if not has_yardstick {
    learned.variance = max(learned.variance, min(flow.variance, measured.variance))
  }

  KnownProduct {
    ..product,
    flow: learned,
    temperature: product.temperature + flow.gain(measured) * warmer,
    batches,
    dispute: if learned.is_sure() { none } else { product.dispute },
  }
}
