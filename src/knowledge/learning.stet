// Learns from one batch: first its scatter, then its warming, and then its levels, in levels.stet.
part of knowledge

// Learns from a batch's samples, which are in order of time. Any work that was done on a nozzle
// before one of its samples has to have been taken account of.
pub fn Knowledge.learn(edit self, batch: Batch, samples: [Sample], scale_step: Amount) {
  // One product's batch never changes what's known of another's flow, scatter or own effect.
  claim every other: Text {
    other == batch.product.name or identical(@products.get(other), (old @products).get(other))
  }

  // Its tried temperatures come from its own samples, and outlast being measured afresh.
  claim every number: NozzleNumber, degrees: Celsius {
    if @tried_on(batch.product.name).ends_at(number, degrees) {
      (old self).tried_on(batch.product.name).ends_at(number, degrees)
        or any sample in samples { sample.nozzle == number and sample.temperature == degrees }
    }
  }

  claim every number: NozzleNumber, degrees: Celsius {
    if (old self).tried_on(batch.product.name).covers(number, degrees) {
      @tried_on(batch.product.name).covers(number, degrees)
    }
  }

  // A nozzle only comes to count as having measured the product by being sampled on it.
  claim every number: NozzleNumber {
    if @has_measured(number, batch.product.name) {
      (old self).has_measured(number, batch.product.name)
        or any sample in samples { sample.nozzle == number }
    }
  }

  first_stints = @first_stints(samples)
  temperature = @witnessed_temperature(samples, first_stints) else return
  known = copy @products.get(batch.product.name)
  var tried = copy known?.tried else Tried(), effect = copy known?.effect else Effect()
  tried.add(samples)
  if not effect.is_own {
    effect.borrow(@effect_of(batch.product.name).value, becomes_own: tried.shows_effect())
  }

  conditions = Conditions {
    density: batch.density,
    scale_step,
    temperature,
    temperature_effect: effect.estimate.value,
  }

  var readings = reading.of_batch(samples, conditions, sample => @stint_of(sample))
  var scatter = copy known?.scatter else ProductScatter()
  scatter.learn(readings.map(own => NozzleSpreads {
    nozzle: own.nozzle,
    is_listed: @source_of(own).scatter.needs_service(),
    spreads: own.spreads,
  }))

  for own in readings { @source_of(own).scatter.learn(own.spreads, scatter) }

  // Temperature comes first, or a nozzle that was sampled late in a warming batch would look
  // generous.
  effect.begin_batch()
  @learn_from_warming(edit effect, readings, scatter)
  further_effect = effect.estimate.value - conditions.temperature_effect
  for edit own in readings { own.allow_for(further_effect) }

  evidence = @enter_evidence(readings, scatter, effect.estimate, first_stints)
  var product = @learn_levels(edit effect, evidence, known, scatter, temperature)
  effect.end_batch()
  product.measured_by.extend(samples.map(sample => sample.nozzle))
  @products[batch.product.name] = KnownProduct { ..product, tried, effect }
}

// Returns the temperature at which the witnesses saw the batch.
fn Knowledge.witnessed_temperature(self, samples: [Sample], first_stints: [Size]) -> F64? {
  median(samples.filter_map(sample => {
    is_witness = @stint_of(sample) == first_stints[sample.nozzle - 1]
    if is_witness { F64(sample.temperature) } else { none }
  }))
}

// Learns from how the fills followed the temperature during one batch.
fn Knowledge.learn_from_warming(
  self,
  edit effect: Effect,
  readings: [Reading],
  scatter: ProductScatter,
) {
  // Three nozzles, or most of them, have to have seen the change, or one mistyped temperature would
  // pass for it. A nozzle counts once, however many stints it had.
  ranges = readings
    .chunks_by(each => each.nozzle)
    .filter_map(stints => stints.map(each => each.temperature_range()).max())
    .sorted_by(range => range)
  typical_range = ranges[max(ranges.size - fewest_nozzles, (ranges.size - 1) / 2)]
  if typical_range == 0.0 { return }

  slopes = readings.filter_map(each => {
    variance = @source_of(each).scatter.normal_variance(scatter)
    each.slope(variance)?.widened(effect_wobble)
  })

  unexplained = consensus(slopes) else panic("a nozzle saw a change")
  measured = Estimate {
    value: effect.estimate.value + unexplained.value,
    variance: unexplained.variance + square(effect_wobble) + square(line_wander / typical_range),
  }

  if effect.estimate.agrees_with(measured) {
    effect.learn(measured)
  } else {
    effect.doubt(measured)
  }
}

fn after_learning(known: Knowledge, batch: Batch, samples: [Sample], step: Amount) -> Knowledge {
  var after = copy known
  after.learn(batch, samples, step)
  after
}

// **A product's margin changes nothing that's learned from its batch.**
pub proof fn margin_is_not_learned(
  known: Knowledge,
  batch: Batch,
  other: Batch,
  samples: [Sample],
  scale_step: Amount,
) {
  require other.product.name == batch.product.name, other.density == batch.density

  claim identical(
    after_learning(known, batch, samples, scale_step),
    after_learning(known, other, samples, scale_step),
  )
}
