import ./fixtures { at_minute, sample_of }

const usual = Conditions { density: 2, scale_step: 0.1, temperature: 25.0, temperature_effect: 0.0 }

fn reading_of(samples: [Sample], conditions: Conditions) -> Reading {
  of_batch(samples, conditions, _ => 0)[0]
}

fn is_near(a: F64, b: F64) -> Bool { (a - b).abs() < 1e-9 }

test "a level is milliliters for each step, whatever the setting" {
  samples = [sample_of(1, [199.0, 201.0], setting: 100), sample_of(1, [400.0, 400.0], setting: 200)]
  level = reading_of(samples, usual).level(0.0004)
  expect is_near(level.value.exp(), 1.0) and is_near(level.variance, 0.0001)
}

test "a typo in a weight or a setting makes a level unsure" {
  mistyped =
    each(sample_of(1, [200.0, 250.0], setting: 100), sample_of(1, [200.0, 200.0], setting: 10))
  level = reading_of([sample_of(1, [200.0, 200.0], setting: 100), mistyped], usual).level(1e-6)
  expect square(level.value) < 4.0 * level.variance
}

test "equal weights scatter by half of the scale's step" {
  [spread] = reading_of([sample_of(1, [200.0, 200.0, 200.0], setting: 100)], usual).spreads
    else panic("there's one")
  expect is_near(spread.variance.sqrt() * 200.0, 0.05) and spread.freedom == 2.0
}

test "a lone bottle's scatter is how it changed, less how the other nozzles did" {
  nozzles = each(3, 4)
  var samples = List<Sample>()
  for nozzle in 1..=nozzles {
    samples.push(sample_of(nozzle, [200.0], setting: 100))
    grams = if nozzle == 1 { 181.8 } else { 180.0 }
    samples.push(sample_of(nozzle, [grams], setting: 100, time: at_minute(30)))
  }

  spreads = reading_of(samples, usual).spreads
  if nozzles == 3 {
    expect spreads.is_empty()
  } else {
    expect spreads.size == 1 and is_near(spreads[0].variance, square(F64(1.01).ln()) / 2.0)
  }
}

test "a slope is what the known effect of temperature leaves unexplained" {
  samples = [
    sample_of(1, [200.0], setting: 100, temperature: 25),
    sample_of(1, [220.0], setting: 100, temperature: 35),
  ]
  slope = reading_of(samples, Conditions { ..usual, temperature_effect: 0.004 }).slope(1e-6)
  expect slope is some(found) and is_near(found.value + 0.004, F64(1.1).ln() / 10.0)
  unwarmed = [sample_of(1, [200.0], setting: 100), sample_of(1, [220.0], setting: 100)]
  expect reading_of(unwarmed, usual).slope(1e-6) is none
}

test "lone bottles are compared when the nozzles are sampled one after another" {
  var samples = List<Sample>()
  for minute in 0..24 {
    grams = if minute < 12 { 200.0 } else { 180.0 }
    samples.push(sample_of(1 + minute % 12, [grams], setting: 100, time: at_minute(minute)))
  }

  // The whole line dropped between the rounds, so only the scale's step is left as scatter.
  for own in of_batch(samples, usual, _ => 0) {
    expect own.spreads.size == 1 and is_near(own.spreads[0].variance.sqrt() * 180.0, 0.05)
  }
}
