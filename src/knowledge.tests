import ./fixtures { batch_of, close_to, sample_of, weights_of }
import ./units { Celsius }

// Nozzle 3 gives 2% more than the others, and nozzle 8 gives 2% less.
fn true_bias(nozzle: NozzleNumber) -> F64 {
  if nozzle == 3 { 0.02 } else if nozzle == 8 { -0.02 } else { 0.0 }
}

// A sample from each nozzle, where `grams` is the fill at 25 degrees, and each degree adds 0.4%.
fn all_nozzles(grams: F64, temperature: Celsius = 25) -> List<Sample> {
  warmth = 0.004 * (F64(temperature) - 25.0)
  List.filled_by(12, at => {
    weights = close_to(grams * (true_bias(at + 1) + warmth).exp())
    sample_of(at + 1, weights, temperature: temperature)
  })
}

fn Knowledge.run(edit self, product: Str, samples: [Sample]) {
  @learn(batch_of(product), samples, 0.1)
}

fn Knowledge.grams(self, product: Str, nozzle: NozzleNumber, temperature: F64 = 25.0) -> F64 {
  known = @products.get(product) else panic("it has been run")
  400.0 * known.expected(temperature, @effect_of(product)).plus(@nozzle(nozzle).bias).value.exp()
}

fn is_within(found: F64, wanted: F64, tolerance: F64) -> Bool {
  (found - wanted).abs() <= tolerance
}

fn trained() -> Knowledge {
  var knowledge = Knowledge()
  for _ in 0..4 {
    knowledge.run("gel", all_nozzles(200.0, 22))
    knowledge.run("gel", all_nozzles(200.0, 28))
  }

  knowledge
}

test "one batch gives each nozzle's bias and the product's flow" {
  var knowledge = Knowledge()
  knowledge.run("gel", all_nozzles(200.0))
  for nozzle in 1..=12 {
    expect is_within(knowledge.nozzle(nozzle).bias.value, true_bias(nozzle), 1e-4)
  }

  expect is_within(knowledge.grams("gel", 1), 200.0, 0.01)
  expect knowledge.effect_of("gel").value == 0.0
}

test "a denser batch weighs more, and has the same flow" {
  var knowledge = trained()
  knowledge.learn(Batch { ..batch_of("gel"), density: 1.02 }, all_nozzles(204.0), 0.1)
  expect is_within(knowledge.grams("gel", 1), 200.0, 0.02)
}

test "a thin product that's run on hot days isn't taken for the effect of temperature" {
  var knowledge = Knowledge()
  for _ in 0..5 {
    knowledge.run("cream", all_nozzles(150.0, 20))
    knowledge.run("toner", all_nozzles(250.0, 32))
  }

  expect knowledge.effect_of("cream").value == 0.0 and knowledge.effect_of("toner").value == 0.0

  // What another product shows of the effect then holds for these two.
  for _ in 0..4 {
    knowledge.run("gel", all_nozzles(200.0, 22))
    knowledge.run("gel", all_nozzles(200.0, 28))
  }

  expect is_within(knowledge.effect_of(each("gel", "cream", "toner")).value, 0.004, 1e-4)
  expect is_within(knowledge.grams("cream", 1), 150.0, 0.1)
  expect is_within(knowledge.grams("toner", 1), 250.0, 0.1)
}

test "sampling only a generous nozzle doesn't make a product look thin" {
  var knowledge = trained()
  knowledge.run("toner", all_nozzles(250.0)[2..3])
  expect is_within(knowledge.grams("toner", 8), 250.0 * F64(-0.02).exp(), 0.05)
}

test "an odd batch is believed only when the next one agrees, and no nozzle is blamed" {
  var knowledge = trained()
  knowledge.run("gel", all_nozzles(220.0, 26))
  expect 200.0 < knowledge.grams("gel", 1) < 202.0

  grams = each(200.0, 220.0)
  knowledge.run("gel", all_nozzles(grams))
  expect is_within(knowledge.grams("gel", 1), grams, 0.2)
  expect is_within(knowledge.nozzle(3).bias.value, 0.02, 1e-4)
  expect is_within(knowledge.effect_of("gel").value, 0.004, 1e-4)
}

test "two odd batches that disagree with each other confirm nothing" {
  var knowledge = trained()
  knowledge.run("gel", all_nozzles(220.0))
  grams = each(180.0, 250.0)
  knowledge.run("gel", all_nozzles(grams))
  expect knowledge.products["gel"].is_unsettled()
  expect is_within(knowledge.grams("gel", 1), 200.0, 2.0)

  last = each(200.0, grams)
  knowledge.run("gel", all_nozzles(last))
  expect not knowledge.products["gel"].is_unsettled()
  expect is_within(knowledge.grams("gel", 1), last, 0.2)
}

test "an odd batch moves the flow only a little, even after a single batch" {
  var knowledge = Knowledge()
  knowledge.run("gel", all_nozzles(200.0))
  knowledge.run("gel", all_nozzles(each(160.0, 216.0)))
  expect knowledge.products["gel"].is_unsettled()
  expect is_within(400.0 * knowledge.products["gel"].flow.value.exp(), 200.0, 6.0)
}

test "a second mistyped setting doesn't confirm the first" {
  var knowledge = trained(), samples = all_nozzles(200.0)
  for setting in [40, 300] {
    samples[0].setting = setting
    knowledge.run("gel", samples)
    expect knowledge.nozzle(1).is_unsettled()
    expect is_within(knowledge.grams("gel", 1), 200.0, 0.6)
  }
}

test "a mistyped setting barely moves its nozzle, and nothing else" {
  var knowledge = trained(), samples = all_nozzles(200.0)
  samples[0].setting = 40
  knowledge.run("gel", samples)
  expect is_within(knowledge.grams("gel", 1), 200.0, 0.6)
  expect is_within(knowledge.grams("gel", 2), 200.0, 0.02)
}

test "a sudden change in a nozzle is believed at once if two samples show it" {
  var knowledge = trained(), samples = all_nozzles(200.0)
  samples[0] = sample_of(1, close_to(180.0))
  knowledge.run("gel", samples + samples)
  expect is_within(knowledge.grams("gel", 1), 180.0, 0.05)
  expect is_within(knowledge.grams("gel", 2), 200.0, 0.02)
}

test "a batch that warms up as it runs shows the effect of temperature" {
  var knowledge = Knowledge()
  knowledge.run("gel", all_nozzles(200.0, 20) + all_nozzles(200.0, 25) + all_nozzles(200.0, 30))
  expect is_within(knowledge.effect_of("gel").value, 0.004, 1e-4)
  expect is_within(knowledge.grams("gel", 1), 200.0, 0.02)
}

test "a mistyped temperature doesn't spoil what's known" {
  var knowledge = trained(), samples = all_nozzles(200.0, 28) + all_nozzles(200.0, 28)
  samples[0].temperature = 82
  knowledge.run("gel", samples + all_nozzles(200.0, 29))
  expect is_within(knowledge.effect_of("gel").value, 0.004, 1e-4)
  expect is_within(knowledge.grams("gel", 1), 200.0, 0.1)
}

test "a nozzle that's sampled only after the line has warmed up isn't taken to be generous" {
  var knowledge = Knowledge()
  knowledge.run(
    "gel",
    all_nozzles(200.0, 20)[1..] + all_nozzles(200.0, 25)[1..] + all_nozzles(200.0, 30),
  )
  expect is_within(knowledge.nozzle(1).bias.value, 0.0, 0.001)
  expect is_within(knowledge.grams("gel", 1), 200.0, 0.2)
}

test "a nozzle that alone saw an untried temperature keeps its bias" {
  var knowledge = Knowledge()
  for _ in 0..3 { knowledge.run("gel", all_nozzles(200.0)) }
  late = all_nozzles(200.0, 30)[..1]
  knowledge.run("gel", all_nozzles(200.0)[1..] + late + late)
  expect is_within(knowledge.grams("gel", 1), 200.0, 0.2)
}

test "a slow drift in a product or a nozzle is followed" {
  var knowledge = Knowledge()
  for batch in 1..=100 {
    var samples = all_nozzles(200.0 + 0.1 * F64(batch))
    samples[0] = sample_of(1, close_to(200.0 + 0.12 * F64(batch)))
    knowledge.run("gel", samples)
    expect is_within(knowledge.grams("gel", 2), 200.0 + 0.1 * F64(batch), 0.5)
  }

  expect is_within(knowledge.grams("gel", 1) - knowledge.grams("gel", 2), 2.0, 0.2)
}

test "an odd batch casts doubt on the temperature effect, and doesn't move it" {
  var knowledge = trained()
  before = knowledge.effect_of("gel")
  knowledge.run("gel", all_nozzles(220.0, 30))
  expect knowledge.effect_of("gel").value == before.value
  expect knowledge.effect_of("gel").variance > 2.0 * before.variance
}

test "a product's scatter goes on being learned after its first batch" {
  var knowledge = trained(), samples = all_nozzles(200.0)
  for edit each in samples { each.weights = weights_of([198.0, 200.0, 202.0]) }
  for _ in 0..20 { knowledge.run("gel", samples) }
  expect 0.009 < knowledge.products["gel"].scatter.variance().sqrt() < 0.013
  expect not knowledge.nozzles.any(nozzle => nozzle.scatter.needs_service())
}

test "a sample with a mistyped bottle doesn't settle an odd batch or an odd sample" {
  var knowledge = trained(), samples = all_nozzles(200.0)
  is_whole_batch = each(true, false)
  if is_whole_batch {
    samples = all_nozzles(180.0)
  } else {
    samples[0] = sample_of(1, close_to(180.0))
  }

  knowledge.run("gel", samples)

  knowledge.run("gel", [sample_of(1, [180.0, 180.0, 280.0])])
  expect knowledge.products["gel"].is_unsettled() == is_whole_batch
  expect knowledge.nozzle(1).is_unsettled() == not is_whole_batch
}

test "disputes still end when every nozzle and the only product are in one" {
  var knowledge = trained(), samples = all_nozzles(200.0)
  for at in 0..6 { samples[at] = sample_of(at + 1, close_to(170.0)) }
  for at in 6..12 { samples[at] = sample_of(at + 1, close_to(230.0)) }
  knowledge.run("gel", samples)
  expect knowledge.products["gel"].is_unsettled()
    and knowledge.nozzles.all(nozzle => nozzle.is_unsettled())

  for _ in 0..2 { knowledge.run("gel", all_nozzles(200.0)) }
  expect not knowledge.products["gel"].is_unsettled()
    and not knowledge.nozzles.any(nozzle => nozzle.is_unsettled())
  expect is_within(knowledge.grams("gel", 1), 200.0, 0.2)
}

test "two odd samples that are unlike each other don't confirm a change in their nozzle" {
  var knowledge = trained(), samples = all_nozzles(200.0)
  samples[0].setting = 320
  knowledge.run("gel", samples + [sample_of(1, close_to(200.0), setting: 300)])
  expect knowledge.nozzle(1).is_unsettled()
  expect is_within(knowledge.grams("gel", 1), 200.0, 0.6)
}

test "an odd batch isn't put down to the only nozzle that was sampled, even twice" {
  var knowledge = trained()
  knowledge.run("gel", [sample_of(1, close_to(216.0)), sample_of(1, close_to(216.0))])
  expect knowledge.nozzle(1).is_unsettled()
  expect is_within(knowledge.nozzle(1).bias.value, 0.0, 0.003)
}

test "a change in one of two sampled nozzles isn't put down to the other too" {
  var knowledge = trained()
  samples: List<Sample> = [sample_of(1, close_to(220.0)), sample_of(2, close_to(200.0))]
  knowledge.run("gel", samples + samples)
  expect is_within(knowledge.nozzle(2).bias.value, 0.0, 0.003)
}

test "a nozzle that drops during a batch, and stays down, gets a warning" {
  var knowledge = trained(), after = all_nozzles(200.0)
  after[0] = sample_of(1, close_to(180.0))
  knowledge.run("gel", all_nozzles(200.0) + after + after + after)
  expect knowledge.nozzle(1).is_unsettled()
  expect knowledge.nozzles.count(nozzle => nozzle.is_unsettled()) == 1

  knowledge.run("gel", after)
  expect is_within(knowledge.grams("gel", 1), 180.0, 0.2)
}

test "a product that drops at the end of a batch gets a warning, and no nozzle does" {
  var knowledge = trained()
  before = all_nozzles(200.0)
  knowledge.run("gel", before + before + before + all_nozzles(180.0))
  expect knowledge.products["gel"].is_unsettled()
  expect not knowledge.nozzles.any(nozzle => nozzle.is_unsettled())
}
