import random

// Returns the spread of three bottles whose weights scatter by `deviation`.
fn draw(edit rng: random.Rng, deviation: F64) -> Spread {
  variance = square(deviation) * (square(rng.normal()) + square(rng.normal())) / 2.0
  Spread { variance, freedom: 2.0 }
}

// What has been learned of one product's scatter, and of each nozzle's.
type Scatters { product: ProductScatter, nozzles: List<NozzleScatter>, rng: random.Rng }

fn Scatters.new(seed: Int) -> Scatters {
  Scatters {
    product: ProductScatter(),
    nozzles: List.filled(12, NozzleScatter()),
    rng: random.new(seed),
  }
}

// Runs batches of four samples from each nozzle.
fn Scatters.run(edit self, batches: Int, deviation_of: fn(Int) -> F64) {
  for _ in 0..batches {
    var spreads = List.filled(12, List<Spread>())
    for at in 0..48 { spreads[at / 4].push(draw(edit @rng, deviation_of(at / 4))) }
    @product.learn(List.filled_by(12, at => NozzleSpreads {
      nozzle: at + 1,
      is_listed: false,
      spreads: spreads[at],
    }))

    for at, edit nozzle in @nozzles { nozzle.learn(spreads[at], @product) }
  }
}

fn Scatters.flagged(self) -> List<Int> {
  List.filled_by(12, at => at).filter(at => @nozzles[at].needs_service())
}

test "a product's scatter is learned, and a good line isn't flagged" {
  var scatters = Scatters(each(0..20))
  scatters.run(10, _ => 0.002)
  expect 0.0016 < scatters.product.variance().sqrt() < 0.0025
  expect scatters.flagged().is_empty()
}

test "a nozzle that turns erratic is flagged, and no other" {
  var scatters = Scatters(each(0..20))
  scatters.run(10, _ => 0.002)
  scatters.run(4, at => if at == 6 { 0.007 } else { 0.002 })
  expect scatters.flagged() == [6]
}

test "a foamy batch flags no nozzle" {
  var scatters = Scatters(each(0..20))
  scatters.run(10, _ => 0.002)
  scatters.run(1, _ => 0.006)
  expect scatters.flagged().is_empty()
}

test "one mistyped bottle doesn't flag a nozzle with a good record" {
  var nozzle = NozzleScatter()
  nozzle.learn([Spread { variance: square(0.005), freedom: 24.0 }], ProductScatter())
  nozzle.learn([Spread { variance: square(0.2), freedom: 4.0 }], ProductScatter())
  expect not nozzle.needs_service()
}
