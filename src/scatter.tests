import random

// Returns the spread of three bottles whose weights scatter by `deviation`.
fn draw(edit rng: random.Rng, deviation: F64) -> Spread {
  variance = square(deviation) * (square(rng.normal()) + square(rng.normal())) / 2.0
  Spread { variance, freedom: 2.0 }
}

type Line { product: ProductScatter, nozzles: List<NozzleScatter>, rng: random.Rng }

fn Line.new(seed: Int) -> Line {
  Line {
    product: ProductScatter(),
    nozzles: List.filled(12, NozzleScatter()),
    rng: random.new(seed),
  }
}

// Runs batches of four samples from each nozzle.
fn Line.run(edit self, batches: Int, deviation_of: fn(Int) -> F64) {
  for _ in 0..batches {
    var spreads = List.filled(12, List<Spread>())
    for at in 0..48 { spreads[at / 4].push(draw(edit @rng, deviation_of(at / 4))) }
    @product.learn(spreads)
    for at, edit nozzle in @nozzles { nozzle.learn(spreads[at], @product) }
  }
}

fn Line.flagged(self) -> List<Int> {
  List.filled_by(12, at => at).filter(at => @nozzles[at].needs_service())
}

test "a product's scatter is learned, and a good line isn't flagged" {
  var line = Line(each(0..20))
  line.run(10, _ => 0.002)
  expect 0.0016 < line.product.variance().sqrt() < 0.0025
  expect line.flagged().is_empty()
}

test "a nozzle that turns erratic is flagged, and no other" {
  var line = Line(each(0..20))
  line.run(10, _ => 0.002)
  line.run(4, at => if at == 6 { 0.007 } else { 0.002 })
  expect line.flagged() == [6]
}

test "a foamy batch flags no nozzle" {
  var line = Line(each(0..20))
  line.run(10, _ => 0.002)
  line.run(1, _ => 0.006)
  expect line.flagged().is_empty()
}

test "one mistyped bottle doesn't flag a nozzle with a good record" {
  var nozzle = NozzleScatter()
  nozzle.learn([Spread { variance: square(0.005), freedom: 24.0 }], ProductScatter())
  nozzle.learn([Spread { variance: square(0.2), freedom: 4.0 }], ProductScatter())
  expect not nozzle.needs_service()
}
