// These tests run products whose true effects are known, with no variation between batches.
import ./fixtures { batch_of, close_to, gel_records, note, weigh }
import ./history
import ./records { Records }
import ./start
import ./units { Celsius }

// A made-up product, which gives `grams` at 25 degrees and `percent` more for each degree.
data Liquid { name: Text, percent: F64, grams: F64 = 204.0 }

fn cream(percent: F64 = 1.2) -> Liquid { Liquid { name: "cream", percent } }
fn toner(percent: F64 = 0.0) -> Liquid { Liquid { name: "toner", percent } }

fn Liquid.grams_at(self, temperature: Celsius) -> F64 {
  @grams * (1.0 + @percent / 100.0).pow(F64(temperature) - 25.0)
}

type Line { records: Records = Records { ..gel_records(), batches: [] } }

// Runs a batch, in which these nozzles are sampled at each of these temperatures in turn.
fn Line.run(edit self, liquid: Liquid, temperatures: [Celsius], first: Int = 1, last: Int = 12) {
  hour = 24 * @records.batches.size
  @records.batches.push(batch_of(liquid.name))
  for round, temperature in temperatures {
    for nozzle in first..=last {
      grams = close_to(liquid.grams_at(temperature))
      weigh(edit @records, hour + round, nozzle, grams, temperature: temperature)
    }
  }
}

// Runs batches at 20 and at 30 degrees by turns.
fn Line.train(edit self, liquid: Liquid, batches: Int = 6) {
  for batch in 0..batches {
    @run(liquid, [if batch % 2 == 0 { 20 } else { 30 }])
  }
}

fn Line.own(self, liquid: Liquid) -> Estimate? { history.learn(@records).own_effect(liquid.name) }

fn Line.percent(self, name: Text) -> F64 {
  100.0 * (history.learn(@records).effect_of(name).value.exp() - 1.0)
}

// Returns how many percent the effect that's used is from the true one.
fn Line.error(self, liquid: Liquid) -> F64 { (@percent(liquid.name) - liquid.percent).abs() }

fn Line.plan(self, liquid: Liquid, temperature: Celsius) -> start.Start {
  start.plan(batch_of(liquid.name, temperature), @records.plant, history.learn(@records))
}

// Returns how many percent the forecast for nozzle 1 is from what it would really deliver.
fn Line.forecast_error(self, liquid: Liquid, temperature: Celsius) -> F64 {
  fill = @plan(liquid, temperature).settings[0]?.fill else panic("the dial is long enough")
  100.0 * (F64(fill.weight) * 400.0 / F64(fill.setting) / liquid.grams_at(temperature) - 1.0).abs()
}

test "a product has its own effect once three nozzles have each been sampled a degree apart" {
  var line = Line {}
  nozzles = each(2, 3)
  warmer: Celsius = each(25.99, 26)
  if each(true, false) {
    line.run(cream(), [25, warmer], last: nozzles)
  } else {
    line.run(cream(), [warmer])
    line.run(cream(), [25], last: nozzles)
  }

  expect (line.own(cream()) is not none) == (nozzles == 3 and warmer == 26)
}

test "different nozzles at different temperatures leave a product borrowing" {
  var line = Line {}
  line.train(toner(0.3))
  line.run(cream(), [20], last: 7)
  line.run(cream(), [30], first: 6)
  expect line.own(cream()) is none
  expect (line.percent("cream") - line.percent("toner")).abs() < 1e-9
}

test "any effect from -1% to +3% is learned, whatever was borrowed" {
  var line = Line {}
  line.train(toner(each(-1.0, 0.0, 3.0)))
  liquid = cream(each(-1.0, 0.0, 1.2, 3.0))
  match each(0..3) {
    0 => line.train(liquid, batches: 2)
    1 => line.run(liquid, [20, 25, 30])
    else => line.run(liquid, [30, 25, 20])
  }

  expect line.error(liquid) < 0.05
  for temperature in [20, 30] {
    expect line.forecast_error(liquid, units.Hundredths(temperature)) < 0.25
  }

  expect line.plan(liquid, 25).basis == :learned
}

test "an own effect begins from what's borrowed at that time" {
  var line = Line {}
  line.run(cream(2.0), [25])
  line.train(toner(2.0))
  line.run(cream(2.0), [26])
  expect line.own(cream()) is not none and line.error(cream(2.0)) < 0.01
}

test "a product borrows the median of the others' own effects as they now stand" {
  var line = Line {}
  line.run(cream(), [25])

  // This one borrows too, so it doesn't count.
  line.run(toner(), [25])
  expect line.percent("cream") == 0.0

  var owned = List<F64>()
  for at, percent in [3.0, -1.0, 0.2, 0.8] {
    line.train(Liquid { name: "other {at}", percent })
    owned.push(line.percent("other {at}"))
    owned.sort_by(each => each)
    halfway = (owned[at / 2] + owned[(at + 1) / 2]) / 2.0
    for name in ["cream", "new"] { expect (line.percent(name) - halfway).abs() < 1e-9 }
  }

  expect line.forecast_error(cream(0.5), 30) < 0.05
}

test "a borrowed effect is in doubt by 1% a degree, however well the others are known" {
  var line = Line {}
  line.train(toner(each(-1.0, 0.5, 3.0)))
  line.run(cream(), [25])
  expect line.plan(cream(), each(24.5, 25.5)).basis == :learned
  expect line.plan(cream(), each(24.49, 25.51)).basis == :doubtful_effect
}

test "twelve new nozzles keep a product's effect and its tried temperatures, even measured afresh" {
  var line = Line {}
  line.train(cream())
  before = line.own(cream())
  for nozzle in 1..=12 { note(edit line.records, 24 * 5 + 1, nozzle, :replaced) }
  expect line.own(cream()) == before

  // The new nozzles give 4% more, and set a new standard on a new product.
  line.run(Liquid { ..toner(), grams: 212.0 }, [25])
  expect line.own(cream()) == before and line.plan(cream(), 25).basis == :unlearned_product

  generous = Liquid { ..cream(), grams: 212.0 }
  line.run(generous, [25])
  expect line.own(cream())?.value == before?.value
  for temperature in [18, 32] {
    expect line.plan(cream(), units.Hundredths(temperature)).basis == :learned
    expect line.forecast_error(generous, units.Hundredths(temperature)) < 0.05
  }
}

// Checks that the effect is nearly as it was, and that ordinary batches then put the starts right.
fn Line.check_unharmed(edit self, liquid: Liquid) {
  expect @error(liquid) < 0.05
  @train(liquid, batches: 2)
  expect @error(liquid) < 0.05
  expect @forecast_error(liquid, 20) < 0.6 and @forecast_error(liquid, 30) < 0.6
}

test "one odd batch leaves a well-known effect nearly as it was" {
  var line = Line {}
  liquid = cream(each(-1.0, 0.0, 1.2, 3.0))
  line.train(liquid)
  odd = Liquid { ..liquid, grams: 204.0 + F64(each(-30, -8, -6, -4, 4, 5, 6, 8, 30)) }
  line.run(odd, [each(15, 20, 25, 30, 34, 45)])
  line.check_unharmed(liquid)
}

test "one mistyped temperature leaves a well-known effect nearly as it was" {
  // The smaller the effect, the better a typo passes for the truth.
  var line = Line {}
  liquid = cream(each(-1.0, 0.0, 0.1, 0.15, 0.2, 0.3, 0.45, 1.2, 3.0))
  line.train(liquid)

  // It's in one row, in one round of two, or in the whole batch, which may have just one nozzle.
  (nozzles, rows) = each((12, 1), (12, 12), (12, 24), (1, 1), (1, 2))
  line.run(liquid, [28, 28], last: nozzles)
  typed: Celsius = each(2.8, 18, 38, 82, 128)
  for edit sample in line.records.samples[line.records.samples.size - rows..] {
    sample.temperature = typed
  }

  line.check_unharmed(liquid)
}

test "batches from before a product had its own effect count toward it" {
  var line = Line {}
  line.train(toner())
  line.run(cream(), [20], last: 6)
  line.run(cream(), [30], first: 7)
  line.run(cream(), [25])
  expect line.error(cream()) < 0.02
}

test "a lone nozzle's mistyped temperature is overruled when a product gets its own effect" {
  var line = Line {}
  line.train(toner())
  line.run(cream(), [25, 25], last: 1)
  line.records.samples[line.records.samples.size - 1].temperature = 52
  line.run(cream(), [20, 30])
  expect line.error(cream()) < 0.05
}

test "an effect that was learned from an odd batch is put right by the next few" {
  var line = Line {}
  line.run(cream(), [20])
  line.run(Liquid { ..cream(), grams: each(170.0, 196.0, 212.0, 220.0) }, [30])
  expect line.error(cream()) > 0.3

  line.train(cream(), batches: 6)
  expect line.error(cream()) < 0.1
}

test "two odd batches with ordinary ones between them leave an effect well known" {
  var line = Line {}
  line.train(cream())
  for _ in 0..2 {
    line.run(Liquid { ..cream(), grams: 220.0 }, [30])
    expect line.error(cream()) < 0.01
    expect line.own(cream()) is some(effect) and is_sharp(effect)
    line.train(cream(), batches: 2)
  }
}

test "a lasting change in a product's flow isn't put down to its effect" {
  var line = Line {}
  line.train(cream())
  changed = Liquid { ..cream(), grams: each(190.0, 200.0, 208.0, 220.0) }
  line.train(changed, batches: 8)
  expect line.error(changed) < 0.05
  expect line.forecast_error(changed, 20) < 0.5 and line.forecast_error(changed, 30) < 0.5
}

test "a small change in a product's flow is still followed while its effect holds back" {
  var line = Line {}
  line.train(cream())
  changed = Liquid { ..cream(), grams: each(200.0, 208.0) }
  for _ in 0..3 { line.run(changed, [30]) }
  expect line.forecast_error(changed, 30) < 0.8 and line.forecast_error(changed, 20) < 1.5
}

test "three nozzles that are weighed again after warming teach the effect, and two don't" {
  var line = Line {}
  nozzles = each(2, 3)
  line.run(cream(), [20, 30])
  line.records.samples.truncate(12 + nozzles)
  if nozzles == 3 {
    expect line.error(cream()) < 0.05 and line.forecast_error(cream(), 30) < 0.25
  } else {
    expect line.percent("cream") == 0.0
  }
}

test "an effect that's only just well known is protected for the whole of a batch" {
  var line = Line {}
  liquid = cream(0.1 * F64(each(0..=15)))
  line.run(liquid, [25])
  line.run(liquid, [28.7])
  expect line.own(liquid) is some(effect) and is_sharp(effect)

  line.run(liquid, [28, 28])
  typed: Celsius = each(18, 32, 82)
  for edit sample in line.records.samples[36..] { sample.temperature = typed }
  expect line.error(liquid) < 0.25
}
