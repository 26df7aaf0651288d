// These tests run products whose true effects are known, with no variation between batches.
import ./fixtures { batch_of, close_to, gel_records, note, weigh }
import ./history
import ./records { Records }
import ./start
import ./units { Celsius }
import ./warnings { ProductWarning }

// A made-up product, which gives `grams` at 25 degrees and `percent` more for each degree.
data Liquid { name: Text, percent: F64, grams: F64 = 204.0 }

fn cream(percent: F64 = 1.2) -> Liquid { Liquid { name: "cream", percent } }
fn toner(percent: F64 = 0.0) -> Liquid { Liquid { name: "toner", percent } }

fn Liquid.grams_at(self, temperature: Celsius) -> F64 {
  @grams * (1.0 + @percent / 100.0).pow(F64(temperature) - 25.0)
}

// The records of the batches that a test has run.
type Trial { records: Records = Records { ..gel_records(), batches: [] } }

// Runs a batch, in which these nozzles are sampled at each of these temperatures in turn.
fn Trial.run(edit self, liquid: Liquid, temperatures: [Celsius], first: Int = 1, last: Int = 12) {
  hour = 24 * @records.batches.size
  @records.batches.push(batch_of(liquid.name))
  for round, temperature in temperatures {
    for nozzle in first..=last {
      grams = close_to(liquid.grams_at(temperature))
      weigh(edit @records, hour + round, nozzle, grams, temperature: temperature)
    }
  }
}

// Runs batches at 20 and at 30 degrees by turns.
fn Trial.train(edit self, liquid: Liquid, batches: Int = 6) {
  for batch in 0..batches {
    @run(liquid, [if batch % 2 == 0 { 20 } else { 30 }])
  }
}

fn Trial.own(self, liquid: Liquid) -> Estimate? { history.learn(@records).own_effect(liquid.name) }

fn Trial.percent(self, name: Text) -> F64 {
  100.0 * (history.learn(@records).effect_of(name).value.exp() - 1.0)
}

// Returns how many percent the effect that's used is from the true one.
fn Trial.error(self, liquid: Liquid) -> F64 { (@percent(liquid.name) - liquid.percent).abs() }

fn Trial.warning(self, liquid: Liquid, temperature: Celsius) -> ProductWarning? {
  planned = Records { ..@records, batches: @records.batches + [batch_of(liquid.name)] }
  warnings.about_start(@records.batches.size, temperature, planned, history.learn(planned)).product
}

// Returns how many percent the forecast for nozzle 1 is from what it would really deliver.
fn Trial.forecast_error(self, liquid: Liquid, temperature: Celsius) -> F64 {
  plan = start.plan(batch_of(liquid.name, temperature), @records.plant, history.learn(@records))
  fill = plan.settings[0]?.fill else panic("the dial is long enough")
  100.0 * (F64(fill.weight) * 400.0 / F64(fill.setting) / liquid.grams_at(temperature) - 1.0).abs()
}

test "a product has its own effect once three nozzles have each been sampled a degree apart" {
  var trial = Trial {}
  nozzles = each(2, 3)
  warmer: Celsius = each(25.99, 26)
  if each(true, false) {
    trial.run(cream(), [25, warmer], last: nozzles)
  } else {
    trial.run(cream(), [warmer])
    trial.run(cream(), [25], last: nozzles)
  }

  expect (trial.own(cream()) is not none) == (nozzles == 3 and warmer == 26)
}

test "different nozzles at different temperatures leave a product borrowing" {
  var trial = Trial {}
  trial.train(toner(0.3))
  trial.run(cream(), [20], last: 7)
  trial.run(cream(), [30], first: 6)
  expect trial.own(cream()) is none
  expect (trial.percent("cream") - trial.percent("toner")).abs() < 1e-9
}

test "any effect from -1% to +3% is learned, whatever was borrowed" {
  var trial = Trial {}
  trial.train(toner(each(-1.0, 0.0, 3.0)))
  liquid = cream(each(-1.0, 0.0, 1.2, 3.0))
  match each(0..3) {
    0 => trial.train(liquid, batches: 2)
    1 => trial.run(liquid, [20, 25, 30])
    else => trial.run(liquid, [30, 25, 20])
  }

  expect trial.error(liquid) < 0.05
  for temperature in [20, 30] {
    expect trial.forecast_error(liquid, units.Hundredths(temperature)) < 0.25
  }

  expect trial.warning(liquid, 25) is none
}

test "an own effect begins from what's borrowed at that time" {
  var trial = Trial {}
  trial.run(cream(2.0), [25])
  trial.train(toner(2.0))
  trial.run(cream(2.0), [26])
  expect trial.own(cream()) is not none and trial.error(cream(2.0)) < 0.01
}

test "a product borrows the median of the others' own effects as they now stand" {
  var trial = Trial {}
  trial.run(cream(), [25])

  // This one borrows too, so it doesn't count.
  trial.run(toner(), [25])
  expect trial.percent("cream") == 0.0

  var owned = List<F64>()
  for at, percent in [3.0, -1.0, 0.2, 0.8] {
    trial.train(Liquid { name: "other {at}", percent })
    owned.push(trial.percent("other {at}"))
    owned.sort_by(each => each)
    halfway = (owned[at / 2] + owned[(at + 1) / 2]) / 2.0
    for name in ["cream", "new"] { expect (trial.percent(name) - halfway).abs() < 1e-9 }
  }

  expect trial.forecast_error(cream(0.5), 30) < 0.05
}

test "a borrowed effect is in doubt by 1% a degree, however well the others are known" {
  var trial = Trial {}
  trial.train(toner(each(-1.0, 0.5, 3.0)))
  trial.run(cream(), [25])
  expect trial.warning(cream(), each(24.5, 25.5)) is none
  expect trial.warning(cream(), each(24.49, 25.51)) == :doubtful_effect
}

test "twelve new nozzles keep a product's effect and its tried temperatures, even measured afresh" {
  var trial = Trial {}
  trial.train(cream())
  before = trial.own(cream())
  for nozzle in 1..=12 { note(edit trial.records, 24 * 5 + 1, nozzle, :replaced) }
  expect trial.own(cream()) == before

  // The new nozzles give 4% more, and set a new standard on a new product.
  trial.run(Liquid { ..toner(), grams: 212.0 }, [25])
  expect trial.own(cream()) == before and trial.warning(cream(), 25) == :unlearned_product

  generous = Liquid { ..cream(), grams: 212.0 }
  trial.run(generous, [25])
  expect trial.own(cream())?.value == before?.value
  for temperature in [18, 32] {
    expect trial.warning(cream(), units.Hundredths(temperature)) is none
    expect trial.forecast_error(generous, units.Hundredths(temperature)) < 0.05
  }
}

// Checks that the effect is nearly as it was, and that ordinary batches then put the starts right.
fn Trial.check_unharmed(edit self, liquid: Liquid) {
  expect @error(liquid) < 0.05
  @train(liquid, batches: 2)
  expect @error(liquid) < 0.05
  expect @forecast_error(liquid, 20) < 0.6 and @forecast_error(liquid, 30) < 0.6
}

test "one odd batch leaves a well-known effect nearly as it was" {
  var trial = Trial {}
  liquid = cream(each(-1.0, 0.0, 1.2, 3.0))
  trial.train(liquid)
  odd = Liquid { ..liquid, grams: 204.0 + F64(each(-30, -8, -6, -4, 4, 5, 6, 8, 30)) }
  trial.run(odd, [each(15, 20, 25, 30, 34, 45)])
  trial.check_unharmed(liquid)
}

test "one mistyped temperature leaves a well-known effect nearly as it was" {
  // The smaller the effect, the better a typo passes for the truth.
  var trial = Trial {}
  liquid = cream(each(-1.0, 0.0, 0.1, 0.15, 0.2, 0.3, 0.45, 1.2, 3.0))
  trial.train(liquid)

  // It's in one row, in one round of two, or in the whole batch, which may have just one nozzle.
  (nozzles, rows) = each((12, 1), (12, 12), (12, 24), (1, 1), (1, 2))
  trial.run(liquid, [28, 28], last: nozzles)
  typed: Celsius = each(2.8, 18, 38, 82, 128)
  for edit sample in trial.records.samples[trial.records.samples.size - rows..] {
    sample.temperature = typed
  }

  trial.check_unharmed(liquid)
}

test "batches from before a product had its own effect count toward it" {
  var trial = Trial {}
  trial.train(toner())
  trial.run(cream(), [20], last: 6)
  trial.run(cream(), [30], first: 7)
  trial.run(cream(), [25])
  expect trial.error(cream()) < 0.02
}

test "a lone nozzle's mistyped temperature is overruled when a product gets its own effect" {
  var trial = Trial {}
  trial.train(toner())
  trial.run(cream(), [25, 25], last: 1)
  trial.records.samples[trial.records.samples.size - 1].temperature = 52
  trial.run(cream(), [20, 30])
  expect trial.error(cream()) < 0.05
}

test "an effect that was learned from an odd batch is put right by the next few" {
  var trial = Trial {}
  trial.run(cream(), [20])
  trial.run(Liquid { ..cream(), grams: each(170.0, 196.0, 212.0, 220.0) }, [30])
  expect trial.error(cream()) > 0.3

  trial.train(cream(), batches: 6)
  expect trial.error(cream()) < 0.1
}

test "two odd batches with ordinary ones between them leave an effect well known" {
  var trial = Trial {}
  trial.train(cream())
  for _ in 0..2 {
    trial.run(Liquid { ..cream(), grams: 220.0 }, [30])
    expect trial.error(cream()) < 0.01
    expect trial.own(cream()) is some(effect) and is_sharp(effect)
    trial.train(cream(), batches: 2)
  }
}

test "a lasting change in a product's flow isn't put down to its effect" {
  var trial = Trial {}
  trial.train(cream())
  changed = Liquid { ..cream(), grams: each(190.0, 200.0, 208.0, 220.0) }
  trial.train(changed, batches: 8)
  expect trial.error(changed) < 0.05
  expect trial.forecast_error(changed, 20) < 0.5 and trial.forecast_error(changed, 30) < 0.5
}

test "a small change in a product's flow is still followed while its effect holds back" {
  var trial = Trial {}
  trial.train(cream())
  changed = Liquid { ..cream(), grams: each(200.0, 208.0) }
  for _ in 0..3 { trial.run(changed, [30]) }
  expect trial.forecast_error(changed, 30) < 0.8 and trial.forecast_error(changed, 20) < 1.5
}

test "three nozzles that are weighed again after warming teach the effect, and two don't" {
  var trial = Trial {}
  nozzles = each(2, 3)
  trial.run(cream(), [20, 30])
  trial.records.samples.truncate(12 + nozzles)
  if nozzles == 3 {
    expect trial.error(cream()) < 0.05 and trial.forecast_error(cream(), 30) < 0.25
  } else {
    expect trial.percent("cream") == 0.0
  }
}

test "an effect that's only just well known is protected for the whole of a batch" {
  var trial = Trial {}
  liquid = cream(0.1 * F64(each(0..=15)))
  trial.run(liquid, [25])
  trial.run(liquid, [28.7])
  expect trial.own(liquid) is some(effect) and is_sharp(effect)

  trial.run(liquid, [28, 28])
  typed: Celsius = each(18, 32, 82)
  for edit sample in trial.records.samples[36..] { sample.temperature = typed }
  expect trial.error(liquid) < 0.25
}
