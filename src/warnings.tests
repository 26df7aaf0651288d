// An operator trusts a starting setting that has no warning. These tests run a made-up line whose
// true behavior is known, and check that every such setting fills the bottle as it says.
import random
import ./fixtures { batch_of, close_to, gel_records, note, weigh, weights_of }
import ./report
import ./start
import ./units

const products: List<Text> = ["gel", "toner", "cream"]

// The bottles scatter by the same 0.2% in every sample, so any error is the program's own.
type Line { rng: random.Rng, records: Records, biases: List<F64>, flows: List<F64>, hour: Int = 0 }

fn Line.new(seed: Int) -> Line {
  var rng = random.new(seed)
  biases = List.filled_by(12, _ => 0.02 * rng.normal())
  flows = List.filled_by(3, _ => 0.45 + 0.15 * rng.float())
  Line { rng, records: Records { ..gel_records(), batches: [] }, biases, flows }
}

fn Line.begin(edit self, product: Size, temperature: Int = 25) {
  @records.batches.push(batch_of(products[product], units.Hundredths(temperature)))
}

// What a nozzle really delivers. Nozzles are counted from 0 here, and each degree adds 0.4%.
fn Line.grams(self, batch: Batch, nozzle: Size, setting: Int) -> F64 {
  flow = @flows[products.find(batch.product.name) else panic("it's one of the three")]
  F64(setting) * flow * (@biases[nozzle] + 0.004 * (F64(batch.temperature) - 25.0)).exp()
}

fn Line.some_nozzles(edit self, count: Size) -> List<Size> {
  var nozzles: List<Size> = List.filled_by(12, at => at)
  @rng.shuffle(edit nozzles)
  nozzles[..count].sorted()
}

// Samples the latest batch, or the one that's `back` before it.
fn Line.weigh(edit self, nozzles: [Size], back: Size = 0) {
  @hour += 1
  at = @records.batches.size - 1 - back
  batch = @records.batches[at]
  for nozzle in nozzles {
    grams = close_to(@grams(batch, nozzle, 400))
    weigh(edit @records, @hour, nozzle + 1, grams, temperature: batch.temperature, batch: at)
  }
}

fn Line.run_in_full(edit self, product: Size, temperature: Int = 25) {
  @begin(product, temperature)
  @weigh(@some_nozzles(12))
}

// Returns a factor that's from `least` to `most` away from 1, either way.
fn Line.error(edit self, least: F64, most: F64) -> F64 {
  size = least + (most - least) * @rng.float()
  if @rng.below(2) == 0 { 1.0 - size } else { 1.0 + size }
}

// Mistypes one bottle in a sample, counting back from the latest.
fn Line.mistype_bottle(edit self, back: Size) {
  factor = @error(0.1, 0.6)
  edit sample = @records.samples[@records.samples.size - 1 - back]
  var grams = sample.weights.grams.map(weight => F64(weight))
  grams[0] *= factor
  sample.weights = weights_of(grams)
}

// Checks each printed start that has no warning, and returns how many of the 36 those are.
fn Line.check_trusted_starts(self) -> Int {
  known = history.learn(@records)
  var planned = copy @records, trusted = 0
  for product in 0..3 {
    batch = batch_of(products[product])
    planned.batches.push(batch)
    warned = about_start(planned.batches.size - 1, batch.temperature, planned, known)
    plan = start.plan(batch, planned.plant, known)
    lines = report.starting_settings(plan, warned).lines()

    // Any warning about the product comes between the target and the table.
    if not lines[2].starts_with("Nozzle") { continue }
    for nozzle, row in lines.last_items(12) {
      if row.ends_with("first bottles") { continue }
      setting = row.words().get(1)?.to_int() else panic("the dial is long enough")

      // The label is 2% below the target of 204 g.
      expect (@grams(batch, nozzle, setting) / 204.0 - 1.0).abs() < 0.02
      trusted += 1
    }
  }

  trusted
}

// Warning about everything would pass that check, so the warnings also have to end.
fn Line.check_recovery(edit self) {
  for batch in 0..9 { @run_in_full(batch % 3) }

  // A borrowed effect stays in doubt by 1% a degree, which is too much at over half a degree from
  // the product's earlier batches. A full batch at another temperature gives it its own.
  known = history.learn(@records)
  doubtful = products.filter(name => {
    known.own_effect(name) is none and (known.products[name].temperature - 25.0).abs() > 0.5
  })

  expect @check_trusted_starts() == 36 - 12 * doubtful.size
  if doubtful.is_empty() { return }
  for product, name in products {
    if doubtful.has(name) { @run_in_full(product, temperature: 28) }
  }

  expect @check_trusted_starts() == 36
}

test "a start can be trusted, however few nozzles were sampled, and whichever were replaced" {
  var line = Line(each(0..6000))
  most_nozzles = [2, 4, 12][line.rng.below(3)]
  for _ in 0..12 {
    line.begin(line.rng.below(3), temperature: 22 + 3 * line.rng.below(3))
    nozzles = line.some_nozzles(1 + line.rng.below(most_nozzles))
    line.weigh(nozzles)
    if line.rng.below(4) == 0 { line.mistype_bottle(line.rng.below(nozzles.size)) }
    if line.rng.below(4) == 0 {
      nozzle = line.rng.below(12)
      note(edit line.records, line.hour, nozzle + 1, :replaced)
      line.biases[nozzle] = 0.02 * line.rng.normal()
    }

    _ = line.check_trusted_starts()
  }

  line.check_recovery()
}

fn trained_line(seed: Int) -> Line {
  var line = Line(seed)
  for batch in 0..9 { line.run_in_full(batch % 3) }
  line
}

// Makes a lasting change of 5% to 15%, in the first product or in one of these nozzles.
fn Line.change(edit self, nozzles: [Size]) {
  factor = @error(0.05, 0.15)
  if @rng.below(2) == 0 {
    @flows[0] *= factor
  } else {
    @biases[nozzles[@rng.below(nozzles.size)]] += factor.ln()
  }
}

test "a start can be trusted after a change, however vague the next batches are" {
  var line = trained_line(each(0..100))
  nozzles = line.some_nozzles(1 + line.rng.below(3))
  line.change(nozzles)
  line.run_in_full(0)
  for _ in 0..2 {
    line.begin(0)
    line.weigh(nozzles)
    for back in 0..nozzles.size { line.mistype_bottle(back) }
    _ = line.check_trusted_starts()
  }

  line.check_recovery()
}

test "a start can be trusted after a change that only a few nozzles saw, however often" {
  var line = trained_line(each(0..100))
  nozzles = line.some_nozzles(1 + line.rng.below(4))
  line.change(nozzles)
  for _ in 0..3 {
    line.begin(0)
    for _ in 0..1 + line.rng.below(3) { line.weigh(nozzles) }
    _ = line.check_trusted_starts()
  }

  line.check_recovery()
}

test "a start can be trusted after two settings that were mistyped differently" {
  var line = trained_line(each(0..100))
  line.run_in_full(0)
  nozzle = line.records.samples[line.records.samples.size - 1].nozzle - 1
  line.weigh([nozzle])
  setting = 200 + line.rng.below(400)
  typed = [setting, setting + 20 + line.rng.below(100)]
  for at, edit sample in line.records.samples[line.records.samples.size - 2..] {
    sample.setting = typed[at]
  }

  _ = line.check_trusted_starts()
  line.check_recovery()
}

test "a start can be trusted after a change at any point in a batch" {
  var line = trained_line(each(0..200))
  nozzles = line.some_nozzles(1 + line.rng.below(12))
  line.begin(0)
  for _ in 0..line.rng.below(6) { line.weigh(nozzles) }
  line.change(nozzles)
  for _ in 0..1 + line.rng.below(4) { line.weigh(nozzles) }
  _ = line.check_trusted_starts()
  line.check_recovery()
}

// Runs two of the products until every nozzle is learned, and leaves the first product new.
fn line_before_first_product(seed: Int) -> Line {
  var line = Line(seed)
  for batch in 0..6 { line.run_in_full(1 + batch % 2) }
  line
}

test "a start can be trusted after a failed nozzle has helped to measure a new product" {
  var line = line_before_first_product(each(0..400))
  failed = line.rng.below(12)
  sound_bias = line.biases[failed]
  line.biases[failed] += line.error(0.05, 0.15).ln()
  line.begin(0)
  nozzles = line.some_nozzles(line.rng.below(5)).filter(nozzle => nozzle != failed) + [failed]
  for _ in 0..1 + line.rng.below(3) { line.weigh(nozzles) }
  note(edit line.records, line.hour, failed + 1, :replaced)
  line.biases[failed] = sound_bias

  _ = line.check_trusted_starts()
  line.check_recovery()
}

test "a sound product has a warning just until three different nozzles have been sampled on it" {
  var line = line_before_first_product(each(0..200)), sampled = Set<Size>()
  for _ in 0..6 {
    line.begin(0)
    nozzle = line.rng.below(4)
    for _ in 0..1 + line.rng.below(3) { line.weigh([nozzle]) }
    _ = sampled.add(nozzle)
    if line.rng.below(3) == 0 { note(edit line.records, line.hour, nozzle + 1, :replaced) }
    if line.rng.below(3) == 0 { line.run_in_full(1) }

    warning = about_product(batch_of(products[0]), line.records, history.learn(line.records))
    expect warning == if sampled.size < 3 { :unlearned_product } else { none }
  }
}

test "a start can be trusted after services that change the fill" {
  var line = trained_line(each(0..200))
  for _ in 0..3 {
    nozzle = line.rng.below(12)
    note(edit line.records, line.hour, nozzle + 1, :serviced)
    line.biases[nozzle] += line.error(0.02, 0.15).ln()
    _ = line.check_trusted_starts()

    // The next samples may miss that nozzle, and may be in the same batch.
    if line.rng.below(2) == 0 { line.begin(line.rng.below(3)) }
    line.weigh(line.some_nozzles(4 + line.rng.below(9)))
    _ = line.check_trusted_starts()
  }

  line.check_recovery()
}

test "a start can be trusted after a batch whose samples were typed far too warm or cold" {
  var line = Line(each(0..200))
  (mistyped, error) = (line.rng.below(8), (11 + line.rng.below(25)) * [-1, 1][line.rng.below(2)])
  for batch in 0..10 {
    line.run_in_full(line.rng.below(2), temperature: 20 + line.rng.below(15))
    if batch == mistyped {
      for edit sample in line.records.samples[12 * batch..] {
        sample.temperature += units.Hundredths(error)
      }
    }

    _ = line.check_trusted_starts()
  }

  // The warning lasts until the rows are mended.
  for edit sample in line.records.samples {
    sample.temperature = line.records.batches[sample.batch].temperature
  }

  line.check_recovery()
}

// Spreads the bottles of a nozzle's latest sample by this share, and keeps their average.
fn Line.make_uneven(edit self, nozzle: Size, share: F64) {
  at = @records.samples.find_last_where(sample => sample.nozzle == nozzle + 1)
    else panic("it has been sampled")
  middle = F64(@records.samples[at].weights.grams[1])
  grams = [1.0 - share, 1.0, 1.0 + share].map(factor => middle * factor)
  @records.samples[at].weights = weights_of(grams)
}

test "a start can be trusted after its nozzle changes, however uneven it is and in whichever batch" {
  var line = trained_line(each(0..200))
  (nozzle, unevenness) = (line.rng.below(12), 0.06 * line.rng.float())
  line.biases[nozzle] += line.error(0.05, 0.15).ln()
  for _ in 0..4 {
    // The line may go back to an earlier batch.
    back = line.rng.below(3)
    if back == 0 { line.begin(line.rng.below(3)) }
    line.weigh(line.some_nozzles(12), back)
    line.make_uneven(nozzle, unevenness)
    _ = line.check_trusted_starts()
  }

  line.check_recovery()
}

test "a start can be trusted after work on any number of nozzles that changes them all alike" {
  var line = trained_line(each(0..300))
  change = line.error(0.03, 0.1).ln()
  replaced_share = [0.0, 0.5, 1.0][line.rng.below(3)]
  for nozzle in line.some_nozzles(12 - line.rng.below([3, 12][line.rng.below(2)])) {
    is_replaced = line.rng.float() < replaced_share
    note(edit line.records, line.hour, nozzle + 1, if is_replaced { :replaced } else { :serviced })
    line.biases[nozzle] += change
  }

  for _ in 0..4 {
    line.run_in_full(line.rng.below(2))
    _ = line.check_trusted_starts()
  }

  line.check_recovery()
}
