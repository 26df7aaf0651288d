import ./fixtures { gel_records, note, weigh, weigh_all }
import ./history
import ./units { Celsius }
import ./warnings { Conflicts, StartWarnings }

fn next_start(records: Records) -> Start {
  plan(next_batch(records) else panic("one is planned"), records.plant, history.learn(records))
}

fn next_warnings(records: Records) -> StartWarnings {
  batch = next_batch(records) else panic("one is planned")
  at = records.batches.find(batch) else panic("it came from that list")
  warnings.about_start(at, batch.temperature, records, history.learn(records))
}

// The settings of the first three nozzles, with 0 for one that's out of reach.
fn first_settings(records: Records) -> List<Int> {
  next_start(records).settings[..3].map(chosen => chosen?.setting else 0)
}

// At 400 steps, nozzle 1 was short, nozzle 2 was over and the others were just above the target.
fn after_one_batch(temperature: Celsius = 25) -> Records {
  var records = gel_records()
  weigh_all(edit records, 1, temperature, nozzle => if nozzle == 1 {
    200.1
  } else if nozzle == 2 {
    210.0
  } else {
    204.1
  })

  records
}

test "a product that has never been run starts from the plant's guess" {
  expect first_settings(gel_records()) == [510, 510, 510]
  expect next_warnings(gel_records()).product == :untried_product
}

test "each nozzle starts where it would have met the target" {
  expect first_settings(after_one_batch()) == [408, 389, 400]
  expect next_warnings(after_one_batch()).product is none
}

test "a new nozzle starts as an average one, and the others start where they would have" {
  var records = after_one_batch()
  note(edit records, 2, 2, :replaced)
  expect first_settings(records) == [408, 400, 400]
}

test "a denser batch needs fewer steps for a label in grams, and as many for one in milliliters" {
  var records = after_one_batch()
  records.batches[1].density = 1.25
  expect first_settings(records)[2] == 320
  records.batches[1].product.label.unit = :ml
  expect first_settings(records)[2] == 400
}

test "a nozzle that can't reach the target gets no setting" {
  var records = after_one_batch()
  records.plant.dial_max = 407
  expect first_settings(records) == [0, 389, 400]
}

test "a temperature that nothing is known about gets a warning" {
  var records = after_one_batch()
  records.batches[1].temperature = each(23, 24, 26, 27)
  expect next_warnings(records).product == :doubtful_effect
  records.batches[1].temperature = each(27.01, 30)
  expect next_warnings(records).product == :untried_warmth
  records.batches[1].temperature = 22.99
  expect next_warnings(records).product == :untried_cold
}

test "it takes three different nozzles to try a temperature, and warmth is asked about first" {
  var records = gel_records()
  records.batches[0].product.name = "toner"
  weigh_all(edit records, 1, _ => 204.0)
  for (hour, nozzle) in [(25, 1), (25, 2), (26, 1), (49, 3), (49, 4), (50, 3)] {
    temperature: Celsius = if hour < 48 { 20 } else { 30 }
    weigh(edit records, hour, nozzle, [203.5, 204.0, 204.5], temperature: temperature)
  }

  expect next_warnings(records).product == :untried_warmth
  weigh(edit records, 51, 5, [203.5, 204.0, 204.5], temperature: 30)
  expect next_warnings(records).product == :untried_cold
}

test "the plant's guess is for 25 degrees, and follows what's known of temperature" {
  var records = gel_records()
  records.batches[1].product.name = "toner"
  weigh_all(edit records, 1, _ => 204.0)
  weigh_all(edit records, 2, temperature: 35, _ => 212.3)
  records.batches[1].product.ml_per_step = 0.41
  expect first_settings(records) == [498, 498, 498]
  records.batches[1].temperature = 35
  expect first_settings(records) == [479, 479, 479]
}

test "a forecast beyond any weight is refused" {
  var records = gel_records()
  (records.batches[0].product.ml_per_step, records.plant.dial_max) = (100_000, 1_000_000)
  expect next_start(records) fails WildForecast {}
}

test "the next batch is the first unsampled one after the current batch" {
  var records = gel_records()
  expect next_batch(records)?.name == "B0"
  weigh_all(edit records, 25, _ => 204.0)
  expect next_batch(records)?.name == "B2"
  weigh_all(edit records, 73, _ => 204.0)
  expect next_batch(records) is none
}

// Whether the report gives this nozzle's next start with no warning.
fn is_trusted(records: Records, nozzle: NozzleNumber) -> Bool {
  warned = next_warnings(records)
  warned.conflicts == Conflicts { density: none, temperature: none }
    and warned.product is none
    and warned.nozzles[nozzle - 1] is none
}

test "a new nozzle isn't learned from one sample with a mistyped bottle" {
  var records = after_one_batch()
  note(edit records, 2, 1, :replaced)
  weigh(edit records, 25, 1, [196.0, 196.0, 296.0])
  expect next_warnings(records).nozzles[0] == :unlearned
}

test "a new product isn't learned from one sample with a mistyped bottle" {
  var records = after_one_batch()
  for at in [1, 2] { records.batches[at].product.name = "toner" }
  weigh(edit records, 25, 3, [204.0, 204.0, 294.0])
  expect next_warnings(records).product == :unlearned_product
  expect not history.learn(records).products["toner"].is_learned
}

test "a new product isn't learned from a nozzle whose last sample was odd" {
  var records = after_one_batch()
  for at in [2, 3] { records.batches[at].product.name = "toner" }
  weigh_all(edit records, 25, nozzle => [200.1, 210.0, 244.0].get(nozzle - 1) else 204.1)
  weigh(edit records, 49, 3, [243.5, 244.0, 244.5])
  expect next_warnings(records).product == :unlearned_product
  expect not history.learn(records).products["toner"].is_learned
}

test "six new nozzles that have only met a new product aren't learned" {
  var records = gel_records()
  records.batches[1].product.name = "toner"
  for nozzle in 1..=6 { weigh(edit records, 1, nozzle, [207.5, 208.0, 208.5]) }
  for nozzle in 7..=12 { weigh(edit records, 25, nozzle, [199.5, 200.0, 200.5]) }
  expect next_warnings(records).nozzles[6] == :unlearned
}

test "a product that one nozzle measured stays right when the other nozzles are learned" {
  var records = gel_records()
  records.batches[1].product.name = "toner"
  weigh(edit records, 1, 1, [203.6, 204.1, 204.6])
  weigh_all(edit records, 25, nozzle => if nozzle == 1 { 204.1 } else { 212.3 })

  // The exact settings are one step lower. Nozzle 1's bias still gives a little to the others'.
  expect first_settings(records) == [401, 386, 386]
}

test "the warnings end when a whole line of new nozzles runs a product at an untried temperature" {
  var records = after_one_batch(temperature: 20)
  for nozzle in 1..=12 { note(edit records, 2, nozzle, :replaced) }
  for hour in [25, 49] { weigh_all(edit records, hour, _ => 212.3) }
  expect is_trusted(records, 1) and first_settings(records) == [385, 385, 385]

  // The new nozzles or the warmth may have made the difference, so it says nothing of the warmth.
  expect history.learn(records).effect_of("gel").value == 0.0
}

test "a product gets a warning after twelve new nozzles have been learned on another" {
  var records = after_one_batch()
  records.batches[1].product.name = "toner"
  for nozzle in 1..=12 { note(edit records, 2, nozzle, :replaced) }
  weigh_all(edit records, 25, _ => 198.0)
  expect next_warnings(records).product == :unlearned_product

  // One learned nozzle measures it again, but the count of nozzles starts afresh too.
  for nozzle in 1..=3 {
    weigh(edit records, 49, nozzle, [197.5, 198.0, 198.5])
    expect history.learn(records).products["gel"].is_learned
    expect (next_warnings(records).product == :unlearned_product) == (nozzle < 3)
    expect is_trusted(records, 1) == (nozzle == 3) and first_settings(records) == [413, 413, 413]
  }
}

test "new nozzles aren't learned against a learned one whose sample has a mistyped bottle" {
  var records = gel_records()
  for at in 1..4 { records.batches[at].product.name = "toner" }
  weigh(edit records, 1, 1, [203.5, 204.0, 204.5])
  weigh(edit records, 25, 1, [204.0, 204.0, 294.0])
  for hour in [25, 49] {
    for nozzle in 2..=12 { weigh(edit records, hour, nozzle, [211.5, 212.0, 212.5]) }
  }

  expect next_warnings(records).product == :unlearned_product
}
