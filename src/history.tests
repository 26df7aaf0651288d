import ./fixtures { around, gel_records, note, weigh, weigh_all }
import ./knowledge { Nozzle }
import ./records { Action }
import ./report
import ./start
import ./units { Hundredths, NozzleNumber }
import ./warnings

// Two batches, in which nozzle 7 gives 3% less than the others, and scatters widely.
fn with_worn_nozzle() -> Records {
  var records = gel_records()
  for hour in [1, 25] {
    weigh_all(edit records, hour, nozzle => if nozzle == 7 { 198.0 } else { 204.0 })
    weigh(edit records, hour + 1, 7, [195.0, 198.0, 201.0])
  }

  records
}

// Returns how much more nozzle 7 gives than nozzle 1, in percent.
fn gap(known: Knowledge) -> Text {
  (100.0 * (known.nozzle(7).bias.value - known.nozzle(1).bias.value)).to_fixed(1)
}

test "a replacement resets that nozzle and nothing else" {
  var records = with_worn_nozzle()
  before = learn(records)
  replaced: NozzleNumber = each(1..=12)
  note(edit records, 30, replaced, :replaced)
  after = learn(records)

  expect after.products == before.products
  for number in 1..=12 {
    expect after.nozzle(number) == if number == replaced { Nozzle() } else { before.nozzle(number) }
  }
}

test "servicing clears a nozzle's scatter and keeps its bias, and an inspection changes nothing" {
  var records = with_worn_nozzle()
  before = learn(records)
  expect before.nozzle(7).scatter.needs_service() and gap(before) == "-3.0"

  note(edit records, 30, 7, :inspected)
  expect learn(records).nozzles == before.nozzles

  note(edit records, 31, 7, :serviced)
  after = learn(records)
  expect not after.nozzle(7).scatter.needs_service() and gap(after) == "-3.0"
}

test "a sample at the very time of a replacement belongs to the old nozzle" {
  var records = with_worn_nozzle()
  note(edit records, 26, 7, :replaced)
  expect learn(records).nozzle(7) == Nozzle()
}

test "a new nozzle is learned from its own bottles, in the same batch or the next" {
  var records = with_worn_nozzle()
  note(edit records, 26, 7, :replaced)
  note(edit records, 27, 7, :inspected)
  weigh_all(edit records, each(28, 49), nozzle => if nozzle == 7 { 206.05 } else { 204.0 })

  known = learn(records)
  expect gap(known) == "1.0" and known.nozzle(7).batches == 1
  expect not known.nozzle(7).scatter.needs_service()
}

test "a new nozzle that's sampled alone is compared with the product's history" {
  var records = with_worn_nozzle()
  note(edit records, 30, 7, :replaced)
  weigh(edit records, 49, 7, [205.55, 206.05, 206.55])
  expect gap(learn(records)) == "1.0" and learn(records).nozzle(7).is_learned
}

test "what a nozzle taught in a batch is kept when it's worked on and sampled again" {
  var records = with_worn_nozzle()
  records.batches[2].product.name = "toner"
  weigh(edit records, 49, 1, [203.5, 204.0, 204.5])
  before = learn(records)

  action = each(Action.replaced, :serviced)
  note(edit records, 50, 1, action)
  weigh(edit records, 51, 1, [209.5, 210.0, 210.5])
  after = learn(records)

  expect (after.products["toner"].flow.value - before.products["toner"].flow.value).abs() < 1e-9
  expect (after.nozzle(1).bias.value - before.nozzle(1).bias.value - 0.029).abs() < 0.002
  expect after.nozzles[1..] == before.nozzles[1..]
}

test "a nozzle that's replaced in the line's first batch starts by its own bottles" {
  var records = gel_records()
  weigh(edit records, 1, 1, [203.5, 204.0, 204.5])
  note(edit records, 2, 1, :replaced)
  weigh(edit records, 3, 1, [211.5, 212.0, 212.5])

  known = learn(records)
  level = known.products["gel"].flow.plus(known.nozzle(1).bias).value
  expect (400.0 * level.exp() - 212.0).abs() < 0.05
}

test "a new nozzle is known no better than the old one that it was compared with" {
  var records = with_worn_nozzle()
  records.batches[2].product.name = "toner"
  for hour in [48, 50] {
    note(edit records, hour, 1, :replaced)
    weigh(edit records, hour + 1, 1, [203.5, 204.0, 204.5])
  }

  expect learn(records).nozzle(1).bias.variance >= Nozzle().bias.variance
}

test "a product's flow stays tied to the temperature that the old nozzle saw" {
  var records = gel_records()
  weigh(edit records, 1, 1, [203.5, 204.0, 204.5])
  note(edit records, 2, 1, :replaced)
  for hour in [3, 4] {
    weigh(edit records, hour, 1, [211.5, 212.0, 212.5], temperature: 35)
  }

  expect learn(records).products["gel"].temperature == 25.0
}

test "what nozzles showed of the temperature is kept when they're replaced and sampled again" {
  var records = gel_records()
  weigh_all(edit records, 1, _ => 204.0)
  weigh_all(edit records, 2, temperature: 30, _ => 208.1)
  before = learn(records).effect_of("gel").value

  for nozzle in 1..=12 { note(edit records, 3, nozzle, :replaced) }
  weigh_all(edit records, 4, _ => 200.0)
  expect before > 0.003 and (learn(records).effect_of("gel").value - before).abs() < 1e-5
}

// The first batch is gel at 204 g, the second is toner, and the third is gel that's 8% over.
fn with_odd_batch() -> Records {
  var records = gel_records()
  records.batches[1].product.name = "toner"
  weigh_all(edit records, 1, _ => 204.0)
  weigh_all(edit records, 25, _ => 204.0)
  for hour in [49, 51] { weigh_all(edit records, hour, _ => 220.0) }
  records
}

// Adds a sample at its place in time, whatever batch that day belongs to.
fn add_stray(edit records: Records, hour: Int, batch: Size, nozzle: NozzleNumber, grams: F64) {
  weigh(edit records, hour, nozzle, around(grams), batch: batch)
  records.samples.sort_by(sample => sample.time.moment)
}

test "an odd batch doesn't confirm itself when a row of another batch interrupts or follows it" {
  var records = with_odd_batch()
  records.batches[3].product.name = "toner"
  uninterrupted = learn(records).products["gel"]
  add_stray(edit records, each(50, 52), batch: each(0, 1, 3), nozzle: 5, grams: 204.0)

  gel = learn(records).products["gel"]
  expect gel.is_unsettled() and gel.batches == 2
  expect (gel.flow.value - uninterrupted.flow.value).abs() < 0.001
}

test "batches are taken as they ran, whatever their place in the sheet or one early row says" {
  var records = gel_records()
  for hour in [2, 3, 4] { weigh_all(edit records, hour, batch: 2, _ => 204.0) }
  for hour in [25, 26] { weigh_all(edit records, hour, _ => 220.0) }
  add_stray(edit records, 1, batch: 1, nozzle: 5, grams: 220.0)

  gel = learn(records).products["gel"]
  expect gel.is_unsettled() and 400.0 * gel.flow.value.exp() < 212.0
}

test "an old nozzle's bottles don't reach the new one, even in a batch that's learned from later" {
  var records = gel_records()
  for hour in [1, 2] { weigh_all(edit records, hour, _ => 204.0) }
  add_stray(edit records, 3, batch: 1, nozzle: 7, grams: 198.0)
  note(edit records, 4, 7, :replaced)
  weigh(edit records, 5, 7, [205.55, 206.05, 206.55])

  known = learn(records)
  expect gap(known) == "1.0" and known.nozzle(7).batches == 1
}

test "only the whole line can measure a new product if every nozzle is new" {
  var records = with_worn_nozzle()
  records.batches[2].product.name = "toner"
  for nozzle in 1..=12 { note(edit records, 30, nozzle, :replaced) }
  sampled = each(5, 6, 11, 12)
  for nozzle in 1..=sampled { weigh(edit records, 49, nozzle, [203.5, 204.0, 204.5]) }

  known = learn(records)
  expect known.products["toner"].is_learned == (sampled == 12)
  expect known.nozzles.count(nozzle => nozzle.is_learned) == if sampled == 12 { 12 } else { 0 }
}

type Place = Int where 1 <= it <= 4
type Offset = Int where -12 <= it <= 12
type Warmth = Int where 20 <= it <= 30
type BatchAt = Int where 0 <= it <= 3

type Event =
  | round(BatchAt, Offset, Warmth)
  | sample(BatchAt, Place, Offset, Warmth)
  | lone_bottle(BatchAt, Place, Offset)
  | work(Place, Action)

type Events = List<Event> where it.size <= 40

// Two products take turns. There's one event an hour, so batches interrupt each other freely.
fn records_of(events: [Event]) -> Records {
  var records = gel_records()
  for at in [1, 3] { records.batches[at].product.name = "toner" }
  for hour, event in events {
    match event {
      :round(batch, offset, warmth) => weigh_all(
        edit records,
        hour,
        Hundredths(warmth),
        batch,
        nozzle => 204.0 + F64(offset) + 0.2 * F64(nozzle),
      )
      :sample(batch, nozzle, offset, warmth) => {
        grams = [203.5 + F64(offset), 204.5 + F64(offset)]
        weigh(edit records, hour, nozzle, grams, temperature: Hundredths(warmth), batch: batch)
      }
      :lone_bottle(batch, nozzle, offset) =>
        weigh(edit records, hour, nozzle, [204.0 + F64(offset)], batch: batch)
      :work(nozzle, action) => note(edit records, hour, nozzle, action)
    }
  }

  records
}

// Adds a note at its place in time.
fn add_note(edit records: Records, hour: Int, nozzle: NozzleNumber, action: Action) {
  note(edit records, hour, nozzle, action)
  records.maintenance.sort_by(each => each.time.moment)
}

test "after any history, a replacement resets that nozzle and nothing else" (
  events: Events,
  replaced: Place,
) {
  var records = records_of(events)
  before = learn(records)

  // The other nozzles may be sampled for long after it.
  last_hour = events.find_last_where(event => match event {
    :round(_, _, _) => true
    :sample(_, nozzle, _, _) | :lone_bottle(_, nozzle, _) | :work(nozzle, _) => nozzle == replaced
  })

  add_note(edit records, last_hour else 0, replaced, :replaced)
  after = learn(records)
  expect after.products == before.products
  for number in 1..=12 {
    expect after.nozzle(number) == if number == replaced { Nozzle() } else { before.nozzle(number) }
  }
}

test "after any history, what a new nozzle delivers in that same batch moves no other estimate" (
  events: Events,
  replaced: Place,
  offset: Offset,
) {
  // The last batch is a new one, in which the old nozzle is sampled.
  var records = records_of(events)
  records.batches.push(records.batches[0])
  weigh(edit records, 96, replaced, [203.5, 204.5])
  weigh(edit records, 96, 12, [203.5, 204.5])
  note(edit records, 97, replaced, :replaced)
  before = learn(records)

  // A lone bottle says nothing about scatter, so it can't even change how the rest are weighed.
  weigh(edit records, 98, replaced, [204.0 + F64(offset)])
  after = learn(records)
  expect after.products == before.products
  expect after.nozzle(replaced).batches == 1
  for number in 1..=12 {
    if number != replaced { expect after.nozzle(number) == before.nozzle(number) }
  }
}

test "an inspection changes nothing, wherever it comes" (
  events: Events,
  inspected: Place,
  hour: u8,
) {
  var records = records_of(events)
  before = learn(records)
  add_note(edit records, Int(hour) % (events.size + 1), inspected, :inspected)
  expect learn(records) == before
}

test "each batch counts once, however the rows are mixed" (events: Events) {
  records = records_of(events)
  known = learn(records)
  for name, product in known.products {
    own = records.samples.filter(sample => records.batches[sample.batch].product.name == name)
    expect product.batches == Set.of(own.map(sample => sample.batch)).size
  }
}

// Whether the nozzle's latest sample still stands, and is over 3% from what the estimates expect.
// These batches all have a density of 1.
fn is_off_forecast(nozzle: NozzleNumber, records: Records, known: Knowledge) -> Bool {
  own = records.samples.filter(sample => sample.nozzle == nozzle)
  latest = own.max_by(sample => sample.time.moment) else return false
  for work in records.maintenance {
    is_later = work.time.moment >= latest.time.moment
    if work.nozzle == nozzle and work.action != :inspected and is_later { return false }
  }

  name = records.batches[latest.batch].product.name
  product = known.products[name]
  per_degree = known.effect_of(name).value.exp()
  forecast = F64(latest.setting) * product.flow.value.exp() * known.nozzle(nozzle).bias.value.exp()
    * per_degree.pow(F64(latest.temperature) - product.temperature)
  average = latest.weights.grams.sum(weight => F64(weight)) / F64(latest.weights.grams.size)
  not (0.97 * forecast <= average <= 1.03 * forecast)
}

fn check_remarks(events: [Event]) {
  records = records_of(events)
  known = learn(records)
  plan = start.plan(records.batches[0], records.plant, known)
  printed = report.starting_settings(plan, warnings.about_start(0, 25, records, known))
  for at, row in printed.lines().last_items(12) {
    is_unweighed = records.maintenance.any(
      work => work.nozzle == at + 1
        and work.action == :serviced
        and not records.samples.any(
          sample => sample.nozzle == at + 1 and sample.time.moment > work.time.moment
        )
    )

    // Any other remark comes first.
    nozzle = known.nozzles[at]
    is_unusual = nozzle.is_unsettled() or is_off_forecast(at + 1, records, known)
    is_plain = nozzle.is_learned and not is_unusual
    expect row.contains("not yet learned") == not nozzle.is_learned
    expect row.contains("was unusual") == (nozzle.is_learned and is_unusual)
    expect row.contains("serviced since") == (is_unweighed and is_plain)
    expect row.ends_with("weigh its first bottles") == (is_unweighed or not is_plain)
  }
}

test "after any history, a start has a remark while its nozzle is unusual or unweighed since a service" (
  events: Events,
) {
  check_remarks(events)
}

test "a latest sample that's within a milligram of the 3% is judged with nothing rounded" {
  check_remarks([
    :sample(3, 3, 10, 21),
    :lone_bottle(2, 4, 0),
    :lone_bottle(2, 4, -10),
    :sample(2, 4, 5, 25),
    :sample(1, 4, -12, 28),
    :lone_bottle(0, 4, 11),
    :lone_bottle(1, 4, 0),
    :round(2, 12, 28),
    :work(3, :replaced),
    :sample(1, 2, 7, 25),
    :sample(0, 2, 2, 20),
    :work(4, :serviced),
    :round(3, 7, 24),
    :round(1, -4, 20),
    :round(0, 10, 20),
    :lone_bottle(2, 3, 10),
    :work(2, :replaced),
    :round(0, 4, 30),
    :lone_bottle(3, 3, -9),
    :round(3, 5, 20),
    :lone_bottle(0, 3, 3),
    :lone_bottle(1, 1, 4),
    :sample(3, 4, 6, 20),
    :round(3, 5, 20),
  ])
}

// Counts the different nozzles that have such a sample of the gel.
fn nozzles_on_gel(records: Records, is_counted: fn(Sample) -> Bool) -> Size {
  own = records.samples.filter(sample => records.batches[sample.batch].product.name == "gel")
  Set.of(own.filter(is_counted).map(sample => sample.nozzle)).size
}

test "after any history, a start says so if few nozzles have been that warm or that cold" (
  events: Events,
) {
  records = records_of(events)
  known = learn(records)
  for degrees in 17..=33 {
    warm = nozzles_on_gel(records, sample => F64(sample.temperature) >= F64(degrees - 2))
    cold = nozzles_on_gel(records, sample => F64(sample.temperature) <= F64(degrees + 2))
    match warnings.about_start(0, Hundredths(degrees), records, known).product {
      some(:untried_product | :odd_last_batch | :unlearned_product) => {}
      some(:untried_warmth) => expect warm < 3
      some(:untried_cold) => expect warm >= 3 and cold < 3
      some(:doubtful_effect | :overhauled) | none => expect warm >= 3 and cold >= 3
    }
  }
}

test "after any history, a batch of one product leaves another's own effect as it was" (
  events: Events,
  offset: Offset,
  warmth: Warmth,
) {
  var records = records_of(events)
  before = learn(records).own_effect("toner")
  records.batches.push(records.batches[0])
  weigh_all(edit records, 96, _ => 204.0)
  weigh_all(edit records, 97, temperature: Hundredths(warmth), _ => 204.0 + F64(offset))
  expect learn(records).own_effect("toner") == before
}

test "after any history, a product has its own effect just if three nozzles spanned a degree" (
  events: Events,
) {
  records = records_of(events)
  spanning = nozzles_on_gel(records, sample => records.samples.any(other => {
    other.nozzle == sample.nozzle
      and records.batches[other.batch].product.name == "gel"
      and other.temperature >= sample.temperature + 1
  }))

  expect (learn(records).own_effect("gel") is not none) == (spanning >= 3)
}
