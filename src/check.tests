import random
import ./fixtures { around, gel_records, note, weigh, weigh_all }
import ./history
import ./records { Action }

// Every nozzle has been on the 204 g target at 400 steps, with a scatter of about 0.6 g.
fn steady() -> Records {
  var records = gel_records()
  for hour in 1..6 { weigh_all(edit records, hour, _ => 204.0) }
  records
}

// Goes by what the records teach, unless it's given other estimates.
fn statuses_of(records: Records, known: Knowledge? = none) -> List<Status> {
  current_batch(records, known else history.learn(records))?.statuses
    else panic("there are samples")
}

fn verdict_on(records: Records, nozzle: NozzleNumber) -> Verdict {
  :judged(verdict) = statuses_of(records)[nozzle - 1] else panic("it was sampled")
  verdict
}

fn advice(records: Records, nozzle: NozzleNumber = 1) -> Text {
  match statuses_of(records)[nozzle - 1] {
    :not_weighed => "not weighed"
    :maintained_since => "maintained"
    :other_batch_since => "other batch"
    :judged(verdict) => {
      action = match verdict.correction {
        :change(to) => "{to.setting}"
        :within_scatter => "within_scatter"
        :nearest_step => "nearest_step"
        :out_of_reach => "out_of_reach"
      }

      if verdict.bottles_disagree { "{action}, disagree" } else { action }
    }
  }
}

fn advice_after(grams: [F64]) -> Text {
  var records = steady()
  weigh(edit records, 7, 1, grams)
  advice(records)
}

test "with no samples, no batch is running" {
  expect current_batch(gel_records(), Knowledge()) is none
}

test "more bottles can show a smaller difference" {
  expect advice_after([202.7]) == "within_scatter"
  expect advice_after([202.5, 202.7, 202.9]) == "403"
}

test "no number of bottles makes a difference within one bottle's scatter count" {
  expect advice_after(List.filled_by(100, at => if at % 2 == 0 { 203.1 } else { 204.1 }))
    == "within_scatter"
}

test "one wild bottle causes no correction" {
  expect advice_after([204.0, 204.1, each(140.0, 240.0)]) == "within_scatter, disagree"
}

test "bottles are said to disagree only when they scatter about three times as much as usual" {
  expect advice_after([202.6, 204.0, 205.4]) == "within_scatter"
  expect advice_after([201.0, 204.0, 207.0]) == "within_scatter, disagree"
}

test "bottles that are all far short are corrected, even if they disagree" {
  expect advice_after([150.0, 160.0, 170.0]) == "510, disagree"
}

test "only a nozzle's latest sample is judged" {
  var records = steady()
  weigh(edit records, 7, 1, [199.8, 200.0, 200.2])
  expect advice(records) == "408"
  weigh(edit records, 8, 1, [203.8, 204.0, 204.2], setting: 408)
  expect advice(records) == "within_scatter"
}

test "an earlier batch's samples aren't judged" {
  var records = steady()
  weigh(edit records, 25, 2, [204.0])
  expect advice(records, nozzle: 1) == "not weighed"
}

test "a nozzle that has been worked on isn't corrected for its old bottles" {
  var records = steady()
  weigh(edit records, 7, 1, [199.8, 200.0, 200.2])
  note(edit records, 8, 1, :inspected)
  expect advice(records) == "408"
  note(edit records, 9, 1, each(:replaced, :serviced))
  expect advice(records) == "maintained" and advice(records, nozzle: 2) == "within_scatter"
}

test "a drop between lone bottles isn't excused as scatter, however many nozzles show it" {
  var records = gel_records()
  nozzles = each(1, 2, 12)
  for nozzle in 1..=nozzles { weigh(edit records, 1, nozzle, [204.0]) }
  for nozzle in 1..=nozzles { weigh(edit records, 2, nozzle, [194.0 + 0.1 * F64(nozzle)]) }
  expect advice(records) == "421"
}

test "a drop in the whole line isn't held against a nozzle that was reweighed or replaced" {
  var records = gel_records()
  is_replaced = each(false, true)
  for hour in [1, 5, 9, 13, 17] {
    for nozzle in 1..=12 {
      grams = (if hour < 13 { 204.0 } else { 194.0 }) + 0.1 * F64(nozzle * hour % 3)
      weigh(edit records, hour, nozzle, [grams])
    }

    if hour != 1 { continue }
    if is_replaced {
      note(edit records, 2, 1, :replaced)
    } else {
      weigh(edit records, 2, 1, [204.1])
    }
  }

  expect history.learn(records).nozzle(1).scatter.ratio() < 1.2
}

test "normal scatter goes by that nozzle, this batch's product and the number of bottles" {
  // A foamy product came first, and nozzle 9 is loose on both.
  var records = gel_records()
  records.batches[0].product.name = "foam"
  for hour in [1, 2, 3, 25, 26, 27] {
    for nozzle in 1..=12 {
      spread = (if hour < 24 { 2.0 } else { 0.5 }) * (if nozzle == 9 { 3.0 } else { 1.0 })
      weigh(edit records, hour, nozzle, [204.0 - spread, 204.0, 204.0 + spread])
    }
  }

  known = history.learn(records)
  (bottles, deviations) = each((1, 3.0), (4, 1.5), (9, 1.0), (36, 1.0))
  for nozzle in 1..=12 { weigh(edit records, 28, nozzle, List.filled(bottles, 204.0)) }
  for at, status in statuses_of(records, known) {
    :judged(verdict) = status else panic("every nozzle was sampled")
    ratio = max(1.0, known.nozzles[at].scatter.ratio())
    expected = deviations * 204.0 * known.products["gel"].scatter.variance().sqrt() * ratio
    expect 0.0 <= F64(verdict.scatter) - expected < 0.001
    expect (ratio > 1.3) == (at + 1 == 9)
  }
}

test "a sample's own deviation counts, if it's larger than the usual one" {
  var records = steady()
  weigh(edit records, 7, 1, [198.0, 198.0, 198.0, 206.0])
  expect verdict_on(records, 1).scatter == 6
}

test "a wild bottle on a new product doesn't excuse another nozzle's shortfall, or itself" {
  var records = steady()
  records.batches[1].product.name = "toner"
  weigh(edit records, 25, 1, [150.0, 150.0, 204.0])
  weigh(edit records, 25, 2, [197.0])
  expect advice(records, nozzle: 2) == "415"
  expect advice(records, nozzle: 1) == "within_scatter, disagree"
}

test "a shortfall that only the sample's own deviation excuses asks for a reweigh" {
  expect advice_after([200.2, 202.4]) == "within_scatter, disagree"
}

type Tenths = Int where 1000 <= it <= 3000
type Bottles = List<Tenths> where 1 <= it.size <= 4

fn grams_of(bottles: [Tenths]) -> List<F64> { bottles.map(tenths => F64(tenths) / 10.0) }

// A product that's new has nothing but this batch to tell its scatter by.
fn before_second_batch(is_new_product: Bool) -> Records {
  var records = steady()
  if is_new_product { records.batches[1].product.name = "toner" }
  records
}

test "whatever one sample weighs, another nozzle that's 4% short is raised" (
  bottles: Bottles,
  is_new_product: Bool,
) {
  var records = before_second_batch(is_new_product)
  weigh(edit records, 25, 1, grams_of(bottles))
  weigh(edit records, 25, 2, [195.8])
  expect advice(records, nozzle: 2) == "417"
}

test "two bottles that are well short are raised or weighed again, however they differ" {
  is_new_product = each(false, true)
  var records = before_second_batch(is_new_product)
  average = (if is_new_product { 195.8 } else { 201.5 }) - F64(each(0..10))
  spread = 0.3 * F64(each(0..60))
  weigh(edit records, 25, 1, [average - spread, average + spread])
  expect advice(records) != "within_scatter"
}

test "each sample's setting is compared with the start at that sample's own temperature" {
  // The gel gives 1% more for each degree, and the dial stays at 400 whatever the temperature.
  var records = gel_records()
  for hour, degrees in [20, 30] {
    grams = 204.0 * F64(1.01).powi(degrees - 25)
    weigh_all(edit records, hour, temperature: units.Hundredths(degrees), _ => grams)
  }

  records.batches[1].temperature = each(18, 25, 33)

  // Nozzle 1's would be the right setting for that weight at 25 degrees.
  weigh(edit records, 25, 1, around(220.9), setting: 433, temperature: 33)
  weigh(edit records, 25, 2, around(220.9), temperature: 33)
  for nozzle in 3..=12 {
    weigh(edit records, 25, nozzle, around(190.3), temperature: 18)
  }

  for at, status in statuses_of(records) {
    expect status is :judged(verdict) and verdict.is_setting_doubtful == (at == 0)
  }
}

test "a setting is far from the start only beyond both 5% and one step, with nothing rounded" {
  // Each sample calls for a setting that's just at the limit, and a milligram takes it past.
  (setting, start_setting, nudge) =
    each((525, 500, -0.001), (475, 500, 0.001), (11, 10, -0.001), (9, 10, 0.001))
  var records = gel_records()
  weigh(edit records, 1, 1, [204.0, 204.0, 204.0], setting)
  weigh(edit records, 2, 1, [204.0, 204.0, 204.0 + nudge], setting)
  goal = records.plant.goal(records.batches[0])
  expect records.samples.map(sample => is_far_from(sample, start_setting, goal)) == [false, true]
}

// Returns from two to five bottles that are evenly spaced, this many grams apart.
fn bottles_around(edit rng: random.Rng, average: F64, apart: F64) -> List<F64> {
  count = 2 + rng.below(4)
  List.filled_by(count, at => average + apart * (F64(at) - F64(count - 1) / 2.0))
}

test "with two steady nozzles sampled, reweighing erratic ones changes no advice for a short one" {
  var rng = random.new(each(0..500))
  var records =
    copy [gel_records(), before_second_batch(true), before_second_batch(false)][rng.below(3)]
  steady_count = 2 + rng.below([2, 10][rng.below(2)])
  erratic_count = 1 + rng.below(min(steady_count - 1, 12 - steady_count))

  // A steady nozzle may have one bottle, which shows no scatter, or several samples.
  shortfall = 0.5 + 9.0 * rng.float()
  for nozzle in 1..=steady_count {
    average = if nozzle == 1 { 204.0 - shortfall } else { 204.0 }
    if erratic_count == 1 and rng.below(4) == 0 {
      weigh(edit records, 24, nozzle, [average])
      continue
    }

    for hour in 24..25 + rng.below(3) {
      weigh(edit records, hour, nozzle, bottles_around(edit rng, average, 0.1 + 0.4 * rng.float()))
    }
  }

  records.samples.sort_by(sample => sample.time.moment)
  var first: Verdict? = none
  for hour in 27..48 {
    for nozzle in 13 - erratic_count..=12 {
      weigh(edit records, hour, nozzle, bottles_around(edit rng, 204.0, 4.0 + 6.0 * rng.float()))
    }

    verdict = verdict_on(records, 1)
    before = first else verdict
    expect verdict.scatter == before.scatter and verdict.correction == before.correction
    first = before

    // A service needn't cure it.
    if rng.below(5) == 0 {
      note(edit records, hour, 12, [Action.serviced, :replaced][rng.below(2)])
    }
  }
}

test "however much a nozzle scatters, reweighing it doesn't hide a shortfall of 1.2 g in two others" {
  var records = before_second_batch(is_new_product: each(false, true))
  apart = each(0.6, 0.7, 0.8, 1.0, 1.5, 3.0)
  for nozzle in 1..=2 { weigh(edit records, 24, nozzle, [202.4, 202.8, 203.2]) }
  for hour in 24..48 {
    weigh(edit records, hour, 9, [204.0 - apart, 204.0, 204.0 + apart])
    expect advice(records, nozzle: 1) == "403" and advice(records, nozzle: 2) == "403"
  }
}

test "watching an erratic nozzle for many batches doesn't hide two steady ones' shortfall" {
  var records = gel_records()
  records.batches = List.filled(21, records.batches[0])
  (reweighs, has_company) = (each(1, 5), each(false, true))
  for batch in 0..=20 {
    is_full = batch is 0 | 20
    if is_full { weigh(edit records, 24 * batch, 1, [202.1, 202.5, 202.9]) }
    if is_full or has_company { weigh(edit records, 24 * batch, 2, [203.6, 204.0, 204.4]) }
    for hour in 0..reweighs {
      weigh(edit records, 24 * batch + hour, 9, [198.0, 204.0, 210.0])
    }
  }

  known = history.learn(records)
  expect advice(records) == "403" and known.nozzle(9).scatter.needs_service()
}

test "reweighing the only nozzle that shows any scatter doesn't hide a single bottle's shortfall" {
  var records = gel_records()
  apart = each(0.6, 1.0, 1.5, 3.0)
  for nozzle in 1..=each(2, 11) { weigh(edit records, 1, nozzle, [200.2]) }
  first: List<F64> = each([205.1, 204.5, 204.8], [210.0])
  weigh(edit records, 1, 12, first)
  if each(false, true) { note(edit records, 1, 12, :serviced) }
  for hour in 2..12 {
    weigh(edit records, hour, 12, [204.0 - apart, 204.0, 204.0 + apart])
    expect advice(records) == "408"
  }
}
