import ./fixtures { gel_records, note, weigh, weigh_all }
import ./knowledge { Nozzle }
import ./units { NozzleNumber }

// Two batches, in which nozzle 7 gives 3% less than the others, and scatters widely.
fn with_worn_nozzle() -> Records {
  var records = gel_records()
  for hour in [1, 25] {
    weigh_all(edit records, hour, nozzle => if nozzle == 7 { 198.0 } else { 204.0 })
    weigh(edit records, hour + 1, 7, [195.0, 198.0, 201.0])
  }

  records
}

// Returns how much more nozzle 7 gives than nozzle 1, in percent.
fn gap(known: Knowledge) -> Text {
  (100.0 * (known.nozzle(7).bias.value - known.nozzle(1).bias.value)).to_fixed(1)
}

test "a replacement resets that nozzle and nothing else" {
  var records = with_worn_nozzle()
  before = learn(records)
  replaced: NozzleNumber = each(1..=12)
  note(edit records, 30, replaced, :replaced)
  after = learn(records)

  expect after.products == before.products and after.temperature_effect == before.temperature_effect
  for number in 1..=12 {
    expect after.nozzle(number) == if number == replaced { Nozzle() } else { before.nozzle(number) }
  }
}

test "servicing clears a nozzle's scatter and keeps its bias, and an inspection changes nothing" {
  var records = with_worn_nozzle()
  before = learn(records)
  expect before.nozzle(7).scatter.needs_service() and gap(before) == "-3.0"

  note(edit records, 30, 7, :inspected)
  expect learn(records).nozzles == before.nozzles

  note(edit records, 31, 7, :serviced)
  after = learn(records)
  expect not after.nozzle(7).scatter.needs_service() and gap(after) == "-3.0"
}

test "a sample at the very time of a replacement belongs to the old nozzle" {
  var records = with_worn_nozzle()
  note(edit records, 26, 7, :replaced)
  expect learn(records).nozzle(7) == Nozzle()
}

test "a new nozzle is learned from its own bottles, in the same batch or the next" {
  var records = with_worn_nozzle()
  note(edit records, 26, 7, :replaced)
  note(edit records, 27, 7, :inspected)
  weigh_all(edit records, each(28, 49), nozzle => if nozzle == 7 { 206.05 } else { 204.0 })

  known = learn(records)
  expect gap(known) == "1.0" and known.nozzle(7).batches == 1
  expect not known.nozzle(7).scatter.needs_service()
}

test "a new nozzle that's sampled alone is compared with the product's history" {
  var records = with_worn_nozzle()
  note(edit records, 30, 7, :replaced)
  weigh(edit records, 49, 7, [205.55, 206.05, 206.55])
  expect gap(learn(records)) == "1.0"
}
