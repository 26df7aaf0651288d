table contents_of(kind: Sheet) -> Str {
  :plant       => "margin_percent,dial_max,scale_step\n2,999,0.1\n"
  :products    => "product,label,unit,ml_per_step\nLoção,200,ml,0.5\n"
  :batches     => "batch,product,density,temperature\nB1,LOÇÃO,1.05,25\n"
  :samples     => "time,batch,nozzle,setting,temperature,weights\n2025-03-04 09:00,b1,2,400,25,214\n"
  :maintenance => "time,nozzle,action,note\n2025-03-04 12:00,7,replaced,worn seal\n"
}

fn read_with(changed: Sheet, extra_row: Str) -> Records {
  now = PlantTime.read("2025-06-01 00:00") else panic("that's a time")
  read(now.moment, kind => concat([
    contents_of(kind),
    if kind == changed { extra_row } else { "" },
  ]))
}

fn refusal(changed: Sheet, extra_row: Str) -> Text {
  _ = read_with(changed, extra_row) catch e {
    expect e.sheet == changed and e.line == 3
    return e.problem
  }

  "accepted"
}

test "names match whatever their case" {
  records = read_with(:plant, "")
  expect records.batches[records.samples[0].batch].product.name == "Loção"
  expect records.plant.goal(records.batches[0]).target() == 214.2
}

test "samples and notes are put in order of time" {
  samples = read_with(
    :samples,
    "2025-03-04 09:00,B1,1,400,25,214\n2025-03-04 08:00,B1,3,400,25,214",
  ).samples
  expect samples.map(sample => sample.nozzle) == [3, 1, 2]
  notes = read_with(:maintenance, "2025-03-01 08:00,1,serviced,").maintenance
  expect notes.map(note => note.nozzle) == [1, 7]
}

test "the plant has exactly one row of settings" {
  expect refusal(:plant, "3,999,0.1") == "there can be only one row of settings"
  expect read_plant("margin_percent,dial_max,scale_step\n") fails BadRecord { line: 2, .. }
}

test "a product or a batch that can't be right is refused" {
  expect refusal(:products, "loção,100,g,0.5") == "product loção is listed twice"
  expect refusal(:products, ",100,g,0.5") == "the product has no name"
  expect refusal(:products, "Gel,100,oz,0.5").starts_with("unit ")
  expect refusal(:batches, "b1,Loção,1,25") == "batch b1 is listed twice"
  expect refusal(:batches, ",Loção,1,25") == "the batch has no name"
  expect refusal(:batches, "B2,Gel,1,25") == "product Gel isn't in products.csv"
  expect refusal(:batches, "B2,Loção,1050,25") == "density must be 0.1 to 5"
}

test "a sample that can't be right is refused" {
  expect refusal(:samples, "2025-03-04 10:00,B9,1,400,25,214") == "batch B9 isn't in batches.csv"
  expect refusal(:samples, "2025-03-04 10:00,B1,13,400,25,214") == "nozzle must be 1 to 12"
  expect refusal(:samples, "2025-03-04 10:00,B1,1,400.5,25,214").starts_with("setting ")
  expect refusal(:samples, "2025-03-04 10:00,B1,1,1000,25,214")
    == "setting is above the top of the dial, which is 999"
  expect refusal(:samples, "2025-03-04 10:00,B1,1,400,250,214") == "temperature must be -20 to 150"
  expect refusal(:samples, "2025-03-04 10:00,B1,1,400,25,214 21.4")
    == "21.400 g can't be right for a target of 214.200 g"
  expect refusal(:samples, "2025-03-04 10:00,B1,1,400,25,2140")
    == "2140.000 g can't be right for a target of 214.200 g"
  expect refusal(:samples, "2025-03-04 09:00,B1,2,400,25,214")
    == "nozzle 2 already has a sample at 2025-03-04 09:00"
}

// Reads one more sample, with a second batch whose target is 408 g.
fn read_with_second_batch(sample: Str) -> List<Sample> {
  first = read_with(:batches, "B2,Loção,2,25")
  read_samples(concat([contents_of(:samples), sample]), first.plant, first.batches, Clock.now())
}

test "a weight may be from a fifth of its own batch's target to five times it" {
  expect read_with_second_batch("2025-03-04 10:00,B2,1,400,25,81.6 2040").size == 2
  expect read_with_second_batch(
    "2025-03-04 10:00,B2,1,400,25,{each("81.599", "2040.001")}"
  ) fails BadRecord { line: 3, .. }
}

test "a nozzle can't be sampled for two batches at once" {
  expect read_with_second_batch("2025-03-04 09:00,B2,2,400,25,408") fails BadRecord { line: 3, .. }
}

test "a time in the future is refused, with a day's grace" {
  expect refusal(:samples, "2052-03-04 10:00,B1,1,400,25,214")
    == "2052-03-04 10:00 is in the future"
  expect refusal(:maintenance, "2025-06-02 00:01,1,replaced,")
    == "2025-06-02 00:01 is in the future"
  expect refusal(:maintenance, "2025-06-02 00:00,1,replaced,") == "accepted"
}

test "an unknown action is refused, since it may have meant a replacement" {
  expect refusal(:maintenance, "2025-03-04 10:00,1,swapped,").starts_with("action ")
}

test "two batches can't be sampled at the same time, even on different nozzles" {
  expect read_with_second_batch("2025-03-04 09:00,B2,12,400,25,408") fails BadRecord { line: 3, .. }
}

type Minute = Int where 0 <= it <= 5
type Rows = List<(Minute, Bool)> where it.size <= 12

test "samples are accepted just when they leave no doubt which batch was running" (rows: Rows) {
  var text = ""
  for at, (minute, is_second) in rows {
    text += "2025-03-04 10:0{minute},B{if is_second { 2 } else { 1 }},{at + 1},400,25,300\n"
  }

  if rows.any(((minute, is_second)) => rows.has((minute, not is_second))) {
    expect read_with_second_batch(text) fails BadRecord { .. }
  } else {
    expect read_with_second_batch(text).size == 1 + rows.size
  }
}

// Returns the word with a capital wherever `capitals` has a bit set.
fn in_mixed_case(word: Str, capitals: u16) -> Text {
  var mixed = ""
  for at in 0..word.size {
    letter = word[at..at + 1]
    mixed += if ((capitals >> at) & 1) == 1 { letter.upper_ascii() } else { letter }
  }

  mixed
}

test "every action and every unit is read in any case" (action: Action, unit: Unit, capitals: u16) {
  note = "2025-03-05 10:00,1,{in_mixed_case(action.name, capitals)},"
  expect read_with(:maintenance, note).maintenance[1].action == action
  products = concat([contents_of(:products), "Gel,100,{in_mixed_case(unit.name, capitals)},0.5"])
  expect read_products(products)["gel"].label.unit == unit
}

test "refusing an action or a unit names every allowed word" {
  word = each("cleaned", "oz", "replace", "m l", "1", "", " ")
  of_action = refusal(:maintenance, "2025-03-04 10:00,1,{word},")
  expect Action.all.all(action => of_action.contains(" {action.name}"))
  of_unit = refusal(:products, "Gel,100,{word},0.5")
  expect Unit.all.all(unit => of_unit.words().has(unit.name))
}

// Reads a products.csv whose one product has this cell for its margin.
fn own_margin_of(cell: Str, separator: Str = ",") -> Percent? {
  rows = "product;label;margin_percent;unit;ml_per_step\nGel;200;{cell};g;1"
  read_products(rows.replace(";", separator))["gel"].own_margin
}

test "a product has no margin of its own with a blank cell, or no such column" {
  expect own_margin_of(each("", " ", "\"\""), each(",", ";")) is none
  expect read_products(contents_of(:products)).values()[0].own_margin is none
}

test "a product's margin is read with either decimal mark" (margin: Percent) {
  expect own_margin_of("{margin}") == margin
  expect own_margin_of("{margin}".replace(".", ","), ";") == margin
}

test "a product's margin is written as the plant's is" {
  separator = each(",", ";")
  cell = each("0", " 4 ", "3.25", "\"3,25\"", "100", "100.01", "-1", "2.125", "4.000", "4%", "-")
  rows = "margin_percent;dial_max;scale_step\n{cell};999;1".replace(";", separator)
  plant = read_plant(rows) catch BadRecord { problem, .. } {
    expect problem.starts_with("margin_percent ")
    _ = own_margin_of(cell, separator) catch e {
      expect e == BadRecord { sheet: :products, line: 2, problem }
      return
    }

    panic("only plant.csv refused it")
  }

  expect own_margin_of(cell, separator) == plant.margin_percent
}

test "the plant's margin can't be left out" {
  expect read_plant("dial_max,scale_step\n999,0.1\n") fails BadRecord { line: 1, .. }
  expect read_plant("margin_percent,dial_max,scale_step\n,999,0.1\n") fails BadRecord {
    line: 2,
    ..,
  }
}

// Reads the usual sheets, but with this margin for the lotion and these weights in its sample.
fn read_with_margin(cell: Str, weights: Str = "214") -> Records {
  read(Clock.now(), kind => concat([
    match kind {
      :products => "product,label,unit,ml_per_step,margin_percent\nLoção,200,ml,0.5,{cell}\n"
      :samples => contents_of(kind).replace(",214", ",{weights}")
      else => copy contents_of(kind)
    },
  ]))
}

test "a product's margin sets its target, but never below the plant's" {
  (cell, target) = each(
    ("", "214.200"),
    ("0", "214.200"),
    ("1.99", "214.200"),
    ("2", "214.200"),
    ("2.01", "214.221"),
    ("100", "420.000"),
  )
  records = read_with_margin(cell)
  expect "{records.plant.goal(records.batches[0]).target()}" == target
}

test "a weight is refused by the target that its product's margin sets" {
  expect read_with_margin("100", "84 2100").samples.size == 1
  expect read_with_margin("100", each("83.999", "2100.001")) fails BadRecord { sheet: :samples, .. }
}
