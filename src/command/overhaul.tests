// The warning that most nozzles have been worked on since a product ran.
import random
import server/scenarios
import ../records { Action }
import ./line { Sheets, batches_of, round, rounds_to, tight_weights, work_on }
import ./printed { advised, alike, usual_target }

// A and B take turns for six batches. Then the first `short` nozzles fill three batches of A 5%
// short, and B is planned.
fn after_work(short: Int, maintenance: List<Text>) -> Sheets {
  var samples = rounds_to(6)
  for batch in 7..=9 {
    samples += round(batch, "193.6 194.0 194.4")[..short] + round(batch)[short..]
  }

  Sheets { batches: batches_of("A B A B A B A A A B"), samples, maintenance }
}

const overhauled =
  "Most nozzles have been worked on since this product ran, so weigh the first bottles."

fn corrections_with_short(short: Int) -> Text {
  var text = """
    Current batch: L9, A, last sampled 2025-01-09 08:00
    {usual_target}
    Nozzle  Setting   Average    Off by   Normal  Advice
    {alike(1, short, "      510  194.00 g  -10.00 g  ±0.86 g  RAISE to 537 (+27), and find out why it's so short")}
    """

  if short < 12 {
    text += "\n{alike(short + 1, 12, "      510  204.00 g   +0.00 g  ±0.86 g  leave")}"
  }

  text
}

test "a product that hasn't run since the whole line was serviced gets a warning" with scenarios {
  expected = """
    Next batch: L10, B, at 25 °C
    {usual_target}
    {overhauled}
    Nozzle  Setting   Aims at
    {alike(1, 12, "      511  204.40 g")}

    {corrections_with_short(12)}
    """

  expect after_work(12, work_on(1, 12, "serviced", "06 09:00")).run() == advised(expected)
}

test "ten nozzles make an overhaul, even if most of them were replaced" with scenarios {
  expected = """
    Next batch: L10, B, at 25 °C
    {usual_target}
    {overhauled}
    Nozzle  Setting   Aims at
    {alike(1, 7, "      537  204.32 g")}
    {alike(8, 10, "      537  204.33 g")}
    {alike(11, 12, "      510  204.03 g")}

    {corrections_with_short(10)}
    """

  work = work_on(1, 7, "replaced", "06 09:00") + work_on(8, 10, "serviced", "06 09:00")
  expect after_work(10, work).run() == advised(expected)
}

test "nine nozzles make no overhaul, and a margin below the plant's gives the plant's target"
    with scenarios {
  expected = """
    Next batch: L10, B, at 25 °C
    {usual_target}
    Nozzle  Setting   Aims at
         1      537  204.37 g
    {alike(2, 9, "      537  204.34 g")}
    {alike(10, 12, "      510  204.04 g")}

    {corrections_with_short(9)}
    """

  work = work_on(1, 9, "serviced", "06 09:00")
    + work_on(10, 12, "inspected", "06 09:00")
    + work_on(1, 1, "serviced", "06 10:00")
  var sheets = after_work(9, work)
  sheets.add_margins(["", "1"])
  expect sheets.run() == advised(expected)
}

test "a start tells of an overhaul just when ten nozzles were worked on, and one was serviced" {
  var rng = random.new(each(0..400))

  // A's latest sample is at 09:00, in the batch that's listed first.
  var sheets = Sheets {
    batches: batches_of("A A B A") + ["L5,A,1,35"],
    samples: round(2, tight_weights, 500, time: "07:00", day: 1)
      + round(1, tight_weights, 500, time: "09:00")[..1]
      + round(3, tight_weights, 500, time: "11:00", day: 1),
  }

  usual_action = ["replaced", "serviced"][rng.below(2)]
  var worked_on = Set<Int>(), new_on_b = Set<Int>(), has_service = false
  for row in 0..10 + rng.below(8) {
    action = if rng.below(8) == 0 { Action.all[rng.below(3)].name } else { usual_action }
    time = if rng.below(8) == 0 { "08:59" } else { ["09:00", "10:00", "12:00"][rng.below(3)] }
    sheets.maintenance.push("2025-01-01 {time},{1 + row % 12},{action},")
    if action == "replaced" and time != "12:00" { _ = new_on_b.add(row % 12) }
    if action == "inspected" or time == "08:59" { continue }
    _ = worked_on.add(row % 12)
    if action == "serviced" { has_service = true }
  }

  // Twelve new nozzles on B set a new standard, and the warning about that comes first.
  expected = if new_on_b.size == 12 {
    "This product hasn't been measured well yet"
  } else if worked_on.size >= 10 and has_service {
    overhauled
  } else {
    "Nozzle"
  }

  at_usual_warmth = sheets.sections("L4")
  expect at_usual_warmth[0].lines()[2].starts_with(expected)
  expect not at_usual_warmth[1].contains(overhauled)

  // Any other warning about the product takes its place.
  when_warm = sheets.sections("L5")[0]
  expect when_warm.count("first bottles.") == 1 and not when_warm.contains(overhauled)
}
