// Words the advice for an operator.
import printf
import unicode
import ./check { Check, Status, Verdict }
import ./dial { Goal }
import ./knowledge { Knowledge }
import ./records { Batch }
import ./start { Start }
import ./units { Celsius, Thousandths }
import ./warnings { Conflicts, NozzleWarning, ProductWarning, StartWarnings }

pub const no_current_batch = "Current batch: none has been sampled.\n"
pub const no_next_batch = "Next batch: none is planned. Add it at the end of batches.csv.\n"

table product_warning(warning: ProductWarning) -> Str {
  :untried_product   => "This product is new, so these are a guess. Weigh the first bottles."
  :odd_last_batch    => "This product's last batch was unusual, so weigh the first bottles."
  :unlearned_product => "This product hasn't been measured well yet, so weigh the first bottles."
  :untried_warmth    => "This product hasn't been measured this warm, so weigh the first bottles."
  :untried_cold      => "This product hasn't been measured this cold, so weigh the first bottles."
  :doubtful_effect   => "Little is known about this temperature, so weigh the first bottles."
  :overhauled        => "Most nozzles have been worked on since this product ran, so weigh the first bottles."
}

table nozzle_warning(warning: NozzleWarning) -> Str {
  :unlearned         => "not yet learned: weigh its first bottles"
  :unusual_sample    => "its last sample was unusual: weigh its first bottles"
  :unweighed_service => "serviced since it was last weighed: weigh its first bottles"
}

pub fn starting_settings(plan: Start, warned: StartWarnings) -> Text {
  batch = plan.batch
  var text = "Next batch: {title(batch)}, at {degrees(batch.temperature)}\n{target(plan.goal)}"
  text += record_warnings(warned.conflicts)
  if warned.product is some(warning) { text += "{product_warning(warning)}\n" }

  var rows: List<List<Text>> = [["Nozzle", "Setting", "Aims at"]]
  for at, setting in plan.settings {
    rows.push(
      if setting is some(chosen) {
        remark = if warned.nozzles[at] is some(warning) { nozzle_warning(warning) } else { "" }
        ["{at + 1}", "{chosen.setting}", grams(chosen.aim()), remark]
      } else {
        ["{at + 1}", "none", "", out_of_reach]
      }
    )
  }

  text + unicode.format_table(rows, [:right, :right, :right])
}

pub fn corrections(current: Check, conflicts: Conflicts) -> Text {
  goal = current.goal
  var rows: List<List<Text>> = [["Nozzle", "Setting", "Average", "Off by", "Normal", "Advice"]]
  for at, status in current.statuses { rows.push(status_row(at + 1, status, goal)) }
  "Current batch: {title(current.batch)}, last sampled {current.latest.time}\n{target(goal)}"
    + record_warnings(conflicts)
    + unicode.format_table(rows, [:right, :right, :right, :right, :right])
}

fn status_row(nozzle: Int, status: Status, goal: Goal) -> List<Text> {
  match status {
    :not_weighed => ["{nozzle}", "", "", "", "", "not weighed in this batch"]
    :maintained_since => ["{nozzle}", "", "", "", "", "weigh again: it has been worked on since"]
    :other_batch_since => ["{nozzle}", "", "", "", "", "weigh again: another batch has run since"]
    :judged(verdict) => {
      weight = verdict.fill.weight
      sign = if weight < goal.target() { "-" } else { "+" }
      off_by = "{sign}{grams((weight - goal.target()).abs())}"
      [
        "{nozzle}",
        "{verdict.fill.setting}",
        grams(weight),
        off_by,
        "±{grams(verdict.scatter)}",
        advice(verdict),
      ]
    }
  }
}

fn advice(verdict: Verdict) -> Text {
  var text: Text = match verdict.correction {
    :within_scatter => "leave"
    :nearest_step => "leave: one step less might be short"
    :out_of_reach => out_of_reach
    :change(to) => change(to)
  }

  if verdict.bottles_disagree { text += " (the bottles disagree, so weigh again)" }
  if verdict.is_setting_doubtful and verdict.correction is :change(_) {
    text += " (check that the dial was at {verdict.fill.setting})"
  }

  text
}

fn change(to: dial.Recommendation) -> Text {
  steps = to.setting - to.fill.setting
  if steps > 0 {
    remark = if steps > dial.small_change(to.fill.setting) {
      ", and find out why it's so short"
    } else {
      ""
    }

    return "RAISE to {to.setting} (+{steps}){remark}"
  }

  remark = if -steps == dial.small_change(to.fill.setting) { ", and weigh again" } else { "" }
  "LOWER to {to.setting} ({steps}){remark}"
}

// Lists the nozzles whose scatter calls for servicing.
pub fn servicing(known: Knowledge) -> Text {
  var lines = ""
  for at, nozzle in known.nozzles {
    if not nozzle.scatter.needs_service() { continue }
    lines += "Nozzle {at + 1} scatters {nozzle.scatter.ratio().to_fixed(1)} times as much as a typical one.\n"
  }

  if lines.is_empty() { "Servicing: none is called for.\n" } else { "Servicing:\n{lines}" }
}

// Shows what has been learned about each nozzle and each product.
pub fn estimates(known: Knowledge) -> Text {
  var nozzles: List<List<Text>> = [["Nozzle", "Bias", "Scatter", "Batches"]]
  for at, nozzle in known.nozzles {
    ratio = "{nozzle.scatter.ratio().to_fixed(1)}x"
    nozzles.push(["{at + 1}", signed_percent(nozzle.bias.value), ratio, "{nozzle.batches}"])
  }

  var products: List<List<Text>> = [["Product", "ml/step", "At", "Scatter", "Batches", "Per °C"]]
  for name, product in known.products {
    effect = known.effect_of(name)
    products.push([
      name,
      product.flow.value.exp().to_fixed(4),
      "{product.temperature.to_fixed(1)} °C",
      percent(product.scatter.variance().sqrt()),
      "{product.batches}",
      signed_percent(effect.value),
      if product.effect.is_own {
        "give or take {percent(effect.variance.sqrt())}"
      } else {
        "borrowed"
      },
    ])
  }

  [
    unicode.format_table(nozzles, [:right, :right, :right, :right]),
    unicode.format_table(products, [:left, :right, :right, :right, :right, :right]),
  ].join("\n")
}

fn percent(share: F64) -> Text { "{(100.0 * share).to_fixed(2)}%" }

// Words a difference between two logarithmic levels.
fn signed_percent(difference: F64) -> Text {
  size = percent((difference.exp() - 1.0).abs())
  if difference < 0.0 and size != "0.00%" { "-{size}" } else { "+{size}" }
}

const out_of_reach = "DON'T RUN: the top of the dial is short of the target"

fn title(batch: Batch) -> Text {
  printf.replace_control_chars("{batch.name}, {batch.product.name}")
}

fn target(goal: Goal) -> Text {
  label = "{short("{goal.label.amount}")} {goal.label.unit} + {short("{goal.margin}")}%"
  "Target: {grams(goal.target())} ({label}, density {short("{goal.density}")})\n"
}

fn record_warnings(conflicts: Conflicts) -> Text {
  density_warning(conflicts.density) + temperature_warning(conflicts.temperature)
}

fn density_warning(conflict: Batch?) -> Text {
  previous = conflict else return ""
  name = printf.replace_control_chars(previous.name)
  "Check the density: batch {name} of this product had {short("{previous.density}")}.\n"
}

fn temperature_warning(conflict: Batch?) -> Text {
  batch = conflict else return ""
  name = printf.replace_control_chars(batch.name)
  "Check the temperature: batch {name} of this product was sampled far from its planned "
    + "{degrees(batch.temperature)}.\n"
}

fn degrees(temperature: Celsius) -> Text { "{short("{temperature}")} °C" }

fn short(number: Str) -> Text { number.without_trailing_zeros() }

// Every weight is rounded the same way, so that an aim never shows as less than its target.
fn grams(weight: Thousandths) -> Text {
  hundredths = units.Hundredths.from_decimal(weight, :half_up) else panic("fewer places always fit")
  "{hundredths} g"
}
