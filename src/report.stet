// Words the advice for an operator.
import printf
import unicode
import ./dial { Goal }
import ./knowledge { Knowledge }
import ./records { Batch }
import ./start { Start }
import ./units { Thousandths }

pub const no_next_batch = "Next batch: none is planned. Add it at the end of batches.csv.\n"

pub fn starting_settings(plan: Start, goal: Goal, known: Knowledge) -> Text {
  batch = plan.batch
  var text = "Next batch: {title(batch)}, at {short("{batch.temperature}")} °C\n{target(goal)}"
  text += match plan.basis {
    :learned => ""
    :untried_temperature => "Little is known about this temperature, so weigh the first bottles.\n"
    :untried_product => "This product is new, so these are a guess. Weigh the first bottles.\n"
  }

  var rows: List<List<Text>> = [["Nozzle", "Setting", "Aims at"]]
  for at, setting in plan.settings {
    rows.push(
      if setting is some(chosen) {
        remark = if known.nozzles[at].batches == 0 {
          "not yet learned: weigh its first bottles"
        } else {
          ""
        }

        ["{at + 1}", "{chosen.setting}", grams(chosen.aim()), remark]
      } else {
        ["{at + 1}", "none", "", out_of_reach]
      }
    )
  }

  text + unicode.format_table(rows, [:right, :right, :right])
}

const out_of_reach = "DON'T RUN: the top of the dial is short of the target"

fn title(batch: Batch) -> Text {
  printf.replace_control_chars("{batch.name}, {batch.product.name}")
}

fn target(goal: Goal) -> Text {
  label = "{short("{goal.label.amount}")} {goal.label.unit} + {short("{goal.margin}")}%"
  "Target: {grams(goal.target())} ({label}, density {short("{goal.density}")})\n"
}

fn short(number: Str) -> Text { number.without_trailing_zeros() }

// Every weight is rounded the same way, so that an aim never shows as less than its target.
fn grams(weight: Thousandths) -> Text {
  hundredths = units.Hundredths.from_decimal(weight, :half_up) else panic("fewer places always fit")
  "{hundredths} g"
}
