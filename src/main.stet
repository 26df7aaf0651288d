// filler FOLDER
//
// Reads a filling line's records, and prints advice for its operator. It changes no file.
import cli
import io
import system
import unicode
import ./check
import ./history
import ./records { Batch, Records }
import ./report
import ./sheet { BadRecord }
import ./start { WildForecast }
import ./units { Celsius, Hundredths }
import ./warnings

// Advises on a twelve-nozzle filler's settings, from its records.
data Options {
  // has plant.csv, products.csv, batches.csv, samples.csv and maintenance.csv
  folder: cli.File,
  next: Text?,      // give starting settings for this batch, in place of the next one listed
  at: Degrees?,     // start that batch at this temperature in °C, in place of the one listed
  estimates: Bool,  // print what has been learned, in place of the advice
}
  where at is none or not estimates, "--at doesn't go with --estimates",
    next is none or not estimates, "--next doesn't go with --estimates"

Options is cli.Cli {
  folder as "FOLDER", next as "--next BATCH", at as "--at DEGREES"
}

// A temperature as it's typed, with a decimal point or a decimal comma.
data Degrees { celsius: Celsius }

Degrees is Shown, FromText {
  misfit = "must be from -20 to 150, with up to two decimals"

  fn text(self) -> Text { "{@celsius}" }

  fn read(text: Str) -> Degrees? {
    number = text.replace(",", ".")

    // Hundredths would also accept an exponent, and further decimals if they were zeros.
    if not number.bytes.all(byte => byte is '0'..='9' | '.' | '-' | '+') { return none }
    if number.cut('.') is (_, some(decimals)) and decimals.size > 2 { return none }
    Degrees { celsius: try Celsius.of(try Hundredths.read(number)) }
  }
}

data NoSuchBatch { name: Text }

data Outcome { text: Text, is_out_of_reach: Bool }

fn batch_to_start(plant_records: Records, name: Text?) -> Batch? {
  wanted = name else return start.next_batch(plant_records)
  plant_records.batches.first_where(
    batch => unicode.name_key(batch.name) == unicode.name_key(wanted)
  ) else fail NoSuchBatch { name: wanted }
}

fn advise(plant_records: Records, next: Text?, temperature: Celsius? = none) -> Outcome {
  proved require records.is_in_order(plant_records.samples)

  known = history.learn(plant_records)
  var sections = List<Text>(), is_out_of_reach = false
  if batch_to_start(plant_records, next) is some(batch) {
    as_started = Batch { ..batch, temperature: temperature else batch.temperature }
    plan = start.plan(as_started, plant_records.plant, known)
    at = plant_records.batches.find(batch) else panic("it came from that list")
    warned = warnings.about_start(at, as_started.temperature, plant_records, known)
    sections.push(report.starting_settings(plan, warned))
    if plan.settings.any(setting => setting is none) { is_out_of_reach = true }
  } else {
    sections.push(report.no_next_batch)
  }

  if check.current_batch(plant_records, known) is some(current) {
    conflicts = warnings.conflicts_with(current.latest.batch, plant_records)
    sections.push(report.corrections(current, conflicts))
    if current.statuses.any(
      status => status is :judged(verdict) and verdict.correction is :out_of_reach
    ) {
      is_out_of_reach = true
    }
  } else {
    sections.push(report.no_current_batch)
  }

  sections.push(report.servicing(known))
  Outcome { text: sections.join("\n"), is_out_of_reach }
}

fn run(options: Options) -> Outcome {
  folder = options.folder.path()
  plant_records = records.read(Clock.now(), kind => io.read("{folder}/{kind.file_name}"))
  if options.estimates {
    return Outcome { text: report.estimates(history.learn(plant_records)), is_out_of_reach: false }
  }

  advise(plant_records, options.next, options.at?.celsius)
}

fn complain(exit_code: u8, message: Str) -> u8 {
  io.report(exit_code, "filler: {system.unquoted_line(message)}")
}

fn main() -> u8 {
  options = cli.read<Options>("filler") catch e { return cli.report(e) }
  outcome = run(options) catch e {
    return complain(2, match e {
      io.Error(reason) => "{reason}"
      BadRecord(bad) => "{bad.sheet.file_name}, line {bad.line}: {bad.problem}"
      NoSuchBatch(missing) => "batch {missing.name} isn't in batches.csv"
      WildForecast(_) =>
        "the forecast is beyond any real weight. Check the temperatures and ml_per_step"
    })
  }

  io.write_stdout(outcome.text) catch e { return complain(3, "the output is incomplete: {e}") }
  if outcome.is_out_of_reach { 1 } else { 0 }
}
