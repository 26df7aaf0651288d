// The tests of the whole command are in src/command, with a file for each subject. They reach it
// through these two functions, and command/line.tests builds their sheets.
import server/scenarios { CommandResult, run_command, write_file }
import ./sheet { Sheet }

// Runs the command on a new machine, whose folder `line` has these files.
pub fn run_on(files: Map<Sheet, Text>, arguments: Str) -> CommandResult {
  var outcome: CommandResult? = none
  scenarios.run(main, autostart: false, () => {
    for kind, contents in files { write_file("line/{kind.file_name}", contents) }
    outcome = run_command(arguments)
  })

  outcome else panic("the scene has run")
}

// Returns the advice without a machine, which is quicker, and whether a nozzle is out of reach.
pub fn advice_on(plant_records: Records, next: Text?) -> (Text, Bool) {
  outcome = advise(plant_records, next)
  (outcome.text, outcome.is_out_of_reach)
}

test "--at takes every temperature in its range, with a point or a comma" (celsius: Celsius) {
  for mark in [".", ","] {
    for typed in ["{celsius}", "{celsius}".without_trailing_zeros()] {
      expect Degrees.read(typed.replace(".", mark))?.celsius == celsius
    }
  }
}
