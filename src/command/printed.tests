// What the tests in this folder expect the command to print.
import server/scenarios { CommandResult }

pub const usual_target = "Target: 204.00 g (200 g + 2%, density 1)"
pub const unusual = "its last sample was unusual: weigh its first bottles"

// Returns a table's rows for a run of nozzles that all read the same.
pub fn alike(first: Int, last: Int, rest: Str) -> Text {
  List.filled_by(last - first + 1, at => "{"{first + at}".pad_start(6)}{rest}").join("\n")
}

// Takes the starts and the corrections.
pub fn advised(text: Str, servicing: Str = "Servicing: none is called for.") -> CommandResult {
  CommandResult { exit_code: 0, stdout: "{text}\n\n{servicing}\n" }
}

pub fn refused(message: Str) -> CommandResult {
  CommandResult { exit_code: 2, stderr: "filler: {message}\n" }
}

// Reads a printed setting or nozzle number.
pub fn whole(word: Str) -> Int {
  word.trim_suffix(",").to_int() else panic("{word} isn't a number")
}
