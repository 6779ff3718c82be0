// What the command prints, and exits with, when it gives no plan.
import server/scenarios { CommandResult }

pub fn refused(exit_code: u8, message: Str) -> CommandResult {
  CommandResult { exit_code, stderr: "dispatch: {message}\n" }
}

pub fn unknown_column(name: Str) -> CommandResult {
  refused(
    2,
    "prices.csv: the column {name} is unknown: rename it, or leave it out with --ignore-column",
  )
}

pub fn line_break(line: Int) -> CommandResult {
  refused(2, "prices.csv: line {line}: a cell holds a line break, so a quote may have joined rows")
}

fn out_of_step(line: Int, fault: Str) -> CommandResult {
  refused(
    2,
    "prices.csv: line {line}: the time is {fault} (--no-time-check makes any times labels)",
  )
}

pub fn not_real(line: Int) -> CommandResult {
  out_of_step(line, "not a real time, such as 09:00 or 2027-01-06 09:00, though another row's is")
}

pub fn another_kind(line: Int) -> CommandResult {
  out_of_step(line, "of another kind than the first row's: it adds or lacks a date or an offset")
}

pub fn wrong_distance(line: Int, minutes: Int) -> CommandResult {
  out_of_step(line, "the wrong distance from the row above, for --minutes {minutes}")
}

pub fn not_a_number(line: Int) -> CommandResult {
  out_of_step(line, "not digits alone, though the first row's is, so this row may be a total")
}
