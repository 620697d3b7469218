// Runs the command for this folder's cases, and reads its answers.
import server/scenarios { CommandResult, run_command }
import ../main { with_journal }
import ../printout { squeeze }
import ./entries

// Runs a scene on the journal of a right that was 20 short for 2025, with more entries after it.
pub fn with_entries(more: [Text], scene: fn()) {
  with_journal(entries.short_by_20() + more.join(""), scene)
}

pub fn report_on(day: Str) -> List<Text> {
  reported = run_command("report journal {day}")
  expect reported.stderr == "" and reported.exit_code == 0
  squeeze(reported.stdout)
}

pub fn standing_on(day: Str) -> Text { report_on(day)[1] }

pub type Column =
  | target
  | unsupplied
  | lowered_to
  | carried_in
  | shipped
  | returned
  | shortfall
  | surplus

// Returns a column's figures for each year that has a target, one right after another.
pub fn figures_on(day: Str, column: Column) -> Text {
  report_on(day)
    .filter(row => row.cut(' ').0.ends_with("-12-31"))
    .map(row => Text(row.words().list()[2 + Int(column)].trim_suffix(".00")))
    .join(" ")
}

// Expects that the journal is refused at a line, which is its last unless one is given. It's asked
// about as of its first day, and as of that line's.
pub fn expect_refusal(more: [Text], reason: Str, line: Int? = none) {
  journal = entries.short_by_20() + more.join("")
  lines = journal.lines()
  number = line else lines.size
  with_entries(more, () => {
    for day in ["2025-01-01", entries.date_of(lines[number - 1])] {
      expect run_command("report journal {day}")
        == CommandResult { exit_code: 2, stderr: "exclusivity: line {number}: {reason}\n" }
    }
  })
}
