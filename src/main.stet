// The command, which replays a journal and prints what the library says about it.
import cli
import io
import system
import time { Date }
import ./journal { Snapshot }
import ./report
import ./territory { Country, ProductLine, Territory }

// Says which distributors have kept their exclusive rights, from a journal of entries.
type Command =
  // show each right's standing and periods on a date
  | report(journal: cli.File, date: Date)
  // say whether a second distributor may be appointed, and exit with 1 if not
  | may_appoint(journal: cli.File, date: Date, country: Country, product_line: ProductLine)

Command is cli.Cli

fn load(file: cli.File, date: Date) -> Snapshot {
  journal.snapshot(io.read_text(file.path()), date)
}

// Returns the exit code.
fn run(command: Command) -> u8 {
  match command {
    :report(file, date) => {
      io.write_stdout(report.rights(load(file, date).book))
      0
    }
    :may_appoint(file, date, country, product_line) => {
      loaded = load(file, date)
      territory = Territory(country, product_line)
      answer = loaded.book.appointment(territory)
      io.write_stdout(report.appointment(loaded.book, answer, loaded.next_grant(territory)))
      if answer is :blocked(_) { 1 } else { 0 }
    }
  }
}

fn main() -> u8 {
  command = cli.read<Command>("exclusivity") catch e { return cli.report(e) }
  run(command) catch failure {
    message = match failure {
      journal.BadLine(bad) => "line {bad.number}: {bad.message}"
      io.Error(e) => "{e}"
    }

    io.report(2, "exclusivity: {system.unquoted_line(message)}")
  }
}
