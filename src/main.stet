// laytime [--deductions] CONTRACT LOG
//
// This is the only module that reads or prints. The rest take text and return values.
import cli
import io
import system
import ./apply
import ./log_reader
import ./mistake { Mistake }
import ./parser
import ./statement

// Runs a contract's clauses over a ship's port log, and prints which time counts and what is owed.
data Options {
  contract: cli.File,  // the contract's clauses
  log: cli.File,       // the port log, as CSV with the columns event, from and to
  deductions: Bool,    // add a table of the time that each excuse and count clause took off
}

Options is cli.Cli { contract as "CONTRACT", log as "LOG" }

type Failure = mistake(Text) | read_failed(Text) | write_failed(Text)

fn read(file: Path) -> Text {
  io.read_text(file) catch e { fail Failure.read_failed("{e}") }
}

fn located(mistake: Mistake, file: Path) -> Failure {
  place = if mistake.line is some(line) { "{file}:{line}" } else { "{file}" }
  :mistake("{place}: {mistake.message}")
}

fn run(options: Options) {
  contract_file = options.contract.path()
  log_file = options.log.path()
  contract_text = read(contract_file)
  log_text = read(log_file)

  contract = parser.parse(contract_text) catch e { fail located(e, contract_file) }
  log = log_reader.parse(log_text, contract.events) catch e { fail located(e, log_file) }
  outcome = apply.apply(contract, log) catch e { fail located(e, contract_file) }

  output = statement.as_text(contract, log, outcome, with_deductions: options.deductions)
  io.with_stdout(printer => printer(output)) catch e {
    fail Failure.write_failed("the statement is incomplete: {e.text()}")
  }
}

// Prints the message on standard error, with any control characters escaped, and returns the code.
fn report_error(exit_code: u8, message: Str) -> u8 {
  io.report(exit_code, "laytime: {system.unquoted_line(message)}")
}

pub fn main() -> u8 {
  options = cli.read<Options>("laytime") catch e { return cli.report(e) }
  run(options) catch failure {
    return match failure {
      :mistake(message) => report_error(1, message)
      :read_failed(message) => report_error(2, message)
      :write_failed(message) => report_error(3, message)
    }
  }

  0
}
