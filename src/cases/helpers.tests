// Helpers for the tests that run the real main on a simulated machine, where its files are named
// "contract" and "log".
import server/scenarios { CommandResult, run_command, write_file }
import ../main

const rain_clauses_bytes: [u8] = embed "../../examples/rain.clauses"
const rain_log_bytes: [u8] = embed "../../examples/rain.csv"

// README.md's first example.
pub const rain_clauses: Text = rain_clauses_bytes.utf8_lossy()
pub const rain_log: Text = rain_log_bytes.utf8_lossy()

// Each rate has its own currency and unit, and the clock runs from 08:00 to the end of loading.
pub const mixed_rates = """
  moments notice
  periods loading
  clause 1: allow 10 hours
  clause 2: start at notice
  clause 3: stop at end of loading
  clause 4: demurrage SGD 1,250.50 per hour
  clause 5: despatch eur 3 per minute
  """

// Returns the contract that most cases share, with a case's own clauses from line 6 on.
pub fn contract_allowing(
  allowance: Str,
  clauses: [Str],
  start: Str = "6 hours after notice",
  demurrage: Str = "USD 18,000 per day",
) -> Text {
  """
    moments notice
    periods loading, rain, swell, storm, crane-down, breakdown, shifting, strike
    clause 5 "Laytime": allow {allowance}
    clause 6 "Notice": start {start}
    clause 7 "Completion": stop at end of loading
    {clauses.join("\n")}
    clause 20 "Demurrage": demurrage {demurrage}
    """
}

pub fn with_files(contract: [u8], log: [u8], scene: fn()) {
  scenarios.run(main.main, autostart: false, () => {
    write_file("contract", contract)
    write_file("log", log)
    scene()
  })
}

pub fn expect_statement(contract: Str, log: Str, statement: Str, options: Str = "") {
  with_files(contract, log, () => {
    expect run_command("{options} contract log") == CommandResult { stdout: "{statement}\n" }
  })
}

// Checks the statement for a log under the first example's clauses, below their title.
pub fn expect_rain_statement(log: Str, statement: Str, options: Str = "") {
  title = "MV Straits Pioneer, loading at Singapore"
  expect_statement(rain_clauses, log, "{title}\n\n{statement}", options)
}

// Checks the statement with the option on either side of the files, and that without the option it
// only lacks the table.
pub fn expect_deductions(contract: Str, log: Str, above: Str, deductions: Str, below: Str) {
  with_files(contract, log, () => {
    expected = CommandResult { stdout: "{above}\n\n{deductions}\n\n{below}\n" }
    expect run_command("--deductions contract log") == expected
    expect run_command("contract log --deductions") == expected
    expect run_command("contract log") == CommandResult { stdout: "{above}\n\n{below}\n" }
  })
}

pub fn expect_refusal(contract: Str, log: Str, message: Str) {
  with_files(contract, log, () => {
    expect run_command("contract log")
      == CommandResult { exit_code: 1, stderr: "laytime: {message}\n" }
  })
}
