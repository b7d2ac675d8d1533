// A small contract and log, for the tests of single modules. A test sets only what it's about.
import ./apply { Outcome }
import ./contract { Contract }
import ./log_reader
import ./parser
import ./port_log { PortLog }

pub data Sample {
  allowance: Text = "10 hours",
  start: Text = "6 hours after notice",
  stop: Text = "at end of loading",
  clauses: Text = "",  // These follow the contract's six lines.
  rows: Text = "",     // These follow the log's header.
}

// The least that a contract can say. It has six lines.
pub const basic: Text = Sample {}.six_lines()

// With these rows, the clock runs for 12 hours, from 08:00 to 20:00.
pub const one_day = """
  notice,2027-02-04 02:00,
  loading,2027-02-04 09:00,2027-02-04 20:00
  """

fn Sample.six_lines(self) -> Text {
  """
    moments notice
    periods loading, rain
    clause 1: allow {@allowance}
    clause 2: start {@start}
    clause 3: stop {@stop}
    clause 4: demurrage USD 2,400 per day
    """
}

pub fn Sample.contract(self) -> Contract { parser.parse("{@six_lines()}\n{@clauses}") }

pub fn Sample.read(self) -> (Contract, PortLog) {
  contract = @contract()
  log = log_reader.parse("event,from,to\n{@rows}", contract.events)
  (contract, log)
}

pub fn Sample.outcome(self) -> Outcome {
  (contract, log) = @read()
  apply.apply(contract, log)
}
