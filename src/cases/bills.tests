// What's owed, and the bills that can't be worked out.
import server/scenarios { run_command }
import ./helpers {
  contract_allowing, expect_refusal, expect_statement, mixed_rates, rain_clauses, with_files,
}

test "a quick ship earns despatch, and one that's just on time pays nothing" with scenarios {
  (end, owed) = each(
    (
      "2027-03-01 07:00",
      "The owner owes USD 13,500.00 in despatch, for 36:00 at USD 9,000.00 per day (clause 11).",
    ),
    (
      "2027-03-02 19:00",
      "The owner owes USD 375.00 in despatch, for 1:00 at USD 9,000.00 per day (clause 11).",
    ),
    ("2027-03-02 20:00", "Nothing is owed."),
  )

  log = "event,from,to\nnotice,2027-03-01 02:00,\nloading,2027-03-01 03:00,{end}\n"
  with_files(rain_clauses, log, () => {
    expect run_command("contract log").stdout.lines().last() == owed
  })
}

test "the summary gives the time over or saved, at the contract's own rate" with scenarios {
  (end, balance, owed) = each(
    (
      "19:31",
      "Time over        1:31 (0d 01h 31m)",
      "The charterer owes SGD 1,896.59 in demurrage, for 1:31 at SGD 1,250.50 per hour (clause 4).",
    ),
    ("18:00", "Time saved       0:00 (0d 00h 00m)", "Nothing is owed."),
    (
      "15:53",
      "Time saved    2:07 (0d 02h 07m)",
      "The owner owes EUR 381.00 in despatch, for 2:07 at EUR 3.00 per minute (clause 5).",
    ),
  )

  log = "event,from,to\nnotice,2027-03-01 08:00,\nloading,2027-03-01 09:00,2027-03-01 {end}\n"
  with_files(mixed_rates, log, () => {
    expect run_command("contract log").stdout.ends_with("\n{balance}\n\n{owed}\n")
  })
}

test "a clock that never starts is blamed on the contract" with scenarios {
  expect_refusal(
    mixed_rates,
    "event,from,to\n",
    "contract:4: the clock never starts: clause 2 doesn't apply, because the log has no 'notice'",
  )
}

test "an amount that's too large is blamed on the contract" with scenarios {
  expect_refusal(
    mixed_rates.replace("1,250.50", "9,000,000,000,000,000"),
    "event,from,to\nnotice,2027-03-01 08:00,\nloading,2027-03-01 09:00,2027-03-03 09:00\n",
    "contract: the amount owed is too large",
  )
}

test "a ship that finishes before the clock starts saves its whole allowance" with scenarios {
  contract = contract_allowing("36 hours", [`clause 21 "Despatch": despatch SGD 375.25 per hour`])
  log = """
    event,from,to
    notice,2027-03-01 02:00,
    loading,2027-03-01 03:00,2027-03-01 07:00
    """
  statement = """
    From                  To                    Length  Counted  Total  Verdict      Clause
    Mon 2027-03-01 02:00  Mon 2027-03-01 07:00    5:00        -         not started  6 Notice

    Clock starts  Mon 2027-03-01 08:00  6 Notice
    Clock stops   Mon 2027-03-01 07:00  7 Completion
    Time allowed  36:00 (1d 12h 00m)    5 Laytime
    Time counted  0:00 (0d 00h 00m)
    Time saved    36:00 (1d 12h 00m)

    Note: the clock stops before it's due to start, so no time counts.

    The owner owes SGD 13,509.00 in despatch, for 36:00 at SGD 375.25 per hour (clause 21).
    """
  expect_statement(contract, log, statement)
}

test "a clock that never stops is blamed on the contract" with scenarios {
  expect_refusal(
    contract_allowing("36 hours", []),
    "event,from,to\nnotice,2027-03-01 02:00,\n",
    "contract:5: the clock never stops: clause 7 doesn't apply, because the log has no 'loading'",
  )
}
