const minute = 60

fn daily(amount: Money) -> Rate { Rate { currency: "USD", amount, per: 1440 } }

test "an overrun is charged pro rata" {
  expect settle((4320 + 90) * minute, 4320 * minute, daily(18_000), daily(9000))
    == :demurrage(Charge { seconds: 90 * minute, rate: daily(18_000), amount: 1125 })
}

test "time saved is only paid for if the contract has despatch" {
  expect settle(4319 * minute, 4320 * minute, daily(18_000), daily(9000))
    == :despatch(Charge { seconds: minute, rate: daily(9000), amount: 6.25 })
  expect settle(4319 * minute, 4320 * minute, daily(18_000), none) == :nothing_owed
}

test "a second over or under is priced" {
  expect settle(minute + 1, minute, daily(18_000), daily(9000))
    == :demurrage(Charge { seconds: 1, rate: daily(18_000), amount: 0.21 })
  expect settle(minute - 1, minute, daily(18_000), daily(9000))
    == :despatch(Charge { seconds: 1, rate: daily(9000), amount: 0.10 })
}

test "using exactly the allowance costs nothing" {
  expect settle(4320 * minute, 4320 * minute, daily(18_000), daily(9000)) == :nothing_owed
}

test "half a cent rounds up, and less rounds down" {
  expect charge_for(720 * minute, daily(0.01)).amount == 0.01
  expect charge_for(720 * minute - 1, daily(0.01)).amount == 0
}

test "an amount that doesn't fit is refused" {
  expect settle(2880 * minute, 0, daily(Money.units(Int.max_value())), none) fails AmountTooLarge {}
}
