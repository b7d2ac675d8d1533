fn daily(amount: Money) -> Rate { Rate { currency: "USD", amount, per: 1440 } }

test "an overrun is charged pro rata" {
  expect settle(4320 + 90, 4320, daily(18_000), daily(9000))
    == :demurrage(Charge { minutes: 90, rate: daily(18_000), amount: 1125 })
}

test "time saved is only paid for if the contract has despatch" {
  expect settle(4319, 4320, daily(18_000), daily(9000))
    == :despatch(Charge { minutes: 1, rate: daily(9000), amount: 6.25 })
  expect settle(4319, 4320, daily(18_000), none) == :nothing_owed
}

test "using exactly the allowance costs nothing" {
  expect settle(4320, 4320, daily(18_000), daily(9000)) == :nothing_owed
}

test "half a cent rounds up, and less rounds down" {
  expect charge_for(720, daily(0.01)).amount == 0.01
  expect charge_for(719, daily(0.01)).amount == 0
}

test "an amount that doesn't fit is refused" {
  expect settle(2880, 0, daily(Money.units(Int.max_value())), none) fails AmountTooLarge {}
}
