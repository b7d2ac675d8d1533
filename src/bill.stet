// What's owed for the time that a ship used.
import ./calendar { Length, Seconds, in_seconds }

pub type Money = Decimal(2)

// An amount for each `per` minutes, and pro rata for fewer.
pub data Rate { currency: Text, amount: Money, per: Length } where amount >= 0 and per > 0

pub data Charge { seconds: Seconds, rate: Rate, amount: Money }

// The charterer pays demurrage for an overrun. Some contracts have the owner pay despatch for time
// that's saved.
pub type Bill = demurrage(Charge) | despatch(Charge) | nothing_owed

pub data AmountTooLarge {}

// The amount is the exact price of the seconds, to the nearest cent, with half a cent rounded up.
pub spec fn is_priced(charge: Charge, seconds: Int, rate: Rate) -> Bool {
  per = 60 * rate.per
  excess = charge.amount.units * per - rate.amount.units * seconds
  charge.seconds == seconds and charge.rate == rate and -per < 2 * excess <= per
}

fn charge_for(seconds: Seconds, rate: Rate) -> Charge {
  amount = rate.amount.mul_div(seconds, in_seconds(rate.per), :half_up) else fail AmountTooLarge {}
  Charge { seconds, rate, amount }
}

pub fn settle(counted: Seconds, allowance: Seconds, demurrage: Rate, despatch: Rate?) -> Bill {
  claim if succeeds {
    match result {
      :demurrage(charge) =>
        counted > allowance and is_priced(charge, counted - allowance, demurrage)
      :despatch(charge) => counted < allowance
        and despatch is some(rate)
        and is_priced(charge, allowance - counted, rate)
      :nothing_owed => counted == allowance or (counted < allowance and despatch is none)
    }
  }

  // Nobody is ever sent a negative bill.
  claim if succeeds and result is :demurrage(charge) | :despatch(charge) { charge.amount >= 0 }

  // It only fails if the exact amount has more cents than an Int can hold.
  claim if fails {
    if counted > allowance {
      is_too_large(counted - allowance, demurrage)
    } else {
      despatch is some(rate) and is_too_large(allowance - counted, rate)
    }
  }

  if counted > allowance {
    return :demurrage(charge_for(counted - allowance, demurrage))
  }

  if counted < allowance and despatch is some(rate) {
    return :despatch(charge_for(allowance - counted, rate))
  }

  :nothing_owed
}

pub spec fn is_too_large(seconds: Int, rate: Rate) -> Bool {
  rate.amount.units * seconds > Int.max_value() * 60 * rate.per
}
