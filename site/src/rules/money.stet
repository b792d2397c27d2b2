// Amounts of money, and the one way in which they are rounded.

pub type Money = Decimal(2)

// Rounds to the nearest cent, and half a cent goes up.
pub fn percent_of(percent: Int, amount: Money) -> Money {
  claim -50 < result.units * 100 - amount.units * percent <= 50

  Money.units((amount.units * percent + 50).floor_div(100))
}

pub fn dollars(amount: Money) -> Text {
  sign = if amount < 0 { "−" } else { "" }
  "{sign}${amount.abs().text().with_commas()}"
}

// Writes a change, which has a sign whichever way it goes.
pub fn signed_dollars(change: Money) -> Text {
  if change > 0 { "+{dollars(change)}" } else { dollars(change) }
}

expect percent_of(5, 100.10) == 5.01
expect percent_of(5, 100.09) == 5.00
expect dollars(1234.50) == "$1,234.50"
expect signed_dollars(0.05) == "+$0.05"
expect signed_dollars(-12.00) == "−$12.00"
