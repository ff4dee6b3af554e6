// Exact amounts of money, in any currency that has up to two decimal places.

// A difference between amounts, which may be negative.
pub type Money = Decimal(2)

// The limit comes from the arithmetic: it leaves room to add a month's worth of daily amounts in
// 64 bits.
pub type Amount = Money where 0 <= it <= 1_000_000_000_000_000

pub data TooLarge {}

pub TooLarge is Shown {
  fn text(self) -> LogLine { "a total is above 1,000,000,000,000,000.00" }
}

pub fn add(a: Amount, b: Amount) -> Amount { Amount.of(a + b) else fail TooLarge {} }

expect add(0.10, 0.20) == 0.30
expect add(1_000_000_000_000_000, 0.01) fails TooLarge {}
