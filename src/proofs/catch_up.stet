// Lemmas that show why a binary search finds the smallest installment.
part of catch_up

// Neither part of this debt is negative, or above the other debt's.
spec fn Owing.is_within(self, other: Owing) -> Bool {
  0 <= @arrears <= other.arrears and 0 <= @interest <= other.interest
}

// Paying more each month never leaves more owing.
proof fn more_leaves_less(
  debt: Owing,
  less: Int,
  more: Int,
  supports: [Int],
  priority: Priority,
  rate: Rate,
) {
  require debt.arrears >= 0, debt.interest >= 0, less <= more
  require every support in supports { support >= 0 }
  claim debt.after_months(supports, more, priority, rate)
    .is_within(debt.after_months(supports, less, priority, rate))

  last = supports.last() else return
  earlier = supports[..supports.size - 1]
  more_leaves_less(debt, less, more, earlier, priority, rate)
  small = debt.after_months(earlier, more, priority, rate)
  large = debt.after_months(earlier, less, priority, rate)
  month_keeps_order(small, large, less, more, last, priority, rate)
}

proof fn month_keeps_order(
  small: Owing,
  large: Owing,
  less: Int,
  more: Int,
  support: Int,
  priority: Priority,
  rate: Rate,
) {
  require small.is_within(large), less <= more, support >= 0
  claim small.after_month(support, more, priority, rate)
    .is_within(large.after_month(support, less, priority, rate))
}

proof fn support_alone_never_clears(debt: Owing, supports: [Int], priority: Priority, rate: Rate) {
  require debt.arrears >= 0, debt.interest >= 0, every support in supports { support >= 0 }

  spec left = debt.after_months(supports, 0, priority, rate)
  claim left.arrears >= 0 and left.interest >= 0
  claim left.arrears + left.interest >= debt.arrears + debt.interest

  if supports.size > 0 {
    support_alone_never_clears(debt, supports[..supports.size - 1], priority, rate)
  }
}

// A debt that's gone doesn't come back.
proof fn stays_cleared(
  debt: Balance,
  extra: Int,
  supports: [Int],
  months: Int,
  priority: Priority,
  rate: Rate,
) {
  require extra >= 0, 0 <= months <= supports.size, every support in supports { support >= 0 }
  claim if clears(extra, debt, supports[..months], priority, rate) {
    clears(extra, debt, supports, priority, rate)
  }

  if months < supports.size {
    stays_cleared(debt, extra, supports[..supports.size - 1], months, priority, rate)
  }
}
