// Works out when the change takes effect, and which orders set the support on each day.
part of cases

// The date that the earliest new order gives.
pub fn Case.requested_date(self) -> Date {
  claim every order in @new_orders { result <= order.from }
  claim any order in @new_orders { result == order.from }

  first = @new_orders.min_by(order => order.from) else panic("there's always a new order")
  first.from
}

// The earliest date that the local rules let a change reach, or none if there's no such limit.
fn Case.earliest_permitted(self) -> Date? {
  match @rules.backdating {
    :unlimited => none
    :months_before_filing(months) => @filed.plus_months(-months)
  }
}

// The local rules let a change reach this day. The limit falls on the same day of the month as the
// filing, or on the last day of a month that's too short to have it.
spec fn Case.may_reach(self, day: Date) -> Bool {
  :months_before_filing(limit) = @rules.backdating else return true
  months_back = (@filed.year - day.year) * 12 + @filed.month - day.month
  is_last_day = day.day == time.days_in_month(day.year, day.month)
  months_back < limit or (months_back == limit and (day.day >= @filed.day or is_last_day))
}

// A new order has begun by this day, and the local rules let it reach that far back.
pub spec fn Case.is_changed_on(self, day: Date) -> Bool {
  @may_reach(day) and any order in @new_orders { order.from <= day }
}

// The requested date, moved forward if the local rules don't reach that far back.
pub fn Case.effective_date(self) -> Date {
  // It's neither a day early nor a day late.
  claim every day: Date { (day >= result) == @is_changed_on(day) }

  claim result >= @requested_date()
  claim if @rules.backdating is :months_before_filing(months) {
    (@filed.year - result.year) * 12 + @filed.month - result.month <= months
  }

  claim if @rules.backdating == :months_before_filing(0) { result >= @filed }

  requested = @requested_date()
  if @earliest_permitted() is some(limit) and limit > requested { limit } else { requested }
}

// A month's support in cents, as the old orders alone would have it.
pub spec fn Case.old_support(self, month: YearMonth) -> Int {
  prorated(month, @rules.proration, day => cents_on(@old_orders, @children, day))
}

// A month's support in cents after the change. Each day that it doesn't reach keeps the old amount.
pub spec fn Case.revised_support(self, month: YearMonth) -> Int {
  prorated(month, @rules.proration, day => @revised_cents_on(day))
}

pub spec fn Case.revised_cents_on(self, day: Date) -> Int {
  cents_on(if @is_changed_on(day) { @new_orders } else { @old_orders }, @children, day)
}

// The old orders up to the effective date, and the new ones from then on.
pub fn Case.revised_orders(self) -> List<Order> {
  claim every day: Date { cents_on(result, @children, day) == @revised_cents_on(day) }
  claim every month: YearMonth {
    prorated(month, @rules.proration, day => cents_on(result, @children, day))
      == @revised_support(month)
  }

  effective = @effective_date()
  first = orders.in_force(@new_orders, effective) else panic("a new order has begun by then")
  var revised = @old_orders.filter(order => order.from < effective)
  revised.push(Order { ..first, from: effective })
  revised += @new_orders.filter(order => order.from > effective)
  prove every day: Date { cents_on(revised, @children, day) == @revised_cents_on(day) } by {
    orders.spliced(@old_orders, @new_orders, Order { ..first, from: effective }, day)
  }

  revised
}
