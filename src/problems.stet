// The reasons why a case's facts are refused, and the words for each.
must only panic explicitly

import time { Date, YearMonth }

pub type OrderList = old_orders | new_orders

// Says which order a refusal is about. An old order and a new one may have the same date.
pub data OrderId { list: OrderList, from: Date }

pub OrderId is Shown {
  fn text(self) -> LogLine {
    match @list {
      :old_orders => "the old order of {@from}"
      :new_orders => "the new order of {@from}"
    }
  }
}

pub type Problem =
  | no_children
  | repeated_child(Text)
  | support_ends_before_start(Text)
  | unknown_child(Text)
  | orders_on_same_date(Date)
  | empty_covers(OrderId)
  | repeated_in_covers(order: OrderId, child: Text)
  | covers_on_per_child(OrderId)
  | missing_covers(order: OrderId, child: Text)
  | repeated_id(Text)
  | after_statement(Text)
  | waiver_after_statement
  | marked_payment(Text)
  | marked_before_change(id: Text, effective_date: Date)
  | opening_not_before_through(YearMonth)
  | change_before_opening(effective_date: Date, opening: YearMonth)
  | receipt_before_opening(Text)
  | certified_after_statement(YearMonth)
  | certified_before_opening(YearMonth)
  | repeated_certified_month(YearMonth)

pub Problem is Shown {
  fn text(self) -> LogLine {
    match self {
      :no_children => "the case has no children"
      :repeated_child(name) => "two children are named {name}"
      :support_ends_before_start(name) => "support for {name} ends before it starts"
      :unknown_child(name) => "an order names {name}, who isn't one of the children"
      :orders_on_same_date(date) => "two old orders, or two new orders, start on {date}"
      :empty_covers(order) => "{order} covers no children"
      :repeated_in_covers(order, child) => "{order} names {child} twice in covers"
      :covers_on_per_child(order) => "{order} is per_child, so it can't have covers"
      :missing_covers(order, child) => {
        "support for {child} starts after {order}, so give `covers` to say whom that order is for"
      }
      :repeated_id(id) => "two payments or expenses have the id {id}"
      :after_statement(id) => "{id} is dated after the statement's last month"
      :waiver_after_statement => "no_extra_interest_through is after the statement's last month"
      :marked_payment(id) => "{id} is a payment, so it can't be approved_with_change"
      :marked_before_change(id, date) => {
        "{id} is approved_with_change, but its month is before the change takes effect on {date}"
      }
      :opening_not_before_through(month) => {
        "the opening balance is for {month}, which isn't before the statement's last month"
      }
      :change_before_opening(date, month) => {
        "the change takes effect on {date}, so an earlier balance is needed than that of {month}"
      }
      :receipt_before_opening(id) => {
        "{id} is dated in or before the opening balance's month, so it would count twice"
      }
      :certified_after_statement(month) => {
        "the certified balance for {month} is after the statement's last month"
      }
      :certified_before_opening(month) => {
        "the certified balance for {month} is in or before the opening balance's month"
      }
      :repeated_certified_month(month) => "two certified balances are for {month}"
    }
  }
}
