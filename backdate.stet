// Recalculates child support after an order is changed retroactively.
pub module

must only panic explicitly

import ./src/allocation
import ./src/calendar
import ./src/cases
import ./src/catch_up
import ./src/checks
import ./src/comparison
import ./src/ledger
import ./src/money
import ./src/orders
import ./src/problems
import ./src/recalculation
import ./src/recovery
import ./src/warnings

// Compares the old account with the new one, and plans how to catch up or to use the credit.
pub fn recalculate(case: Case) -> Recalculation fails Problem | MissingAmount | TooLarge {
  // So all that's claimed in src/recalculation.stet holds for a caller.
  claim same as recalculation.recalculate

  recalculation.recalculate(case)
}

// Money
pub type Money = money.Money
pub type Amount = money.Amount

// The facts of a case
pub type Case = cases.Case
pub type Child = orders.Child
pub type Order = orders.Order
pub type NewOrders = cases.NewOrders
pub type Terms = orders.Terms
pub type Entry = cases.Entry
pub type CertifiedBalance = cases.CertifiedBalance

// The local rules
pub type Rules = cases.Rules
pub type Backdating = cases.Backdating
pub type MonthsBack = cases.MonthsBack
pub type Proration = orders.Proration
pub type Priority = allocation.Priority
pub type Debt = allocation.Debt
pub type Rate = ledger.Rate
pub type CatchUpRules = cases.CatchUpRules
pub type RecoveryRules = cases.RecoveryRules
pub type Months = calendar.Months

// The month-by-month comparison
pub type Recalculation = recalculation.Recalculation
pub type Row = comparison.Row
pub type Statement = ledger.Statement
pub type Balance = ledger.Balance
pub type Application = ledger.Application
pub type Receipt = ledger.Receipt
pub type Source = ledger.Source
pub type Split = allocation.Split
pub type Debts = allocation.Debts

// The old account against the certified balances
pub type Check = checks.Check

// What to check against the ruling
pub type Warning = warnings.Warning
pub type ChildLeftOut = warnings.ChildLeftOut
pub type EndsBeforeChange = warnings.EndsBeforeChange
pub type OldOrderReplaced = warnings.OldOrderReplaced
pub type BelowMinimum = warnings.BelowMinimum

// The schedule
pub type Schedule = recalculation.Schedule
pub type CatchUpSchedule = catch_up.Schedule
pub type Installment = catch_up.Installment
pub type RecoverySchedule = recovery.Schedule
pub type Deduction = recovery.Deduction

// Why a case is refused
pub type Problem = problems.Problem
pub type OrderId = problems.OrderId
pub type OrderList = problems.OrderList
pub type MissingAmount = orders.MissingAmount
pub type TooLarge = money.TooLarge
