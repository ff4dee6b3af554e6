// Helpers that the tests share, to read the parts of a case's result.
import ./cases { Case }
import ./ledger { Balance, Statement }
import ./money { Amount }
import ./recalculation { recalculate }

pub fn old_account(case: Case) -> List<Statement> {
  recalculate(case).months.map(row => row.original)
}

pub fn new_account(case: Case) -> List<Statement> {
  recalculate(case).months.map(row => row.revised)
}

pub fn supports(account: [Statement]) -> List<Amount> { account.map(each => each.support) }

pub fn closings(account: [Statement]) -> List<Balance> { account.map(each => each.closing) }

pub fn final_balance(account: [Statement]) -> Balance { account[account.size - 1].closing }

// Each deduction's month and amount.
pub fn deductions(case: Case) -> List<Text> {
  :recovery(plan) = recalculate(case).schedule else panic("there's no credit to recover")
  plan.deductions.map(each => "{each.month} {each.deducted}")
}

// Each installment's month, and what it adds to the support.
pub fn installments(case: Case) -> List<Text> {
  :catch_up(plan) = recalculate(case).schedule else panic("there's no debt to catch up on")
  plan.installments.map(each => "{each.month} {each.extra}")
}
