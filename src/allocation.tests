const owed = Debts { current: 500, arrears: 300, interest: 20 }

test "a short payment runs out at the end of the priority list" {
  expect allocate(600, owed, [:current, :arrears, :interest])
    == Split { paid: Debts { current: 500, arrears: 100 }, surplus: 0 }
  expect allocate(600, owed, [:current, :interest, :arrears])
    == Split { paid: Debts { current: 500, interest: 20, arrears: 80 }, surplus: 0 }
  expect allocate(600, owed, [:interest, :arrears, :current])
    == Split { paid: Debts { interest: 20, arrears: 300, current: 280 }, surplus: 0 }
}

test "what no debt needs is a surplus" {
  expect allocate(820.01, owed, [:arrears, :current, :interest])
    == Split { paid: owed, surplus: 0.01 }
}

test "a priority list names each debt once" {
  expect Priority.of([:current, :arrears]) is none
  expect Priority.of([:current, :arrears, :arrears]) is none
  expect Priority.of([:current, :arrears, :interest, :current]) is none
}
