import ./variance { Tolerance }

fn accounts_with(ordered: Count, received: Count) -> Accounts {
  var accounts = Accounts {}
  accounts.receive(accounts.open(ordered), received)
  accounts
}

// Bills the first account at its price of 1.00 each.
fn charge(quantity: Size) -> Charge {
  Charge { account: 0, quantity, amount: Amount(quantity), price: Price { cents: 100, per: 1 } }
}

const exact = Tolerances {}

// Bills the charges if they pass, as a Ledger does when nothing else holds their invoice.
fn Accounts.settle(edit self, charges: [Charge], tolerances: Tolerances) -> Judgment {
  judgment = @judge(charges, tolerances)
  if judgment.passes { @bill(charges) }
  judgment
}

test "goods that cleared one invoice don't clear another" {
  var accounts = accounts_with(100, 60)
  expect accounts.settle([charge(60)], exact).passes
  expect not accounts.settle([charge(1)], exact).passes

  accounts.receive(0, 40)
  entry = accounts.settle([charge(40)], exact).entries[0]
  expect (entry.start(), entry.end()) == (60, 100)
}

test "two lines of one invoice don't share goods, and a held invoice takes none" {
  var accounts = accounts_with(100, 60)
  expect not accounts.settle([charge(40), charge(40)], exact).passes
  expect accounts.settle([charge(40), charge(20)], exact).passes
}

test "goods that arrived but weren't ordered aren't paid for" {
  var accounts = accounts_with(100, 120)
  expect not accounts.settle([charge(101)], exact).passes
  expect not accounts.settle([Charge { ..charge(1), account: none }], exact).passes
}

test "a tolerated excess can't be drawn again, and comes out of the next delivery" {
  loose = Tolerances { quantity_percent: 2, invoice: Tolerance { amount: 100 } }
  var accounts = accounts_with(2000, 1000)
  expect accounts.settle([charge(1010)], loose).passes
  expect not accounts.settle([charge(1)], loose).passes

  accounts.receive(0, 100)
  expect accounts.balances[0].available() == 90
}
