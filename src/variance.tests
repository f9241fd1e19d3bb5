import ./samples { stacked }

// A line for goods that were ordered at 1.00 each.
fn line(quantity: Count, amount: Amount, available: Count) -> Line {
  Line { quantity, amount, available, price: Price { cents: 100, per: 1 } }
}

test "a tolerance is the tighter of its limits, and nothing if it has none" {
  expect Tolerance {}.allowance(100) == 0
  expect Tolerance { amount: 5 }.allowance(100) == 5
  expect Tolerance { percent: 2 }.allowance(100.99) == 2.01
  expect Tolerance { percent: 2, amount: 5 }.allowance(100) == 2
  expect Tolerance { percent: 2, amount: 5 }.allowance(1000) == 5
}

test "a price passes at its tolerance, and not a cent above" {
  tolerances = Tolerances { price: Tolerance { percent: 2 } }
  expect line(100, 102.00, 100).is_within(tolerances)
  expect not line(100, 102.01, 100).is_within(tolerances)
  expect line(100, 50, 100).is_within(Tolerances {})
}

test "a quantity passes at its tolerance, and not a unit above" {
  tolerances = Tolerances { quantity_percent: 2 }
  expect line(102, 102, 100).is_within(tolerances)
  expect not line(103, 103, 100).is_within(tolerances)
  expect line(40, 40, 100).is_within(Tolerances {})
}

test "no tolerance pays a line that has no goods behind it" {
  tolerances = Tolerances { price: Tolerance { amount: 5 }, quantity_percent: 100 }
  expect not line(1, 1, 0).is_within(tolerances)
  expect not line(0, 1, 10).is_within(tolerances)
}

test "a line's variance is split between price and quantity" {
  dear = line(10, 11, 8)
  expect (dear.price_variance(), dear.quantity_variance(), dear.variance()) == (1, 2, 3)
  cheap = line(10, 9, 8)
  expect (cheap.price_variance(), cheap.quantity_variance(), cheap.variance()) == (-1, 2, 2)
}

test "differences that pass line by line are held once their sum is over the invoice tolerance" {
  small = line(100, 101.50, 100)
  expect is_clear([small, small], stacked)
  expect not is_clear([small, small, line(100, 100.01, 100)], stacked)
}

test "a line's price and quantity differences both count toward the sum" {
  both = line(102, 104, 100)
  expect both.is_within(stacked) and not is_clear([both], stacked)
}

test "an undercharge doesn't hide other lines' overcharges" {
  expect not is_clear([line(100, 102, 100), line(100, 102, 100), line(100, 50, 100)], stacked)
}

test "one line over its tolerance holds an invoice whose sum is small" {
  expect not is_clear([line(1, 1.03, 1)], stacked)
}
