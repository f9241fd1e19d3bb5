// Measures how far an invoice's lines are from what was ordered and arrived, and judges that by the
// tolerances. Units and documents have been dealt with before a line gets here.
import ./numbers { Amount, Count, Money, Percent, Price, hundred_percent }
import ./policy

// How much may be overcharged. If both limits are given then both apply, and if neither is, nothing
// may be.
pub data Tolerance { percent: Percent? = none, amount: Amount? = none }

pub data Tolerances {
  // For each line's price, against the order's price for the quantity that it bills.
  price: Tolerance = Tolerance {},
  // For each line's quantity, against the goods that it's matched with.
  quantity_percent: Percent = 0,
  // For the sum of all the lines' differences, against the order's price for the matched goods.
  invoice: Tolerance = Tolerance {},
}

// Returns the largest overcharge that's allowed on `base`.
pub fn Tolerance.allowance(self, base: Amount) -> Amount {
  claim if @amount is some(limit) { result <= limit }
  claim if @percent is some(limit) { result.units * hundred_percent <= base.units * limit.units }
  claim if @amount is none and @percent is none { result == 0 }
  claim every over: Int {
    (over <= result.units) == policy.allows(self, over, base.units)
  }

  percent = @percent else return @amount else 0
  share = base.mul_div(percent.units, hundred_percent, :down) else never
  min(share, @amount else share)
}

// An invoice line, beside what its order and receipts say.
pub data Line {
  quantity: Count,
  amount: Amount,
  // The order's price.
  price: Price,
  // The goods that were ordered and arrived, and that nothing before this line has billed.
  available: Count,
}

pub fn Line.matched(self) -> Count { min(@quantity, @available) }

pub fn Line.excess(self) -> Count { @quantity - @matched() }

fn Line.cost_of(self, count: Count) -> Amount {
  @price.of(count) else panic("a line's cost was checked when it was paired")
}

// What the order says that the billed quantity costs.
pub fn Line.expected(self) -> Amount { @cost_of(@quantity) }

// What the order says that the matched goods cost.
pub fn Line.matched_value(self) -> Amount { @cost_of(@matched()) }

// This is negative for an undercharge.
pub fn Line.price_variance(self) -> Money { @amount - @expected() }

pub fn Line.quantity_variance(self) -> Money { @expected() - @matched_value() }

// The line's differences against the buyer. A low price doesn't make up for missing goods.
pub fn Line.variance(self) -> Money { max(@price_variance(), 0) + @quantity_variance() }

pub fn Line.price_allowance(self, tolerances: Tolerances) -> Amount {
  // Otherwise a fixed allowance would pay for a line that has no goods at all.
  if @quantity == 0 { 0 } else { tolerances.price.allowance(@expected()) }
}

pub fn Line.is_price_within(self, tolerances: Tolerances) -> Bool {
  @price_variance() <= @price_allowance(tolerances)
}

pub fn Line.is_quantity_within(self, tolerances: Tolerances) -> Bool {
  claim result == policy.quantity_passes(self, tolerances)

  percent = tolerances.quantity_percent
  @excess() <= (@matched().mul_div(percent.units, hundred_percent, :down) else never)
    or @is_only_rounded()
}

// Its excess costs nothing, to the cent. Any excess of free goods would, so they don't count.
fn Line.is_only_rounded(self) -> Bool {
  @matched() > 0 and @price.cents > 0 and @quantity_variance() == 0
}

pub fn Line.is_within(self, tolerances: Tolerances) -> Bool {
  claim result == policy.passes(self, tolerances)

  // A line that has no goods behind it is never paid.
  claim if result and @available == 0 { @quantity == 0 and @amount == 0 }

  @is_price_within(tolerances) and @is_quantity_within(tolerances)
}

pub fn total_variance(lines: [Line]) -> Money {
  claim result.units == policy.total_overcharge(lines)

  lines.sum(line => line.variance())
}

// Adds up the variances of the lines that pass by themselves.
pub fn small_differences(lines: [Line], tolerances: Tolerances) -> Money {
  claim result.units == policy.passing_overcharge(lines, tolerances)

  lines.sum(line => if line.is_within(tolerances) { line.variance() } else { 0 })
}

pub fn total_allowance(lines: [Line], tolerances: Tolerances) -> Amount {
  claim every over: Int {
    (over <= result.units) == policy.allows(tolerances.invoice, over, policy.total_owed(lines))
  }

  tolerances.invoice.allowance(lines.sum(line => line.matched_value()))
}

fn is_total_within(lines: [Line], tolerances: Tolerances) -> Bool {
  total_variance(lines) <= total_allowance(lines, tolerances)
}

pub fn is_clear(lines: [Line], tolerances: Tolerances) -> Bool {
  claim result == policy.clears(lines, tolerances)

  // An invoice that agrees with its orders and receipts is cleared, whatever the tolerances.
  claim if every line in lines { policy.agrees(line) } { result }

  // So is one that only rounds its quantities, so that no cent is in dispute.
  claim if every line in lines {
    line.available > 0 and line.price.cents > 0 and policy.overcharge(line) == 0
  } {
    result
  }

  // However the differences are spread over the lines, what's paid is within the invoice tolerance
  // of what the matched goods cost.
  spec paid = lines.sum(line => line.amount.units)
  spec owed = policy.total_owed(lines)
  spec limits = tolerances.invoice
  claim if result and limits.amount is some(limit) { paid - owed <= limit.units }
  claim if result and limits.percent is some(limit) {
    (paid - owed) * hundred_percent <= owed * limit.units
  }

  claim if result and limits.amount is none and limits.percent is none { paid <= owed }

  prove paid - owed <= policy.total_overcharge(lines)
  lines.all(line => line.is_within(tolerances)) and is_total_within(lines, tolerances)
}
