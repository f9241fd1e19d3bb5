// Judges what an invoice charges besides its lines, which is freight and tax. No tolerance applies.
import ./bill { Bill, Extras }
import ./decision { Freight, Tax }
import ./freight { FreightAccounts }
import ./numbers { Amount, Percent, Total, hundred_percent }
import ./orders { Orders }
import ./policy

// An invoice's extras, beside what its orders allow.
pub data Assessment { billed: Extras, freight_allowed: Total, tax_due: Amount, tax_limit: Amount }

pub fn assess(bill: Bill, accounts: FreightAccounts, orders: Orders) -> Assessment {
  claim result.billed == bill.extras
  claim result.freight_allowed.cents == policy.freight_allowed(bill, accounts, orders)
  claim result.tax_due.units == policy.tax_due(bill.extras.freight.units, bill, orders)
  claim result.tax_limit.units == policy.tax_limit(bill.extras.freight.units, bill, orders)
  claim result.tax_due <= result.tax_limit
  claim result.tax_limit.units <= result.tax_due.units + bill.charges.size + 1

  // Rounding up adds at most a cent for each line, and one for the freight.
  proof policy.limit_is_near_due(bill.extras.freight.units, bill, orders)
  (tax_due, tax_limit) = tax_range(bill.extras.freight, bill, orders)
  freight_allowed = accounts.allowed(bill, orders)
  Assessment { billed: bill.extras, freight_allowed, tax_due, tax_limit }
}

// Returns what a credit note has to take off the extras, if it leaves the lines as the bill's.
pub fn credit(bill: Bill, accounts: FreightAccounts, orders: Orders) -> Extras {
  claim policy.is_extras_credit(result, bill, accounts, orders)

  freight = excess_freight(bill.extras.freight, accounts.allowed(bill, orders))
  (due, limit) = tax_range(bill.extras.freight - freight, bill, orders)
  Extras { freight, tax: excess_tax(bill.extras.tax, due, limit) }
}

// Returns the tax that's due on this freight and the bill's lines, and the most that passes.
fn tax_range(freight: Amount, bill: Bill, orders: Orders) -> (Amount, Amount) {
  claim result.0.units == policy.tax_due(freight.units, bill, orders)
  claim result.1.units == policy.tax_limit(freight.units, bill, orders)
  claim result.0 <= result.1

  charges = bill.charges
  var taxes = Taxes {}
  taxes.add(freight, freight_rate(bill, orders))
  spec on_freight = taxes
  for done, charge in charges {
    // Both sums have the freight's tax, and that of each line so far.
    invariant taxes.exact
      == on_freight.exact + charges[..done].sum(each => policy.exact_tax(each, orders))
    invariant taxes.rounded_up
      == on_freight.rounded_up
        + charges[..done].sum(each => policy.exact_tax(each, orders).ceil_div(hundred_percent))

    if charge.account is some(at) { taxes.add(charge.amount, orders.lines[at].tax_percent) }
  }

  due = (taxes.exact + hundred_percent / 2) / hundred_percent
  (Amount.units(Int(due)), Amount.units(Int(taxes.rounded_up)))
}

// Two sums of the same taxes: `exact` in millionths of a cent, and with each `rounded_up` to a
// cent.
data Taxes { exact: i128 = 0, rounded_up: i128 = 0 }

fn Taxes.add(edit self, amount: Amount, rate: Percent) {
  tax = i128(amount.units) * rate.units
  @exact += tax
  @rounded_up += (tax + hundred_percent - 1) / hundred_percent
}

fn freight_rate(bill: Bill, orders: Orders) -> Percent {
  claim result.units == policy.freight_rate(bill, orders)

  if bill.own_order is some(own) { return orders.terms(own).tax_percent }
  at = bill.charges.first_where(charge => charge.account is not none)?.account else return 0
  orders.terms(orders.lines[at].order).tax_percent
}

fn excess_freight(freight: Amount, allowed: Total) -> Amount {
  Amount.units(Int(max(freight.units - allowed.cents, 0)))
}

// Suppliers round differently, so tax is only over if it's above its limit.
fn excess_tax(tax: Amount, due: Amount, limit: Amount) -> Amount {
  if tax > limit { tax - due } else { 0 }
}

pub fn Assessment.freight_over(self) -> Amount { excess_freight(@billed.freight, @freight_allowed) }

pub fn Assessment.tax_over(self) -> Amount { excess_tax(@billed.tax, @tax_due, @tax_limit) }

// This is zero if the extras pass.
pub fn Assessment.variance(self) -> Amount { @freight_over() + @tax_over() }

pub fn Assessment.freight(self) -> Freight? {
  if @billed.freight > 0 {
    Freight { amount: @billed.freight, allowed: @freight_allowed }
  } else {
    none
  }
}

pub fn Assessment.tax(self) -> Tax? {
  if @billed.tax > 0 { Tax { amount: @billed.tax, due: @tax_due } } else { none }
}
