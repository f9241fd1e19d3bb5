// Judges what an invoice charges besides its lines, which is freight and tax. No tolerance applies.
import ./accounts { Charge }
import ./decision { Freight, Tax }
import ./numbers { Amount, Percent, hundred_percent }
import ./orders { Orders }

pub data Extras { freight: Amount, tax: Amount }

// The invoice's own order, the freight that other invoices have left on it, and that freight's
// rate.
pub data Terms { order: Text?, freight_left: Amount = 0, tax_percent: Percent = 0 }

// The cents of freight that earlier and cleared invoices charged to each order.
pub type FreightAccounts { by_order: Map<Text, i128> = Map() }

pub fn FreightAccounts.new() -> FreightAccounts { FreightAccounts {} }

pub fn FreightAccounts.charge(edit self, order: Str?, freight: Amount) {
  if freight == 0 { return }
  id = order else panic("freight with no order is held or refused")
  @by_order.get_or_insert(id, 0) += freight.units
}

// An invoice that has no order of its own supplier is allowed no freight, and no tax on it.
pub fn FreightAccounts.terms_for(self, supplier: Str, order: Str?, orders: Orders) -> Terms {
  id = order else return Terms { order }
  shipping = orders.shipping(supplier, id) catch _ { return Terms { order } }
  cents_left = max(shipping.most.units - (@by_order.get(id) else 0), 0)
  Terms { order, freight_left: Amount.units(Int(cents_left)), tax_percent: shipping.tax_percent }
}

// An invoice's extras, beside what its orders allow.
pub data Assessment { billed: Extras, freight_allowed: Amount, tax_due: Amount, tax_limit: Amount }

pub fn Terms.assess(self, billed: Extras, charges: [Charge], orders: Orders) -> Assessment {
  var taxes = Taxes {}
  taxes.add(billed.freight, @tax_percent)
  for charge in charges {
    if charge.account is some(at) { taxes.add(charge.amount, orders.lines[at].tax_percent) }
  }

  Assessment {
    billed,
    freight_allowed: @freight_allowed(charges, orders),
    tax_due: Amount.units(Int((taxes.exact + hundred_percent / 2) / hundred_percent)),
    tax_limit: Amount.units(Int(taxes.rounded_up)),
  }
}

// Two sums of the same taxes: `exact` in millionths of a cent, and with each `rounded_up` to a
// cent.
data Taxes { exact: i128 = 0, rounded_up: i128 = 0 }

fn Taxes.add(edit self, amount: Amount, rate: Percent) {
  tax = i128(amount.units) * rate.units
  @exact += tax
  @rounded_up += (tax + hundred_percent - 1) / hundred_percent
}

// Freight is only paid along with some of its order's goods.
fn Terms.freight_allowed(self, charges: [Charge], orders: Orders) -> Amount {
  has_goods = charges.any(charge => {
    charge.quantity > 0 and charge.account is some(at) and @order == orders.lines[at].order
  })

  if has_goods { @freight_left } else { 0 }
}

// Returns what a credit note has to take off the extras, if it leaves the lines as `charges`.
pub fn Terms.credit(self, billed: Extras, charges: [Charge], orders: Orders) -> Extras {
  freight = min(billed.freight, @freight_allowed(charges, orders))
  kept = @assess(Extras { ..billed, freight }, charges, orders)
  Extras { freight: billed.freight - freight, tax: kept.tax_over() }
}

pub fn Assessment.freight_over(self) -> Amount { max(@billed.freight - @freight_allowed, 0) }

// Suppliers round differently, so tax is only over if it's above its limit.
pub fn Assessment.tax_over(self) -> Amount {
  if @billed.tax > @tax_limit { @billed.tax - @tax_due } else { 0 }
}

// This is zero if the extras pass.
pub fn Assessment.variance(self) -> Amount { @freight_over() + @tax_over() }

pub fn Assessment.freight(self) -> Freight? {
  if @billed.freight > 0 {
    Freight { amount: @billed.freight, allowed: @freight_allowed }
  } else {
    none
  }
}

pub fn Assessment.tax(self) -> Tax? {
  if @billed.tax > 0 { Tax { amount: @billed.tax, due: @tax_due } } else { none }
}
