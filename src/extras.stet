// Judges what an invoice charges besides its lines, which is freight and tax. No tolerance applies.
import ./accounts { Charge }
import ./decision { Freight, Tax }
import ./numbers { Amount, Percent, hundred_percent }
import ./orders { Orders }
import ./policy

pub data Extras { freight: Amount, tax: Amount }

// The invoice's own order, the freight that other invoices have left on it, and that freight's
// rate.
pub data Terms { order: Text?, freight_left: Amount = 0, tax_percent: Percent = 0 }

type Cents = i128 where it >= 0

// The freight that earlier and cleared invoices charged to each order.
pub type FreightAccounts { by_order: Map<Text, Cents> = Map() }

pub spec fn FreightAccounts.charged_to(self, order: Text) -> Int { @by_order.get(order) else 0 }

// It's `before`, with the cents charged to the order.
pub spec fn FreightAccounts.has_charged(
  self,
  order: Text?,
  cents: Int,
  before: FreightAccounts,
) -> Bool {
  every id: Text {
    @charged_to(id) == before.charged_to(id) + if order == id { cents } else { 0 }
  }
}

pub spec fn FreightAccounts.terms_of(self, supplier: Text, order: Text?, orders: Orders) -> Terms {
  if order is some(id)
      and orders.supplier_of(id) == supplier
      and orders.shipping_of(id) is some(shipping) {
    freight_left = Amount.units(max(shipping.most.units - @charged_to(id), 0))
    Terms { order, freight_left, tax_percent: shipping.tax_percent }
  } else {
    Terms { order, freight_left: 0, tax_percent: 0 }
  }
}

pub fn FreightAccounts.new() -> FreightAccounts { FreightAccounts {} }

pub fn FreightAccounts.charge(edit self, order: Str?, freight: Amount) {
  proved require freight == 0 or order is not none
  claim @has_charged(order, freight.units, old self)

  if freight == 0 { return }
  id = order else never
  @by_order.get_or_insert(id, 0) += freight.units
}

// An invoice that has no order of its own supplier is allowed no freight, and no tax on it.
pub fn FreightAccounts.terms_for(self, supplier: Str, order: Str?, orders: Orders) -> Terms {
  claim result == @terms_of(supplier, order, orders)

  id = order else return Terms { order }
  shipping = orders.shipping(supplier, id) catch _ { return Terms { order } }
  cents_left = max(shipping.most.units - (@by_order.get(id) else 0), 0)
  Terms { order, freight_left: Amount.units(Int(cents_left)), tax_percent: shipping.tax_percent }
}

// An invoice's extras, beside what its orders allow.
pub data Assessment { billed: Extras, freight_allowed: Amount, tax_due: Amount, tax_limit: Amount }

pub fn Terms.assess(self, billed: Extras, charges: [Charge], orders: Orders) -> Assessment {
  claim result.billed == billed
  claim result.freight_allowed.units == policy.freight_allowed(self, charges, orders)
  claim result.tax_due.units == policy.tax_due(billed.freight.units, self, charges, orders)
  claim result.tax_limit.units == policy.tax_limit(billed.freight.units, self, charges, orders)
  claim result.tax_due <= result.tax_limit

  var taxes = Taxes {}
  taxes.add(billed.freight, @tax_percent)
  spec on_freight = taxes
  for done, charge in charges {
    invariant taxes.exact
      == on_freight.exact + charges[..done].sum(each => policy.exact_tax(each, orders))
    invariant taxes.rounded_up
      == on_freight.rounded_up
        + charges[..done].sum(each => policy.exact_tax(each, orders).ceil_div(hundred_percent))

    if charge.account is some(at) { taxes.add(charge.amount, orders.lines[at].tax_percent) }
  }

  Assessment {
    billed,
    freight_allowed: @freight_allowed(charges, orders),
    tax_due: Amount.units(Int((taxes.exact + hundred_percent / 2) / hundred_percent)),
    tax_limit: Amount.units(Int(taxes.rounded_up)),
  }
}

// Two sums of the same taxes: `exact` in millionths of a cent, and with each `rounded_up` to a
// cent.
data Taxes { exact: i128 = 0, rounded_up: i128 = 0 }

fn Taxes.add(edit self, amount: Amount, rate: Percent) {
  tax = i128(amount.units) * rate.units
  @exact += tax
  @rounded_up += (tax + hundred_percent - 1) / hundred_percent
}

// Freight is only paid along with some of its order's goods.
fn Terms.freight_allowed(self, charges: [Charge], orders: Orders) -> Amount {
  claim result.units == policy.freight_allowed(self, charges, orders)

  has_goods = charges.any(charge => {
    charge.quantity > 0 and charge.account is some(at) and @order == orders.lines[at].order
  })

  if has_goods { @freight_left } else { 0 }
}

// Returns what a credit note has to take off the extras, if it leaves the lines as `charges`.
pub fn Terms.credit(self, billed: Extras, charges: [Charge], orders: Orders) -> Extras {
  claim policy.is_extras_credit(result, billed, self, charges, orders)

  freight = min(billed.freight, @freight_allowed(charges, orders))
  kept = @assess(Extras { ..billed, freight }, charges, orders)
  Extras { freight: billed.freight - freight, tax: kept.tax_over() }
}

pub fn Assessment.freight_over(self) -> Amount { max(@billed.freight - @freight_allowed, 0) }

// Suppliers round differently, so tax is only over if it's above its limit.
pub fn Assessment.tax_over(self) -> Amount {
  if @billed.tax > @tax_limit { @billed.tax - @tax_due } else { 0 }
}

// This is zero if the extras pass.
pub fn Assessment.variance(self) -> Amount { @freight_over() + @tax_over() }

pub fn Assessment.freight(self) -> Freight? {
  if @billed.freight > 0 {
    Freight { amount: @billed.freight, allowed: @freight_allowed }
  } else {
    none
  }
}

pub fn Assessment.tax(self) -> Tax? {
  if @billed.tax > 0 { Tax { amount: @billed.tax, due: @tax_due } } else { none }
}
