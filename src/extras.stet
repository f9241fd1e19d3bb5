// Judges what an invoice charges besides its lines, which is freight and tax. No tolerance applies.
import ./accounts { Charge }
import ./decision { Freight, Tax }
import ./numbers { Amount, Cents, Percent, Total, hundred_percent }
import ./orders { Orders }
import ./policy

pub data Extras { freight: Amount, tax: Amount }

// The invoice's own order, if it's one of its supplier's, and the freight on other invoices.
pub data Terms { order: Text?, accounts: read FreightAccounts }

// The part of an invoice's freight that one order is charged.
pub data Share { order: Text, amount: Amount }

// The freight that earlier and cleared invoices charged to each order.
pub type FreightAccounts { by_order: Map<Text, Cents> = Map() }

pub spec fn FreightAccounts.charged_to(self, order: Text) -> Int { @by_order.get(order) else 0 }

pub spec fn FreightAccounts.terms_of(self, supplier: Text, order: Text?, orders: Orders) -> Terms {
  is_own = order is some(id) and orders.supplier_of(id) == supplier
  Terms { order: if is_own { order } else { none }, accounts: self }
}

pub spec fn cents_to(order: Text, shares: [Share]) -> Int {
  shares.sum(share => if share.order == order { share.amount.units } else { 0 })
}

pub fn FreightAccounts.new() -> FreightAccounts { FreightAccounts {} }

pub fn FreightAccounts.charge(edit self, shares: [Share]) {
  claim every id: Text {
    @charged_to(id) == (old self).charged_to(id) + cents_to(id, shares)
  }

  for share in shares {
    @by_order.get_or_insert(share.order, 0) += share.amount.units
  }
}

pub fn FreightAccounts.terms_for(self, supplier: Str, order: Str?, orders: Orders) -> Terms {
  claim identical(result, @terms_of(supplier, order, orders))

  is_own = orders.mismatch(supplier, order) is none
  Terms { order: if is_own { order } else { none }, accounts: self }
}

fn FreightAccounts.left_on(self, order: Str, orders: Orders) -> Amount {
  claim result.units == policy.freight_left(order, self, orders)

  cents = orders.terms(order).most_freight.units - (@by_order.get(order) else 0)
  Amount.units(Int(max(cents, 0)))
}

// Returns the orders whose goods are billed, in the order that they take the freight.
pub fn Terms.billed_orders(self, charges: [Charge], orders: Orders) -> List<Text> {
  claim result == policy.billed_orders(self, charges, orders)

  var found = List<Text>(), seen = Set<Text>()
  if @order is some(own) and charges.any(charge => order_billed(charge, orders) == own) {
    found.push(own)
    _ = seen.add(own)
  }

  spec first = found
  for done, charge in charges {
    invariant found == policy.followed_by(first, charges[..done], orders)
    invariant every id: Text { seen.has(id) == found.has(id) }

    if order_billed(charge, orders) is some(id) and seen.add(id) { found.push(id) }
  }

  found
}

fn order_billed(charge: Charge, orders: Orders) -> Str? {
  claim result == policy.order_billed(charge, orders)

  if charge.quantity > 0 and charge.account is some(at) { orders.lines[at].order } else { none }
}

// Each billed order takes what it has left. Only an earlier invoice can have more freight than
// that.
pub fn Terms.spread(self, freight: Amount, charges: [Charge], orders: Orders) -> List<Share> {
  claim every id: Text {
    cents_to(id, result) == policy.freight_to(id, freight.units, self, charges, orders)
  }

  // No freight goes unrecorded.
  claim result.sum(share => share.amount.units) == freight.units

  if freight == 0 { return [] }

  var shares = List<Share>(), rest = freight
  ids = @billed_orders(charges, orders)
  for done, order in ids {
    invariant rest.units
      == max(freight.units - policy.total_left(ids[..done], @accounts, orders), 0)
    invariant shares.sum(share => share.amount.units) + rest.units == freight.units
    invariant every id: Text {
      cents_to(id, shares)
        == policy.freight_share(id, freight.units, ids[..done], @accounts, orders)
    }

    proof policy.next_share(freight.units, ids, done, @accounts, orders)
    amount = min(rest, @accounts.left_on(order, orders))
    if amount > 0 { shares.push(Share { order, amount }) }
    rest -= amount
  }

  if rest > 0 {
    shares.push(Share { order: @order else ids[0], amount: rest })
  }

  shares
}

// An invoice's extras, beside what its orders allow.
pub data Assessment { billed: Extras, freight_allowed: Cents, tax_due: Amount, tax_limit: Amount }

pub fn Terms.assess(self, billed: Extras, charges: [Charge], orders: Orders) -> Assessment {
  claim result.billed == billed
  claim result.freight_allowed == policy.freight_allowed(self, charges, orders)
  claim result.tax_due.units == policy.tax_due(billed.freight.units, self, charges, orders)
  claim result.tax_limit.units == policy.tax_limit(billed.freight.units, self, charges, orders)
  claim result.tax_due <= result.tax_limit

  var taxes = Taxes {}
  taxes.add(billed.freight, @freight_rate(charges, orders))
  spec on_freight = taxes
  for done, charge in charges {
    // Both sums have the freight's tax, and that of each line so far.
    invariant taxes.exact
      == on_freight.exact + charges[..done].sum(each => policy.exact_tax(each, orders))
    invariant taxes.rounded_up
      == on_freight.rounded_up
        + charges[..done].sum(each => policy.exact_tax(each, orders).ceil_div(hundred_percent))

    if charge.account is some(at) { taxes.add(charge.amount, orders.lines[at].tax_percent) }
  }

  Assessment {
    billed,
    freight_allowed: @freight_allowed(charges, orders),
    tax_due: Amount.units(Int((taxes.exact + hundred_percent / 2) / hundred_percent)),
    tax_limit: Amount.units(Int(taxes.rounded_up)),
  }
}

// Two sums of the same taxes: `exact` in millionths of a cent, and with each `rounded_up` to a
// cent.
data Taxes { exact: i128 = 0, rounded_up: i128 = 0 }

fn Taxes.add(edit self, amount: Amount, rate: Percent) {
  tax = i128(amount.units) * rate.units
  @exact += tax
  @rounded_up += (tax + hundred_percent - 1) / hundred_percent
}

// Freight is only paid along with some of its orders' goods.
fn Terms.freight_allowed(self, charges: [Charge], orders: Orders) -> Cents {
  claim result == policy.freight_allowed(self, charges, orders)

  @billed_orders(charges, orders).sum(order => i128(@accounts.left_on(order, orders).units))
}

fn Terms.freight_rate(self, charges: [Charge], orders: Orders) -> Percent {
  claim result.units == policy.freight_rate(self, charges, orders)

  if @order is some(own) { return orders.terms(own).tax_percent }
  at = charges.first_where(charge => charge.account is not none)?.account else return 0
  orders.terms(orders.lines[at].order).tax_percent
}

fn excess_of(freight: Amount, allowed: Cents) -> Amount {
  Amount.units(Int(max(freight.units - allowed, 0)))
}

// Returns what a credit note has to take off the extras, if it leaves the lines as `charges`.
pub fn Terms.credit(self, billed: Extras, charges: [Charge], orders: Orders) -> Extras {
  claim policy.is_extras_credit(result, billed, self, charges, orders)

  excess = excess_of(billed.freight, @freight_allowed(charges, orders))
  kept = @assess(Extras { ..billed, freight: billed.freight - excess }, charges, orders)
  Extras { freight: excess, tax: kept.tax_over() }
}

pub fn Assessment.freight_over(self) -> Amount { excess_of(@billed.freight, @freight_allowed) }

// Suppliers round differently, so tax is only over if it's above its limit.
pub fn Assessment.tax_over(self) -> Amount {
  if @billed.tax > @tax_limit { @billed.tax - @tax_due } else { 0 }
}

// This is zero if the extras pass.
pub fn Assessment.variance(self) -> Amount { @freight_over() + @tax_over() }

pub fn Assessment.freight(self) -> Freight? {
  if @billed.freight > 0 {
    Freight { amount: @billed.freight, allowed: Total { cents: @freight_allowed } }
  } else {
    none
  }
}

pub fn Assessment.tax(self) -> Tax? {
  if @billed.tax > 0 { Tax { amount: @billed.tax, due: @tax_due } } else { none }
}
