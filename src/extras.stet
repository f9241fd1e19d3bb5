// Judges what an invoice charges besides its lines, which is its freight. No tolerance applies.
import ./accounts { Charge }
import ./decision { Freight }
import ./numbers { Amount }
import ./orders { Orders }

pub data Extras { freight: Amount }

// The invoice's own order, and the freight that other invoices have left on it.
pub data Terms { order: Text?, freight_left: Amount = 0 }

// The cents of freight that earlier and cleared invoices charged to each order.
pub type FreightAccounts { by_order: Map<Text, i128> = Map() }

pub fn FreightAccounts.new() -> FreightAccounts { FreightAccounts {} }

pub fn FreightAccounts.charge(edit self, order: Str?, freight: Amount) {
  if freight == 0 { return }
  id = order else panic("freight with no order is held or refused")
  @by_order.get_or_insert(id, 0) += freight.units
}

// An invoice that has no order of its own supplier is allowed no freight.
pub fn FreightAccounts.terms_for(self, supplier: Str, order: Str?, orders: Orders) -> Terms {
  id = order else return Terms { order }
  shipping = orders.shipping(supplier, id) catch _ { return Terms { order } }
  cents_left = max(shipping.most.units - (@by_order.get(id) else 0), 0)
  Terms { order, freight_left: Amount.units(Int(cents_left)) }
}

// An invoice's extras, beside what its orders allow.
pub data Assessment { billed: Extras, freight_allowed: Amount }

pub fn Terms.assess(self, billed: Extras, charges: [Charge], orders: Orders) -> Assessment {
  Assessment { billed, freight_allowed: @freight_allowed(charges, orders) }
}

// Freight is only paid along with some of its order's goods.
fn Terms.freight_allowed(self, charges: [Charge], orders: Orders) -> Amount {
  has_goods = charges.any(charge => {
    charge.quantity > 0 and charge.account is some(at) and @order == orders.lines[at].order
  })

  if has_goods { @freight_left } else { 0 }
}

// Returns what a credit note has to take off the extras, if it leaves the lines as `charges`.
pub fn Terms.credit(self, billed: Extras, charges: [Charge], orders: Orders) -> Extras {
  Extras { freight: @assess(billed, charges, orders).freight_over() }
}

pub fn Assessment.freight_over(self) -> Amount { max(@billed.freight - @freight_allowed, 0) }

// This is zero if the extras pass.
pub fn Assessment.variance(self) -> Amount { @freight_over() }

pub fn Assessment.freight(self) -> Freight? {
  if @billed.freight > 0 {
    Freight { amount: @billed.freight, allowed: @freight_allowed }
  } else {
    none
  }
}
