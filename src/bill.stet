// What an invoice still bills, once it's paired with the orders and its credit notes are taken off.
import ./accounts { Charge }
import ./numbers { Amount }
import ./orders { Orders }
import ./policy

// What an invoice charges besides its lines.
pub data Extras { freight: Amount, tax: Amount }

pub data Bill {
  // There's one for each of the invoice's lines.
  charges: List<Charge>,
  extras: Extras,
  // The order that the invoice itself names, if that's one of its supplier's.
  own_order: Text?,
}

pub fn Bill.amount(self) -> Amount {
  @charges.sum(charge => charge.amount) + @extras.freight + @extras.tax
}

// Returns the orders whose goods are billed, in the order that they take the freight.
pub fn Bill.billed_orders(self, orders: Orders) -> List<Text> {
  claim result == policy.billed_orders(self, orders)

  var found = List<Text>(), seen = Set<Text>()
  if @own_order is some(own) and @charges.any(charge => order_billed(charge, orders) == own) {
    found.push(own)
    _ = seen.add(own)
  }

  spec first = found
  for done, charge in @charges {
    invariant found == policy.followed_by(first, @charges[..done], orders)
    invariant every id: Text { seen.has(id) == found.has(id) }

    if order_billed(charge, orders) is some(id) and seen.add(id) { found.push(id) }
  }

  found
}

fn order_billed(charge: Charge, orders: Orders) -> Str? {
  claim result == policy.order_billed(charge, orders)

  if charge.quantity > 0 and charge.account is some(at) { orders.lines[at].order } else { none }
}
