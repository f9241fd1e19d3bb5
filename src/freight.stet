// Keeps the freight that each order has been charged, and spreads an invoice's over its orders.
import ./bill { Bill }
import ./numbers { Amount, Cents, Total }
import ./orders { Orders }
import ./policy

// The part of an invoice's freight that one order is charged.
pub data Share { order: Text, amount: Amount }

// The freight that approved invoices charged to each order.
pub type FreightAccounts { by_order: Map<Text, Cents> = Map() }

pub spec fn FreightAccounts.charged_to(self, order: Text) -> Int { @by_order.get(order) else 0 }

pub spec fn cents_to(order: Text, shares: [Share]) -> Int {
  shares.sum(share => if share.order == order { share.amount.units } else { 0 })
}

pub fn FreightAccounts.new() -> FreightAccounts { FreightAccounts {} }

pub fn FreightAccounts.charge(edit self, shares: [Share]) {
  claim every id: Text {
    @charged_to(id) == (old self).charged_to(id) + cents_to(id, shares)
  }

  for share in shares {
    @by_order.get_or_insert(share.order, 0) += share.amount.units
  }
}

fn FreightAccounts.left_on(self, order: Str, orders: Orders) -> Amount {
  claim result.units == policy.freight_left(order, self, orders)

  cents = orders.terms(order).most_freight.units - (@by_order.get(order) else 0)
  Amount.units(Int(max(cents, 0)))
}

// Freight is only paid along with some of its orders' goods.
pub fn FreightAccounts.allowed(self, bill: Bill, orders: Orders) -> Total {
  claim result.cents == policy.freight_allowed(bill, self, orders)

  Total { cents: bill.billed_orders(orders).sum(order => i128(@left_on(order, orders).units)) }
}

// Each billed order takes what it has left. Only an earlier invoice can have more freight than
// that, and the rest goes to its own order.
pub fn FreightAccounts.spread(self, bill: Bill, orders: Orders) -> List<Share> {
  claim every id: Text {
    cents_to(id, result) == policy.freight_to(id, bill, self, orders)
  }

  // No freight goes unrecorded.
  claim result.sum(share => share.amount.units) == bill.extras.freight.units

  freight = bill.extras.freight
  if freight == 0 { return [] }

  var shares = List<Share>(), rest = freight
  ids = bill.billed_orders(orders)
  for done, order in ids {
    invariant rest.units == max(freight.units - policy.total_left(ids[..done], self, orders), 0)
    invariant shares.sum(share => share.amount.units) + rest.units == freight.units
    invariant every id: Text {
      cents_to(id, shares) == policy.freight_share(id, freight.units, ids[..done], self, orders)
    }

    proof policy.next_share(freight.units, ids, done, self, orders)
    amount = min(rest, @left_on(order, orders))
    if amount > 0 { shares.push(Share { order, amount }) }
    rest -= amount
  }

  // With no order of its own, any billed order can record the rest. They all have nothing left by
  // now and never get more, so it changes no answer. An invoice with neither has been refused.
  if rest > 0 {
    shares.push(Share { order: bill.own_order else ids[0], amount: rest })
  }

  shares
}
