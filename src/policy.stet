// The rules for clearing an invoice, in exact cents. Only claims use these.
import ./accounts { Charge }
import ./bill { Bill, Extras }
import ./freight { FreightAccounts }
import ./numbers { Price, cents_for, hundred_percent }
import ./orders { Orders }
import ./variance { Line, Tolerance, Tolerances }

// An overcharge is allowed if the tolerance has a limit, and it's within each one that it has.
pub spec fn allows(tolerance: Tolerance, over: Int, base: Int) -> Bool {
  over <= 0
    or (tolerance.percent is not none or tolerance.amount is not none)
      and (if tolerance.percent is some(limit) { over * hundred_percent <= base * limit.units })
      and (if tolerance.amount is some(limit) { over <= limit.units })
}

// What the goods that were ordered and arrived cost at the order's price.
pub spec fn owed(line: Line) -> Int { cents_for(line.price, min(line.quantity, line.available)) }

pub spec fn overcharge(line: Line) -> Int {
  max(line.amount.units, cents_for(line.price, line.quantity)) - owed(line)
}

// The line bills only goods that are available, at no more than the order's price.
pub spec fn agrees(line: Line) -> Bool {
  line.quantity <= line.available and line.amount.units <= cents_for(line.price, line.quantity)
}

// A line with no goods has no price tolerance.
pub spec fn price_passes(line: Line, tolerances: Tolerances) -> Bool {
  cost = cents_for(line.price, line.quantity)
  allows(tolerances.price, line.amount.units - cost, cost)
    and (line.quantity > 0 or line.amount == 0)
}

pub spec fn quantity_passes(line: Line, tolerances: Tolerances) -> Bool {
  matched = min(line.quantity, line.available)
  (line.quantity - matched) * hundred_percent <= matched * tolerances.quantity_percent.units
    or matched > 0 and line.price.cents > 0 and owed(line) == cents_for(line.price, line.quantity)
}

pub spec fn passes(line: Line, tolerances: Tolerances) -> Bool {
  price_passes(line, tolerances) and quantity_passes(line, tolerances)
}

// The goods are no more than those available, plus the tolerance or less than a cent's worth.
pub spec fn is_covered(goods: Int, available: Int, price: Price, tolerances: Tolerances) -> Bool {
  goods * hundred_percent <= available * (hundred_percent + tolerances.quantity_percent.units)
    or available > 0 and price.cents > 0 and (goods - available) * price.cents < price.per
}

pub spec fn total_owed(lines: [Line]) -> Int { lines.sum(line => owed(line)) }

pub spec fn total_overcharge(lines: [Line]) -> Int { lines.sum(line => overcharge(line)) }

pub spec fn passing_overcharge(lines: [Line], tolerances: Tolerances) -> Int {
  lines.sum(line => if passes(line, tolerances) { overcharge(line) } else { 0 })
}

pub spec fn clears(lines: [Line], tolerances: Tolerances) -> Bool {
  (every line in lines { passes(line, tolerances) })
    and allows(tolerances.invoice, total_overcharge(lines), total_owed(lines))
}

// What the billed goods cost at their orders' prices, with each line rounded to the cent.
pub spec fn goods_cost(charges: [Charge]) -> Int {
  charges.sum(charge => cents_for(charge.price, charge.quantity))
}

// The order whose goods the charge still bills, if it bills any.
pub spec fn order_billed(charge: Charge, orders: Orders) -> Text? {
  at = charge.account else return none
  if charge.quantity > 0 { orders.lines.get(at)?.order } else { none }
}

pub spec fn bills_goods_of(order: Text, charges: [Charge], orders: Orders) -> Bool {
  any charge in charges { order_billed(charge, orders) == order }
}

// The orders that an invoice's freight is charged to, with its own first if it's one of them.
pub spec fn billed_orders(bill: Bill, orders: Orders) -> [Text] {
  opaque

  claim result.is_empty() == every charge in bill.charges { order_billed(charge, orders) is none }
  claim every id: Text {
    result.count(each => each == id) == if bills_goods_of(id, bill.charges, orders) { 1 } else { 0 }
  }

  if bill.own_order is some(own) and bills_goods_of(own, bill.charges, orders) {
    followed_by([own], bill.charges, orders)
  } else {
    followed_by([], bill.charges, orders)
  }
}

// Adds the other orders whose goods are billed, in the order of their lines.
pub spec fn followed_by(first: [Text], charges: [Charge], orders: Orders) -> [Text] {
  claim every id: Text {
    result.count(each => each == id) == max(
      first.count(each => each == id),
      if bills_goods_of(id, charges, orders) { 1 } else { 0 },
    )
  }

  last = charges.last() else return first
  before = followed_by(first, charges[..charges.size - 1], orders)
  if order_billed(last, orders) is some(id) and not before.has(id) { before + [id] } else { before }
}

pub spec fn freight_left(order: Text, accounts: FreightAccounts, orders: Orders) -> Int {
  max((orders.terms_of(order)?.most_freight.units else 0) - accounts.charged_to(order), 0)
}

pub spec fn total_left(ids: [Text], accounts: FreightAccounts, orders: Orders) -> Int {
  ids.sum(id => freight_left(id, accounts, orders))
}

pub spec fn freight_allowed(bill: Bill, accounts: FreightAccounts, orders: Orders) -> Int {
  total_left(billed_orders(bill, orders), accounts, orders)
}

// An order takes the freight that those ahead of it don't, up to what it has left.
pub spec fn freight_share(
  order: Text,
  freight: Int,
  ids: [Text],
  accounts: FreightAccounts,
  orders: Orders,
) -> Int {
  at = ids.find(order) else return 0
  min(
    max(freight - total_left(ids[..at], accounts, orders), 0),
    freight_left(order, accounts, orders),
  )
}

// What one order is charged. Any rest goes to the invoice's own, or else to the first that it
// bills.
pub spec fn freight_to(order: Text, bill: Bill, accounts: FreightAccounts, orders: Orders) -> Int {
  opaque

  claim result >= 0
  claim if result != 0 and bill.extras.freight.units <= freight_allowed(bill, accounts, orders) {
    0 < result <= freight_left(order, accounts, orders)
      and bills_goods_of(order, bill.charges, orders)
  }

  ids = billed_orders(bill, orders)
  freight = bill.extras.freight.units
  rest = max(freight - freight_allowed(bill, accounts, orders), 0)
  freight_share(order, freight, ids, accounts, orders)
    + if (bill.own_order else ids.first()) == order { rest } else { 0 }
}

// Freight has the rate of the invoice's own order, or else that of its first paired line's order.
pub spec fn freight_rate(bill: Bill, orders: Orders) -> Int {
  opaque

  claim 0 <= result <= hundred_percent

  if bill.own_order is some(own) { return orders.terms_of(own)?.tax_percent.units else 0 }
  at = bill.charges.first_where(charge => charge.account is not none)?.account else return 0
  line = orders.lines.get(at) else return 0
  orders.terms_of(line.order)?.tax_percent.units else 0
}

// This is in millionths of a cent.
pub spec fn exact_tax(charge: Charge, orders: Orders) -> Int {
  at = charge.account else return 0
  line = orders.lines.get(at) else return 0
  charge.amount.units * line.tax_percent.units
}

// This is for `freight` cents, which is less than the bill's if a credit note is to lower that.
pub spec fn tax_due(freight: Int, bill: Bill, orders: Orders) -> Int {
  exact =
    freight * freight_rate(bill, orders) + bill.charges.sum(charge => exact_tax(charge, orders))
  (2 * exact + hundred_percent) / (2 * hundred_percent)
}

pub spec fn tax_limit(freight: Int, bill: Bill, orders: Orders) -> Int {
  (freight * freight_rate(bill, orders)).ceil_div(hundred_percent)
    + bill.charges.sum(charge => exact_tax(charge, orders).ceil_div(hundred_percent))
}

pub spec fn freight_over(bill: Bill, accounts: FreightAccounts, orders: Orders) -> Int {
  max(bill.extras.freight.units - freight_allowed(bill, accounts, orders), 0)
}

pub spec fn tax_over(bill: Bill, orders: Orders) -> Int {
  if bill.extras.tax.units > tax_limit(bill.extras.freight.units, bill, orders) {
    bill.extras.tax.units - tax_due(bill.extras.freight.units, bill, orders)
  } else {
    0
  }
}

pub spec fn extras_pass(bill: Bill, accounts: FreightAccounts, orders: Orders) -> Bool {
  bill.extras.freight.units <= freight_allowed(bill, accounts, orders)
    and bill.extras.tax.units <= tax_limit(bill.extras.freight.units, bill, orders)
}

// `off` takes the freight down to what's allowed. It takes the tax down to what's then due, but
// only if it's above its limit.
pub spec fn is_extras_credit(
  off: Extras,
  bill: Bill,
  accounts: FreightAccounts,
  orders: Orders,
) -> Bool {
  freight = bill.extras.freight.units - off.freight.units
  off.freight.units == freight_over(bill, accounts, orders)
    and off.tax <= bill.extras.tax
    and if bill.extras.tax.units > tax_limit(freight, bill, orders) {
      bill.extras.tax.units - off.tax.units == tax_due(freight, bill, orders)
    } else {
      off.tax == 0
    }
}

// So the tax that's due always passes.
pub proof fn due_is_within_limit(freight: Int, bill: Bill, orders: Orders) {
  require freight >= 0
  claim 0 <= tax_due(freight, bill, orders) <= tax_limit(freight, bill, orders)
}

pub proof fn limit_is_near_due(freight: Int, bill: Bill, orders: Orders) {
  require freight >= 0
  claim tax_limit(freight, bill, orders) <= tax_due(freight, bill, orders) + bill.charges.size + 1
}

pub proof fn more_goods_cost_more(price: Price, fewer: Int, more: Int) {
  require 0 <= fewer <= more
  claim 0 <= cents_for(price, fewer) <= cents_for(price, more)
}

pub proof fn same_cost_is_near(price: Price, fewer: Int, more: Int) {
  require 0 <= fewer <= more
  claim if cents_for(price, fewer) == cents_for(price, more) {
    (more - fewer) * price.cents < price.per
  }
}

// Charging more freight never allows an invoice more.
pub proof fn less_is_left(
  ids: [Text],
  before: FreightAccounts,
  after: FreightAccounts,
  orders: Orders,
) {
  require every id: Text { before.charged_to(id) <= after.charged_to(id) }
  claim total_left(ids, after, orders) <= total_left(ids, before, orders)
}

// The order at `at` takes its share, and those ahead of it keep theirs.
pub proof fn next_share(
  freight: Int,
  ids: [Text],
  at: Int,
  accounts: FreightAccounts,
  orders: Orders,
) {
  require 0 <= at < ids.size, every id: Text { ids.count(each => each == id) <= 1 }

  spec rest = max(freight - total_left(ids[..at], accounts, orders), 0)
  claim every id: Text {
    freight_share(id, freight, ids[..at + 1], accounts, orders)
      == freight_share(id, freight, ids[..at], accounts, orders)
        + if id == ids[at] { min(rest, freight_left(id, accounts, orders)) } else { 0 }
  }

  spec next = ids[at]
  prove ids.count(each => each == next) <= 1
  prove not ids[..at].has(ids[at])
  prove every id: Text {
    ids[..at + 1].find(id) == if id == ids[at] { some(at) } else { ids[..at].find(id) }
  }
}

// The lines are the same, but `more` may have more goods behind it.
pub spec fn has_more_goods(more: Line, line: Line) -> Bool {
  more.quantity == line.quantity
    and more.amount == line.amount
    and more.price == line.price
    and more.available >= line.available
}

// An invoice is never held because more goods are available.
pub proof fn more_goods_still_clear(lines: [Line], more: [Line], tolerances: Tolerances) {
  require more.size == lines.size, every index, line in lines { has_more_goods(more[index], line) }
  claim total_owed(lines) <= total_owed(more)
  claim if clears(lines, tolerances) { clears(more, tolerances) }

  prove every index, line in lines {
    owed(line) <= owed(more[index]) and overcharge(more[index]) <= overcharge(line)
  }
}
