// The rules for clearing an invoice, in exact cents. Only claims use these.
import ./numbers { Price, cents_for, hundred_percent }
import ./variance { Line, Tolerance, Tolerances }

// An overcharge is allowed if the tolerance has a limit, and it's within each one that it has.
pub spec fn allows(tolerance: Tolerance, over: Int, base: Int) -> Bool {
  over <= 0
    or (tolerance.percent is not none or tolerance.amount is not none)
      and (if tolerance.percent is some(limit) { over * hundred_percent <= base * limit.units })
      and (if tolerance.amount is some(limit) { over <= limit.units })
}

// What the goods that were ordered and arrived cost at the order's price.
pub spec fn owed(line: Line) -> Int { cents_for(line.price, min(line.quantity, line.available)) }

pub spec fn overcharge(line: Line) -> Int {
  max(line.amount.units, cents_for(line.price, line.quantity)) - owed(line)
}

// The line bills only goods that are available, at no more than the order's price.
pub spec fn agrees(line: Line) -> Bool {
  line.quantity <= line.available and line.amount.units <= cents_for(line.price, line.quantity)
}

// A line with no goods has no price tolerance.
pub spec fn price_passes(line: Line, tolerances: Tolerances) -> Bool {
  cost = cents_for(line.price, line.quantity)
  allows(tolerances.price, line.amount.units - cost, cost)
    and (line.quantity > 0 or line.amount == 0)
}

pub spec fn passes(line: Line, tolerances: Tolerances) -> Bool {
  matched = min(line.quantity, line.available)
  price_passes(line, tolerances)
    and (line.quantity - matched) * hundred_percent <= matched * tolerances.quantity_percent.units
}

pub spec fn total_owed(lines: [Line]) -> Int { lines.sum(line => owed(line)) }

pub spec fn total_overcharge(lines: [Line]) -> Int { lines.sum(line => overcharge(line)) }

pub spec fn passing_overcharge(lines: [Line], tolerances: Tolerances) -> Int {
  lines.sum(line => if passes(line, tolerances) { overcharge(line) } else { 0 })
}

pub spec fn clears(lines: [Line], tolerances: Tolerances) -> Bool {
  (every line in lines { passes(line, tolerances) })
    and allows(tolerances.invoice, total_overcharge(lines), total_owed(lines))
}

pub proof fn more_goods_cost_more(price: Price, fewer: Int, more: Int) {
  require 0 <= fewer <= more
  claim 0 <= cents_for(price, fewer) <= cents_for(price, more)
}

// The lines are the same, but `more` may have more goods behind it.
pub spec fn has_more_goods(more: Line, line: Line) -> Bool {
  more.quantity == line.quantity
    and more.amount == line.amount
    and more.price == line.price
    and more.available >= line.available
}

// An invoice is never held because more goods are available.
pub proof fn more_goods_still_clear(lines: [Line], more: [Line], tolerances: Tolerances) {
  require more.size == lines.size, every index, line in lines { has_more_goods(more[index], line) }
  claim total_owed(lines) <= total_owed(more)
  claim if clears(lines, tolerances) { clears(more, tolerances) }

  prove every index, line in lines {
    owed(line) <= owed(more[index]) and overcharge(more[index]) <= overcharge(line)
  }
}
