// Works out what a held invoice's lines have to be credited down to.
import ./numbers { Amount, Count, Money, cents_for }
import ./policy
import ./variance { Line, Tolerances, is_clear, small_differences, total_allowance }

// `after` has only the matched goods, at no more than the order's price. Unless the line was
// undercharged, the credit is its overcharge to the cent. If it was, it keeps its own price.
spec fn is_correction(after: Line, line: Line) -> Bool {
  credit = line.amount.units - after.amount.units
  after.price == line.price
    and after.available == line.available
    and after.quantity == min(line.quantity, line.available)
    and policy.agrees(after)
    and credit >= 0
    and if line.amount.units >= cents_for(line.price, line.quantity) {
      credit == policy.overcharge(line)
    } else {
      keeps_own_price(after.amount.units, line)
    }
}

// `cents` is what the matched goods cost at the line's own price, to the nearest cent, unless the
// order's price for them is less.
spec fn keeps_own_price(cents: Int, line: Line) -> Bool {
  error = cents * line.quantity - line.amount.units * min(line.quantity, line.available)
  2 * error <= line.quantity and (-line.quantity < 2 * error or cents == policy.owed(line))
}

fn corrected_line(line: Line) -> Line {
  claim is_correction(result, line)

  Line { ..line, quantity: line.matched(), amount: fair_amount(line) }
}

fn fair_amount(line: Line) -> Amount {
  claim result <= line.amount and result.units <= policy.owed(line)
  claim if line.amount.units >= cents_for(line.price, line.quantity) {
    result.units == policy.owed(line)
  } else {
    keeps_own_price(result.units, line)
  }

  if line.price_variance() >= 0 { return line.matched_value() }

  // The supplier charged less than the order's price, and the goods that remain keep that price.
  cents = i128(line.amount.units).mul_div(line.matched(), line.quantity, :half_up)
    else panic("an undercharged line has some goods")
  prove -line.quantity
    < 2 * (cents * line.quantity - line.amount.units * line.matched())
    <= line.quantity
  min(Money.units(Int(cents)), line.matched_value())
}

// Tolerated differences are left alone, unless their sum is a reason for the hold.
pub fn are_all_lines_at_fault(lines: [Line], tolerances: Tolerances) -> Bool {
  small_differences(lines, tolerances) > total_allowance(lines, tolerances)
}

// The line as it's judged for a credit, which may take back a hair more than its excess.
spec fn keeping(line: Line, kept: Count) -> Line { Line { ..line, available: kept } }

// What's owed once the lines that fail by themselves are credited.
spec fn owed_after(lines: [Line], kept: [Count], tolerances: Tolerances) -> Int {
  range_list(0, min(lines.size, kept.size)).sum(index => {
    line = lines[index]
    policy.owed(if policy.passes(line, tolerances) { line } else { keeping(line, kept[index]) })
  })
}

// Returns the lines as a credit note should leave them. `kept` has the goods that each line keeps
// if it's credited. Those are its matched goods, or a hair less if no unit can state its excess.
pub fn corrected(lines: [Line], kept: [Count], tolerances: Tolerances) -> List<Line> {
  proved require kept.size == lines.size

  claim policy.clears(result, tolerances)
  claim result.size == lines.size

  // The lines that pass by themselves are credited only if their sum would still hold the invoice.
  spec is_sum_allowed = policy.allows(
    tolerances.invoice,
    policy.passing_overcharge(lines, tolerances),
    owed_after(lines, kept, tolerances),
  )
  claim every index, line in lines {
    if policy.passes(line, tolerances) and is_sum_allowed {
      result[index] == line
    } else {
      is_correction(result[index], keeping(line, kept[index]))
    }
  }

  // The supplier is never asked to credit an invoice that's within its tolerances.
  claim if policy.clears(lines, tolerances) { result == lines }

  // The same rule without `owed_after`, which lies between these two totals.
  spec small = policy.passing_overcharge(lines, tolerances)
  claim if every index, line in lines { kept[index] <= line.available } {
    (if policy.allows(tolerances.invoice, small, policy.total_owed(result)) { is_sum_allowed })
      and (if is_sum_allowed {
        policy.allows(tolerances.invoice, small, policy.total_owed(lines))
      })
  }

  all = List.filled_by(lines.size, index => {
    corrected_line(Line { ..lines[index], available: kept[index] })
  })

  only_failing = List.filled_by(lines.size, index => {
    if lines[index].is_within(tolerances) { lines[index] } else { all[index] }
  })

  prove every index, line in lines {
    if kept[index] <= line.available {
      policy.owed(all[index]) <= policy.owed(only_failing[index]) <= policy.owed(line)
    }
  } by {
    policy.more_goods_cost_more(
      line.price,
      min(line.quantity, kept[index]),
      min(line.quantity, line.available),
    )
  }

  prove every line in all { policy.agrees(line) }
  prove every line in only_failing { policy.passes(line, tolerances) }
  prove policy.total_owed(only_failing) == owed_after(lines, kept, tolerances)
  prove policy.total_overcharge(only_failing) == policy.passing_overcharge(lines, tolerances)
  prove if policy.clears(lines, tolerances) { only_failing == lines }
  spec is_rounding = every index, line in lines { kept[index] <= line.available }
  prove if is_rounding {
    policy.total_owed(all) <= policy.total_owed(only_failing) <= policy.total_owed(lines)
  }

  if is_clear(only_failing, tolerances) { only_failing } else { all }
}
