// Works out what a held invoice's lines have to be credited down to.
import ./numbers { Amount, Money }
import ./variance { Line, Tolerances, small_differences, total_allowance }

// Returns the line with only its matched goods, at no more than the order's price.
fn corrected_line(line: Line) -> Line {
  Line { ..line, quantity: line.matched(), amount: fair_amount(line) }
}

fn fair_amount(line: Line) -> Amount {
  if line.price_variance() >= 0 { return line.matched_value() }

  // The supplier charged less than the order's price, and the goods that remain keep that price.
  cents = i128(line.amount.units).mul_div(line.matched(), line.quantity, :half_up)
    else panic("an undercharged line has some goods")
  min(Money.units(Int(cents)), line.matched_value())
}

// Tolerated differences are left alone, unless their sum is a reason for the hold.
pub fn are_all_lines_at_fault(lines: [Line], tolerances: Tolerances) -> Bool {
  small_differences(lines, tolerances) > total_allowance(lines, tolerances)
}

// Returns the lines as a credit note should leave them.
pub fn corrected(lines: [Line], tolerances: Tolerances) -> List<Line> {
  all_at_fault = are_all_lines_at_fault(lines, tolerances)
  lines.map(line => {
    if all_at_fault or not line.is_within(tolerances) { corrected_line(line) } else { line }
  })
}
