// Works out what a held invoice's lines have to be credited down to.
import ./numbers { Amount, Money, cents_for }
import ./policy
import ./variance { Line, Tolerances, small_differences, total_allowance }

// `after` has only the matched goods, at no more than the order's price. Unless the line was
// undercharged, the credit is its overcharge to the cent.
spec fn is_correction(after: Line, line: Line) -> Bool {
  credit = line.amount.units - after.amount.units
  after.price == line.price
    and after.available == line.available
    and after.quantity == min(line.quantity, line.available)
    and policy.agrees(after)
    and credit >= 0
    and if line.amount.units >= cents_for(line.price, line.quantity) {
      credit == policy.overcharge(line)
    }
}

fn corrected_line(line: Line) -> Line {
  claim is_correction(result, line)

  Line { ..line, quantity: line.matched(), amount: fair_amount(line) }
}

fn fair_amount(line: Line) -> Amount {
  if line.price_variance() >= 0 { return line.matched_value() }

  // The supplier charged less than the order's price, and the goods that remain keep that price.
  cents = i128(line.amount.units).mul_div(line.matched(), line.quantity, :half_up)
    else panic("an undercharged line has some goods")
  min(Money.units(Int(cents)), line.matched_value())
}

// Tolerated differences are left alone, unless their sum is a reason for the hold.
pub fn are_all_lines_at_fault(lines: [Line], tolerances: Tolerances) -> Bool {
  small_differences(lines, tolerances) > total_allowance(lines, tolerances)
}

// Returns the lines as a credit note should leave them.
pub fn corrected(lines: [Line], tolerances: Tolerances) -> List<Line> {
  claim policy.clears(result, tolerances)
  claim result.size == lines.size

  claim every index, line in lines { result[index] == line or is_correction(result[index], line) }

  all_at_fault = are_all_lines_at_fault(lines, tolerances)
  after = lines.map(line => {
    if all_at_fault or not line.is_within(tolerances) { corrected_line(line) } else { line }
  })

  prove every line in after { policy.passes(line, tolerances) }
  prove policy.total_owed(after) == policy.total_owed(lines)
  prove every index, line in lines {
    policy.overcharge(after[index])
      == if all_at_fault or not policy.passes(line, tolerances) {
        0
      } else {
        policy.overcharge(line)
      }
  }

  proof what_is_left(lines, after, tolerances, all_at_fault, lines.size)
  after
}

proof fn what_is_left(
  lines: [Line],
  after: [Line],
  tolerances: Tolerances,
  all_at_fault: Bool,
  count: Int,
) {
  require 0 <= count <= lines.size == after.size
  require every index, line in lines {
    policy.overcharge(after[index])
      == if all_at_fault or not policy.passes(line, tolerances) {
        0
      } else {
        policy.overcharge(line)
      }
  }

  claim policy.total_overcharge(after[..count])
    == if all_at_fault { 0 } else { policy.passing_overcharge(lines[..count], tolerances) }

  if count > 0 {
    what_is_left(lines, after, tolerances, all_at_fault, count - 1)
  }
}
