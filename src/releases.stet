// Says what would release a held invoice.
import ./accounts { Entry }
import ./credit
import ./decision { Release }
import ./documents { CreditLine, ReceiptLine }
import ./numbers { Count }
import ./orders { Ordered, Orders }
import ./pairing { Paired }
import ./variance { Line, Tolerances }

// A credit note always would. If the goods may still arrive, their receipt is offered first, along
// with a credit note for whatever it wouldn't mend.
pub fn find(
  paired: [Paired],
  entries: [Entry],
  orders: Orders,
  tolerances: Tolerances,
) -> List<Release> {
  lines = entries.map(entry => entry.line())
  credit_only = Release { receipt: [], credit_note: credit_note(paired, lines, tolerances) }
  shortfalls =
    find_shortfalls(paired, entries, credit.are_all_lines_at_fault(lines, tolerances), tolerances)
  if shortfalls.is_empty() { return [credit_only] }

  delivered = entries.map(entry => after_receipt(entry, shortfalls).line())
  with_receipt = Release {
    receipt: shortfalls.map((account, shortfall) => receipt_line(orders.lines[account], shortfall)),
    credit_note: credit_note(paired, delivered, tolerances),
  }

  [with_receipt, credit_only]
}

// The goods that an order line has yet to receive, and the last invoice line that waits for them.
data Shortfall { count: Count, paired: Paired }

// Returns the shortfalls by account.
fn find_shortfalls(
  paired: [Paired],
  entries: [Entry],
  all_at_fault: Bool,
  tolerances: Tolerances,
) -> Map<Size, Shortfall> {
  var shortfalls = Map<Size, Shortfall>()
  for index, entry in entries {
    account = entry.charge.account else continue
    at_fault = all_at_fault or not entry.line().is_quantity_within(tolerances)
    if at_fault and entry.not_received() > 0 {
      // A later line's shortfall includes an earlier one's.
      shortfalls[account] = Shortfall { count: entry.shortfall(), paired: paired[index] }
    }
  }

  shortfalls
}

fn after_receipt(take entry: Entry, shortfalls: Map<Size, Shortfall>) -> Entry {
  if entry.charge.account is some(account) and shortfalls.get(account) is some(shortfall) {
    entry.balance.received += shortfall.count
  }

  entry
}

fn receipt_line(ordered: Ordered, shortfall: Shortfall) -> ReceiptLine {
  scale = shortfall.paired.scale
  goods = scale.plain_measure(shortfall.count, shortfall.paired.unit)
    else scale.measure(shortfall.count, ordered.unit)
    else panic("it's no more than was ordered")
  ReceiptLine {
    order: ordered.order,
    order_line: ordered.number,
    item: ordered.item,
    quantity: goods.quantity,
    unit: goods.unit,
  }
}

fn credit_note(paired: [Paired], lines: [Line], tolerances: Tolerances) -> List<CreditLine> {
  kept = List.filled_by(lines.size, index => kept_goods(lines[index], paired[index]))
  var note = List<CreditLine>()
  for index, after in credit.corrected(lines, kept, tolerances) {
    before = lines[index]
    amount = before.amount - after.amount
    goods = if after.quantity < before.quantity {
      paired[index].measure(before.excess())
    } else {
      none
    }

    if amount > 0 or goods is not none { note.push(CreditLine { line: index + 1, amount, goods }) }
  }

  note
}

// Returns the goods that are left once the line's excess is credited. If no unit can state that
// exactly, a credit note takes back a hair more. The amount has to allow for that, or the line
// could be left a cent over.
fn kept_goods(line: Line, paired: Paired) -> Count {
  stated = paired.measure(line.excess())
  count = paired.scale.count(stated.quantity, stated.unit)
    else panic("it's no more than the line first billed")
  max(line.quantity - count, 0)
}
