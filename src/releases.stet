// Says what would release a held invoice.
import ./accounts { Charge, Entry }
import ./bill { Bill, Extras }
import ./billing
import ./credit
import ./decision { Release }
import ./documents { CreditLine, ReceiptLine }
import ./extras
import ./freight { FreightAccounts }
import ./numbers { Amount, Count, cents_for }
import ./orders { Ordered, Orders }
import ./pairing { Paired, credit_fits }
import ./policy
import ./variance { Line, Tolerances }

// A credit note always would. If the goods may still arrive, their receipt is offered first, along
// with a credit note for whatever it wouldn't mend.
pub fn find(
  paired: [Paired],
  entries: [Entry],
  bill: Bill,
  freight: FreightAccounts,
  orders: Orders,
  tolerances: Tolerances,
) -> List<Release> {
  proved require are_lines_of(entries.map(entry => entry.line()), paired)
  claim result.last() is some(release)
    and release.receipt.is_empty()
    and is_note_for(release.credit_note, paired, entries.map(entry => entry.line()), tolerances)
  claim every release in result { credits_extras(release, paired, bill, freight, orders) }

  lines = entries.map(entry => entry.line())
  credit_only = release_by(credit_note(paired, lines, tolerances), paired, bill, freight, orders)
  shortfalls =
    find_shortfalls(paired, entries, credit.are_all_lines_at_fault(lines, tolerances), tolerances)
  if shortfalls.is_empty() { return [credit_only] }

  delivered = entries.map(entry => after_receipt(entry, shortfalls).line())
  with_receipt = Release {
    ..release_by(credit_note(paired, delivered, tolerances), paired, bill, freight, orders),
    receipt: shortfalls.map((account, shortfall) => receipt_line(orders.lines[account], shortfall)),
  }

  [with_receipt, credit_only]
}

// The extras are judged beside the lines as the credits leave them, since those lower the tax
// that's due, and may take back all the goods that the freight came with.
fn release_by(
  take credits: List<CreditLine>,
  paired: [Paired],
  bill: Bill,
  freight: FreightAccounts,
  orders: Orders,
) -> Release {
  proved require every at in 0..credits.size { credit_fits(paired, credits, at) }
  claim result.receipt.is_empty() and result.credit_note == old credits
  claim credits_extras(result, paired, bill, freight, orders)

  if bill.extras.freight == 0 and bill.extras.tax == 0 {
    return Release { receipt: [], credit_note: credits }
  }

  var credited = copy paired
  pairing.apply_all(edit credited, credits) catch _ { panic("a suggested credit fits its line") }
  charges = credited.map(line => line.charge)
  left = Bill { charges, extras: bill.extras, own_order: bill.own_order }
  off = extras.credit(left, freight, orders)
  Release {
    receipt: [],
    credit_note: credits,
    freight: unless_zero(off.freight),
    tax: unless_zero(off.tax),
  }
}

fn unless_zero(amount: Amount) -> Amount? {
  if amount > 0 { amount } else { none }
}

// The goods that an order line has yet to receive, and the last invoice line that waits for them.
data Shortfall { count: Count, paired: Paired }

// Returns the shortfalls by account.
fn find_shortfalls(
  paired: [Paired],
  entries: [Entry],
  all_at_fault: Bool,
  tolerances: Tolerances,
) -> Map<Size, Shortfall> {
  var shortfalls = Map<Size, Shortfall>()
  for index, entry in entries {
    account = entry.charge.account else continue
    at_fault = all_at_fault or not entry.line().is_quantity_within(tolerances)
    if at_fault and entry.not_received() > 0 {
      // A later line's shortfall includes an earlier one's.
      shortfalls[account] = Shortfall { count: entry.shortfall(), paired: paired[index] }
    }
  }

  shortfalls
}

fn after_receipt(take entry: Entry, shortfalls: Map<Size, Shortfall>) -> Entry {
  if entry.charge.account is some(account) and shortfalls.get(account) is some(shortfall) {
    entry.balance.received += shortfall.count
  }

  entry
}

fn receipt_line(ordered: Ordered, shortfall: Shortfall) -> ReceiptLine {
  scale = shortfall.paired.scale
  goods = scale.plain_measure(shortfall.count, shortfall.paired.unit)
    else scale.measure(shortfall.count, ordered.unit)
    else panic("it's no more than was ordered")
  ReceiptLine {
    order: ordered.order,
    order_line: ordered.number,
    item: ordered.item,
    quantity: goods.quantity,
    unit: goods.unit,
  }
}

spec fn are_lines_of(lines: [Line], paired: [Paired]) -> Bool {
  lines.size == paired.size and every index, line in lines {
    line.quantity == paired[index].charge.quantity and line.amount == paired[index].charge.amount
  }
}

// The line at `index` as the note leaves it, with the same goods available.
pub spec fn left_by(line: Line, paired: Paired, note: [CreditLine], index: Int) -> Line {
  left = paired.left().less(note, index, paired.scale)
  Line {
    ..line,
    quantity: left.goods,
    amount: Amount.units(min(max(left.cents, 0), Int.max_value())),
  }
}

pub spec fn all_credited(lines: [Line], paired: [Paired], note: [CreditLine]) -> [Line] {
  opaque

  claim result.size == min(lines.size, paired.size)
  claim every index, line in result { line == left_by(lines[index], paired[index], note, index) }

  range_list(0, min(lines.size, paired.size))
    .map(index => left_by(lines[index], paired[index], note, index))
}

// The charge at `index` as the note leaves it.
pub spec fn charge_after(paired: Paired, note: [CreditLine], index: Int) -> Charge {
  left = paired.left().less(note, index, paired.scale)
  Charge {
    ..paired.charge,
    quantity: left.goods,
    amount: Amount.units(min(max(left.cents, 0), Int.max_value())),
  }
}

pub spec fn charges_after(paired: [Paired], note: [CreditLine]) -> [Charge] {
  opaque

  claim result.size == paired.size
  claim every index, line in paired { result[index] == charge_after(line, note, index) }

  range_list(0, paired.size).map(index => charge_after(paired[index], note, index))
}

// The release takes off the freight and the tax that would be over once its lines are credited.
pub spec fn credits_extras(
  release: Release,
  paired: [Paired],
  bill: Bill,
  freight: FreightAccounts,
  orders: Orders,
) -> Bool {
  off = Extras { freight: release.freight else 0, tax: release.tax else 0 }
  left = Bill { ..bill, charges: charges_after(paired, release.credit_note) }
  policy.is_extras_credit(off, left, freight, orders)
}

// `after` has no variance, and has lost goods only if some were missing. Unless the line was
// undercharged, it comes to exactly the order's price.
pub spec fn is_mended(after: Line, line: Line) -> Bool {
  policy.agrees(after)
    and (line.quantity > line.available or after.quantity == line.quantity)
    and (line.amount.units < cents_for(line.price, line.quantity)
      or after.amount.units == cents_for(line.price, after.quantity))
}

// The goods that a credit takes back are the missing ones, rounded up in the line's sixth place.
pub spec fn takes_only_excess(credit: CreditLine, line: Line, paired: Paired) -> Bool {
  excess = max(line.quantity - line.available, 0)
  billing.goods_in(credit, paired.scale) < excess + paired.scale.size_of(paired.unit)
}

// The note can be applied, mends each line that it names, and leaves an invoice that clears. It
// leaves the lines that pass by themselves alone if their sum is allowed, and else mends them all.
pub spec fn is_note_for(
  note: [CreditLine],
  paired: [Paired],
  lines: [Line],
  tolerances: Tolerances,
) -> Bool {
  opaque

  after = all_credited(lines, paired, note)
  small = policy.passing_overcharge(lines, tolerances)
  (every at in 0..note.size { credit_fits(paired, note, at) })
    and policy.clears(after, tolerances)
    and (if policy.allows(tolerances.invoice, small, policy.total_owed(after)) {
      every credit in note {
        lines.get(credit.line - 1) is some(line) and not policy.passes(line, tolerances)
      }
    })
    and (if not policy.allows(tolerances.invoice, small, policy.total_owed(lines)) {
      every line in after { policy.agrees(line) }
    })
    and every credit in note {
      index = credit.line - 1
      index < after.size
        and is_mended(after[index], lines[index])
        and takes_only_excess(credit, lines[index], paired[index])
        and note.count(other => other.line == credit.line) == 1
    }
}

fn credit_note(paired: [Paired], lines: [Line], tolerances: Tolerances) -> List<CreditLine> {
  proved require are_lines_of(lines, paired)
  claim is_note_for(result, paired, lines, tolerances)

  kept = List.filled_by(lines.size, index => kept_goods(lines[index], paired[index]))
  corrected = credit.corrected(lines, kept, tolerances)
  prove every index, line in lines {
    corrected[index] == line
      or is_mended(corrected[index], line) and corrected[index].quantity == kept[index]
  }

  prove every index, line in lines {
    corrected[index].price == line.price
      and corrected[index].available <= line.available
      and corrected[index].amount <= line.amount
  }

  var note = List<CreditLine>()
  for index, after in corrected {
    invariant every credit in note {
      credit.line <= index and corrected[credit.line - 1] != lines[credit.line - 1]
    }

    invariant every credit in note {
      takes_only_excess(credit, lines[credit.line - 1], paired[credit.line - 1])
        and note.count(other => other.line == credit.line) == 1
    }

    invariant every at in 0..note.size { credit_fits(paired, note, at) }
    invariant every at, line in lines {
      left = if at < index { corrected[at] } else { line }
      paired[at].left().less(note, at, paired[at].scale)
        == billing.Left { goods: left.quantity, cents: left.amount.units }
    }

    before = lines[index]
    amount = before.amount - after.amount
    goods = if after.quantity < before.quantity {
      paired[index].measure(before.excess())
    } else {
      none
    }

    if amount > 0 or goods is not none { note.push(CreditLine { line: index + 1, amount, goods }) }
  }

  prove every index, line in all_credited(lines, paired, note) {
    policy.owed(line) == policy.owed(corrected[index])
  }

  proof policy.more_goods_still_clear(corrected, all_credited(lines, paired, note), tolerances)
  note
}

// Returns the goods that are left once the line's excess is credited. If no unit can state that
// exactly, a credit note takes back a hair more. The amount has to allow for that, or the line
// could be left a cent over.
fn kept_goods(line: Line, paired: Paired) -> Count {
  claim result <= min(line.quantity, line.available)
  claim if line.quantity <= line.available { result == line.quantity }

  stated = paired.measure(line.excess())
  count = paired.scale.count(stated.quantity, stated.unit)
    else panic("it's no more than the line first billed")
  max(line.quantity - count, 0)
}
