// Rules that take several calls of a Ledger to state. These functions are only here to be proved.
part of ledger

pub type Document =
  | order(Order)
  | receipt(Receipt)
  | earlier(Invoice)
  | invoice(Invoice)
  | short_paid(Invoice, Decision)

// The goods of one receipt that some lines of a decision name on one order line.
spec fn named_on(lines: [LineResult], ordered: Ordered, receipt: Text, scale: Scale) -> Int {
  lines.sum(line => {
    if line.pairing is some(pairing)
        and pairing.order == ordered.order
        and pairing.order_line == ordered.number {
      pairing.least_from(receipt, scale)
    } else {
      0
    }
  })
}

// The goods of one receipt that are billed on the order line at `at`.
spec fn Ledger.spent(self, at: Int, receipt: Text) -> Int {
  if 0 <= at < @orders.lines.size {
    @orders.lines[at].share_of(receipt, @accounts.balances[at].billed)
  } else {
    0
  }
}

// Whatever documents come, in whatever order, the invoices that clear name no more of a receipt's
// goods on an order line than it brought, less those that were billed before.
pub fn receipts_never_overlap(
  start: Ledger,
  documents: [Document],
  at: Size,
  receipt: Text,
) -> ProofOnly<Bool> {
  require at < start.orders.lines.size
  claim result

  spec ordered = start.orders.lines[at]
  spec scale = start.units.scale(ordered.item)
  spec var named = 0
  var ledger = copy start
  for document in documents {
    invariant at < ledger.orders.lines.size and ledger.orders.lines[at].continues(ordered)
    invariant start.spent(at, receipt) + named <= ledger.spent(at, receipt)

    spec before = ledger
    cleared = ledger.enter(document)
    proof orders.share_is_bounded(
      before.orders.lines[at],
      ledger.orders.lines[at],
      receipt,
      before.accounts.balances[at].billed,
      ledger.accounts.balances[at].billed,
    )
    spec named += named_on(cleared, ordered, receipt, scale)
  }

  proof_only(start.spent(at, receipt) + named <= ledger.orders.lines[at].brought_by(receipt))
}

// Returns the decision's lines if the document is an invoice that clears.
fn Ledger.enter(edit self, document: Document) -> List<LineResult> {
  spec before = old self

  claim every at, ordered in before.orders.lines {
    every receipt: Text {
      result.is_empty()
        or before.spent(at, receipt)
            + named_on(result, ordered, receipt, before.units.scale(ordered.item))
          <= @spent(at, receipt)
    }
  }

  {
    match document {
      :order(order) => @add_order(order)
      :receipt(receipt) => @add_receipt(receipt)
      :earlier(invoice) => @add_earlier_invoice(invoice)
      :short_paid(invoice, held) => { _ = @short_pay(invoice, held) }
      :invoice(invoice) => {
        decision = @submit(invoice)
        if decision.status == :clear {
          prove every at, ordered in before.orders.lines {
            every receipt: Text {
              before.spent(at, receipt)
                  + named_on(decision.lines, ordered, receipt, before.units.scale(ordered.item))
                <= @spent(at, receipt)
            }
          } by {
            lines_take_turns(
              before,
              before.charges_of(invoice),
              decision.lines,
              at,
              receipt,
              decision.lines.size,
            )
          }

          return decision.lines
        }
      }
    }
  } catch _ {}

  []
}

// The first `count` lines name only goods that their own charges bill.
proof fn lines_take_turns(
  ledger: Ledger,
  charges: [Charge],
  lines: [LineResult],
  at: Int,
  receipt: Text,
  count: Int,
) {
  require 0 <= at < ledger.orders.lines.size, 0 <= count <= lines.size == charges.size
  require every index, line in lines { ledger.explains(line, charges, index) }

  spec ordered = ledger.orders.lines[at]
  spec billed = ledger.accounts.balances[at].billed
  claim ordered.share_of(receipt, billed)
      + named_on(lines[..count], ordered, receipt, ledger.units.scale(ordered.item))
    <= ordered.share_of(receipt, billed + drawn(charges[..count], at))

  if count > 0 {
    last = count - 1
    lines_take_turns(ledger, charges, lines, at, receipt, last)
    if charges[last].account == at {
      matched = min(charges[last].quantity, available_to(charges, last, ledger.accounts.balances))
      orders.share_is_bounded(
        ordered,
        ordered,
        receipt,
        billed + drawn(charges[..last], at) + matched,
        billed + drawn(charges[..count], at),
      )
    }
  }
}

// Whatever documents come, in whatever order, no invoice clears or is paid in part with freight
// that takes the order's total above what it allows. The total is added up here, from the order's
// share of each invoice.
pub fn freight_is_never_overpaid(
  start: Ledger,
  order: Order,
  documents: [Document],
) -> ProofOnly<Bool> {
  claim if succeeds { result }

  spec var total = 0
  spec var is_overpaid = false
  var ledger = copy start
  ledger.add_order(order)
  for document in documents {
    invariant ledger.orders.terms_of(order.id)?.most_freight == order.freight
    invariant not is_overpaid and total <= ledger.freight.charged_to(order.id)

    spec before = ledger
    match document {
      :order(other) => ledger.add_order(other) catch _ {}
      :receipt(receipt) => ledger.add_receipt(receipt) catch _ {}
      :earlier(invoice) => {
        ledger.add_earlier_invoice(invoice) catch _ { continue }
        spec total += before.freight_to(order.id, invoice)
      }
      :invoice(invoice) => {
        decision = ledger.submit(invoice) catch _ { continue }
        if decision.status == :hold { continue }
        spec total += before.freight_to(order.id, invoice)
        spec is_overpaid =
          is_overpaid or before.freight_to(order.id, invoice) > 0 and total > order.freight.units
      }
      :short_paid(invoice, held) => {
        payment = ledger.short_pay(invoice, held) catch _ { continue }
        paid = payment else continue
        spec total += before.freight_to(order.id, paid.invoice)
        spec is_overpaid = is_overpaid
          or before.freight_to(order.id, paid.invoice) > 0 and total > order.freight.units
      }
    }
  }

  proof_only(not is_overpaid)
}

// An invoice that clears is accepted as an earlier one, and that leaves the ledger just as clearing
// it did. So the invoices after it get the same answers either way.
pub fn cleared_can_be_moved(ledger: Ledger, invoice: Invoice) -> ProofOnly<Bool> {
  claim succeeds and result

  proof maps_go_by_entries()
  var same_run = copy ledger, next_run = copy ledger
  decision = same_run.submit(invoice) catch _ { return proof_only(true) }
  if decision.status == :hold { return proof_only(true) }

  next_run.add_earlier_invoice(invoice)
  freight = ledger.freight_after(invoice)
  prove identical(next_run.freight, freight) and identical(same_run.freight, freight)

  // Both add the same id last, so even the sets' orders agree.
  prove identical(next_run.approved, same_run.approved)
  proof_only(identical(next_run, same_run))
}

// An invoice that's held is still held after any other is submitted.
pub fn held_stays_held(start: Ledger, held: Invoice, other: Invoice) -> ProofOnly<Bool> {
  claim succeeds and result

  var ledger = copy start
  first = ledger.submit(held) catch _ { return proof_only(true) }
  if first.status == :clear { return proof_only(true) }

  _ = ledger.submit(other) catch _ { return proof_only(true) }
  proof policy.more_goods_still_clear(ledger.lines_of(held), start.lines_of(held), start.tolerances)
  spec ids = policy.billed_orders(start.bill_of(held), start.orders)
  proof policy.less_is_left(ids, start.freight, ledger.freight, start.orders)
  again = ledger.submit(held)
  proof_only(again.status == :hold)
}

// A held invoice that isn't a duplicate is offered a credit note that needs no receipt. With that
// note added as it's written, under a new id, the invoice clears.
pub fn suggested_credit_clears(start: Ledger, invoice: Invoice, id: Id) -> ProofOnly<Bool> {
  proved require billing.is_new_id(id, invoice.credit_notes)
  claim succeeds and result

  var ledger = copy start
  held = ledger.submit(invoice) catch _ { return proof_only(true) }
  if held.status == :clear or held.holds.has(:duplicate) { return proof_only(true) }

  release = held.releases.last() else return proof_only(false)
  note = release.credit_note
  again = Invoice { ..invoice, credit_notes: invoice.credit_notes + [release.note(id)] }

  note_clears(start, invoice, again, release, id)
  spec before = start.lines_of(invoice)
  spec after = start.lines_of(again)
  released = ledger.submit(again)
  proof_only(
    release.receipt.is_empty() and released.status == :clear and every credit in note {
      index = credit.line - 1
      released.lines[index].variance == 0
        and released.lines[index].amount == after[index].amount
        and releases.is_mended(after[index], before[index])
    }
  )
}

// If nothing else is paid in between, a hold is paid exactly its amount less the suggested credit
// note that needs no receipt. It's paid nothing if that leaves less than 1% of its goods, or if
// it's a duplicate.
pub fn undisputed_part_is_paid(start: Ledger, invoice: Invoice) -> ProofOnly<Bool> {
  claim succeeds and result

  var ledger = copy start
  held = ledger.submit(invoice) catch _ { return proof_only(true) }
  if held.status == :clear { return proof_only(true) }

  if held.holds.has(:duplicate) {
    payment = ledger.short_pay(invoice, held)
    return proof_only(payment is none)
  }

  release = held.releases.last() else return proof_only(false)
  again = withhold(invoice, release)
  note_clears(start, invoice, again, release, again.credit_notes[invoice.credit_notes.size].id)
  paid = ledger.short_pay(invoice, held)?.amount else 0
  spec undisputed = held.amount.units - cents_in(release)
  proof_only(paid.units == if start.is_worth_paying(again, invoice) { undisputed } else { 0 })
}

// `again` is the invoice with the note that `submit` suggests.
fn note_clears(start: Ledger, invoice: Invoice, again: Invoice, release: Release, id: Id) {
  spec before = start.lines_of(invoice)
  spec after = start.lines_of(again)

  proved require billing.is_acceptable(invoice, start.orders, start.units)
    and not start.has_approved(invoice)
  proved require billing.is_new_id(id, invoice.credit_notes)
    and again == Invoice { ..invoice, credit_notes: again.credit_notes }
    and again.credit_notes == invoice.credit_notes + [release.note(id)]
  proved require if pairing.pair_invoice(invoice, start.orders, start.units) returns paired {
    releases.is_note_for(release.credit_note, paired, before, start.tolerances)
      and releases.credits_extras(
        release,
        paired,
        start.bill_of(invoice),
        start.freight,
        start.orders,
      )
  }

  claim succeeds and start.would_clear(again)
  claim every credit in release.credit_note {
    credit.line <= after.size
      and releases.is_mended(after[credit.line - 1], before[credit.line - 1])
  }

  // These steps show that the note leaves just the lines that `is_note_for` says will clear.
  note = release.credit_note
  paired = pairing.pair_invoice(invoice, start.orders, start.units)
  spec promised = releases.all_credited(before, paired, note)
  proof note_is_accepted(start, invoice, again, paired, release.note(id))
  repaired = pairing.pair_invoice(again, start.orders, start.units)
  spec charges = start.charges_of(invoice)
  spec credited = start.charges_of(again)
  prove every index, charge in charges {
    charge == paired[index].charge and credited[index] == repaired[index].charge
  }

  prove every index, line in paired {
    repaired[index].left() == line.left().less(note, index, line.scale)
  }

  prove every index, charge in charges {
    credited[index].account == charge.account
      and credited[index].price == charge.price
      and credited[index].quantity <= charge.quantity
  }

  prove every index, line in promised { policy.has_more_goods(after[index], line) } by {
    less_is_drawn(charges, credited, charges[index].account else 0, index)
  }

  proof policy.more_goods_still_clear(promised, after, start.tolerances)

  // It leaves just the charges that its freight and tax were worked out for.
  prove credited == releases.charges_after(paired, note)
  proof policy.due_is_within_limit(billing.freight_on(again), start.bill_of(again), start.orders)
}

// `again` is the invoice with one more note, whose credits fit.
proof fn note_is_accepted(
  ledger: Ledger,
  invoice: Invoice,
  again: Invoice,
  paired: [Paired],
  note: CreditNote,
) {
  spec notes = invoice.credit_notes

  require again.supplier == invoice.supplier,
    again.order == invoice.order,
    again.lines == invoice.lines
  require again.freight == invoice.freight, again.tax == invoice.tax
  require note.freight.units <= billing.freight_on(invoice),
    note.tax.units <= billing.tax_on(invoice)
  require again.credit_notes == notes + [note], billing.is_new_id(note.id, notes)
  require billing.is_acceptable(invoice, ledger.orders, ledger.units),
    paired.size == invoice.lines.size
  require every index, line in invoice.lines {
    paired[index].is_for(invoice, line, ledger.orders, ledger.units)
      and paired[index].left() == billing.left_on(line, index, notes, ledger.units)
  }

  require every at in 0..note.lines.size { pairing.credit_fits(paired, note.lines, at) }

  claim billing.is_acceptable(again, ledger.orders, ledger.units)

  prove again.credit_notes[..notes.size] == notes

  prove billing.note_fits(invoice.lines, again.credit_notes, notes.size, ledger.units)
  prove billing.is_in_range(again, ledger.orders, ledger.units)
}

// One more note takes its total off the invoice's amount.
proof fn note_comes_off(ledger: Ledger, invoice: Invoice, again: Invoice, note: CreditNote) {
  spec notes = again.credit_notes
  spec count = invoice.credit_notes.size
  spec units = ledger.units

  require again == Invoice { ..invoice, credit_notes: notes },
    notes == invoice.credit_notes + [note]
  require billing.is_acceptable(again, ledger.orders, units)

  claim ledger.cents_on(again) == ledger.cents_on(invoice) - billing.cents_in(note)

  prove notes[..count] == invoice.credit_notes
  before = ledger.lines_of(invoice)
  after = ledger.lines_of(again)
  prove every index, line in before {
    line.amount.units == after[index].amount.units + billing.cents_off(note.lines, index)
  } by {
    billing.no_line_is_overdrawn(again.lines, notes, count, index, units)
    billing.no_line_is_overdrawn(again.lines, notes, count + 1, index, units)
  }

  prove billing.note_fits(again.lines, notes, count, units)
  prove every credit in note.lines { credit.line <= before.size }
  billing.credits_add_up(note.lines, before.size)
  credits_come_off(before, after, note.lines, before.size)
  prove note.lines.sum(credit => if credit.line <= before.size { credit.amount.units } else { 0 })
    == note.lines.sum(credit => credit.amount.units)
  prove billing.freight_on(again) == billing.freight_on(invoice) - note.freight.units
  prove billing.tax_on(again) == billing.tax_on(invoice) - note.tax.units
}

proof fn credits_come_off(before: [Line], after: [Line], credits: [CreditLine], count: Int) {
  require 0 <= count <= before.size == after.size
  require every index, line in before {
    line.amount.units == after[index].amount.units + billing.cents_off(credits, index)
  }

  claim before[..count].sum(line => line.amount.units)
    == after[..count].sum(line => line.amount.units)
      + range_list(0, count).sum(index => billing.cents_off(credits, index))

  if count > 0 { credits_come_off(before, after, credits, count - 1) }
}

proof fn less_is_drawn(charges: [Charge], credited: [Charge], account: Int, count: Int) {
  require 0 <= count <= charges.size == credited.size
  require every index, charge in charges {
    credited[index].account == charge.account and credited[index].quantity <= charge.quantity
  }

  claim drawn(credited[..count], account) <= drawn(charges[..count], account)

  if count > 0 { less_is_drawn(charges, credited, account, count - 1) }
}

// The lines differ at most in the unit that their goods are stated in.
spec fn is_restated(line: InvoiceLine, other: InvoiceLine, units: Units) -> Bool {
  other == InvoiceLine { ..line, quantity: other.quantity, unit: other.unit }
    and units.scale(line.item).converts(line.unit, other.unit)
    and billing.goods_on(line, units) == billing.goods_on(other, units)
}

// An invoice that bills the same goods in other units gets the same status, amount and variances,
// and leaves the same ledger. If one is refused, so is the other.
pub fn units_change_nothing(start: Ledger, boxes: Invoice, pieces: Invoice) -> ProofOnly<Bool> {
  proved require pieces.id == boxes.id
    and pieces.supplier == boxes.supplier
    and pieces.order == boxes.order
  proved require pieces.freight == boxes.freight and pieces.tax == boxes.tax
  proved require pieces.credit_notes == boxes.credit_notes and pieces.lines.size == boxes.lines.size
  proved require every index, line in boxes.lines {
    is_restated(line, pieces.lines[index], start.units)
  }

  claim succeeds and result

  proof maps_go_by_entries()
  proof charges_are_the_same(start, boxes, pieces)
  var one = copy start, other = copy start
  by_box = one.submit(boxes) catch _ {
    _ = other.submit(pieces) catch _ { return proof_only(true) }
    return proof_only(false)
  }

  by_piece = other.submit(pieces)
  if by_box.status == :clear {
    one_freight = start.freight_after(boxes)
    other_freight = start.freight_after(pieces)
    prove identical(one_freight, other_freight)
  }

  proof_only(
    by_box.status == by_piece.status
      and by_box.amount == by_piece.amount
      and by_box.variance == by_piece.variance
      and by_box.lines.map(line => line.variance) == by_piece.lines.map(line => line.variance)
      and identical(one, other)
  )
}

proof fn charges_are_the_same(ledger: Ledger, boxes: Invoice, pieces: Invoice) {
  spec notes = boxes.credit_notes
  spec units = ledger.units

  require pieces.supplier == boxes.supplier, pieces.order == boxes.order
  require pieces.freight == boxes.freight, pieces.tax == boxes.tax
  require pieces.credit_notes == notes, pieces.lines.size == boxes.lines.size
  require every index, line in boxes.lines { is_restated(line, pieces.lines[index], units) }

  claim ledger.charges_of(boxes) == ledger.charges_of(pieces)
  claim billing.is_acceptable(boxes, ledger.orders, units)
    == billing.is_acceptable(pieces, ledger.orders, units)

  prove every index, line in boxes.lines {
    billing.billed_line(boxes, line, ledger.orders, units)
      == billing.billed_line(pieces, pieces.lines[index], ledger.orders, units)
  }

  prove every index, line in boxes.lines {
    every count in 0..=notes.size {
      billing.left_on(line, index, notes[..count], units)
        == billing.left_on(pieces.lines[index], index, notes[..count], units)
    }
  }

  prove every index, line in boxes.lines {
    billing.left_on(line, index, notes, units)
      == billing.left_on(pieces.lines[index], index, notes, units)
  }

  prove every index, line in boxes.lines {
    billing.amount_and_cost(boxes, line, ledger.orders, units)
      == billing.amount_and_cost(pieces, pieces.lines[index], ledger.orders, units)
  }

  prove billing.is_in_range(boxes, ledger.orders, units)
    == billing.is_in_range(pieces, ledger.orders, units)
  prove every at in 0..notes.size {
    billing.note_fits(boxes.lines, notes, at, units)
      == billing.note_fits(pieces.lines, notes, at, units)
  }
}
