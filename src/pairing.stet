// Turns the lines of receipts and invoices into counts on accounts, and checks their numbers'
// ranges. It takes an invoice's credit notes off its lines, its freight and its tax, and keeps
// track of what they refund for the goods that they take back.
import ./accounts { Charge }
import ./bill { Bill, Extras }
import ./billing { Left }
import ./documents { CreditLine, CreditNote, Invoice, InvoiceLine, Receipt, id_key }
import ./numbers { Amount, Count, Price, cents_for, max_count }
import ./orders { Orders, Reference }
import ./policy
import ./refusal { Cause, Mismatch, Refund, Refusal }
import ./units { Measure, Scale, Units }
import ./variance { Line, Tolerances }

// Returns each line's account and quantity.
pub fn pair_receipt(receipt: Receipt, orders: Orders, units: Units) -> List<(Size, Count)> {
  claim if succeeds { result.size == receipt.lines.size }
  claim if succeeds {
    every index, line in receipt.lines {
      billing.received_line(receipt, line, orders, units) == result[index].0
        and result[index].1 == units.scale(line.item).steps(line.quantity, line.unit)
    }
  }

  var deliveries = List<(Size, Count)>(), totals = Map<Size, Count>()
  for index, line in receipt.lines {
    place = "receipt {receipt.id}, line {index + 1}"
    reference = Reference {
      supplier: none,
      order: line.order else receipt.order,
      order_line: line.order_line,
      item: line.item,
      unit: line.unit,
    }

    account = orders.find(reference, units) catch mismatch {
      fail Refusal { place, cause: :unpaired(mismatch) }
    }

    quantity = units.scale(line.item).count(line.quantity, line.unit)
      else fail Refusal { place, cause: :too_large }

    // An order line may receive more than it ordered, but not enough to overflow.
    edit total = totals.get_or_insert(account, orders.lines[account].received())
    total += quantity
    if total > 2 * max_count { fail Refusal { place, cause: :too_large } }
    deliveries.push((account, quantity))
  }

  deliveries
}

// An invoice's line. If it has a mismatch, its charge has no account and the order's price is 0.
pub data Paired {
  item: Str,
  unit: Str,
  scale: read Scale,
  charge: Charge,
  mismatch: Mismatch?,
  // The goods that credit notes took off the charge, and the amounts of the credits that took them.
  taken_back: Count = 0,
  refunded: Amount = 0,
}

// It's charged to the account of the line's own order line, at that line's price.
pub spec fn Paired.is_for(
  self,
  invoice: Invoice,
  line: InvoiceLine,
  orders: Orders,
  units: Units,
) -> Bool {
  position = billing.billed_line(invoice, line, orders, units)
  @item == line.item
    and @unit == line.unit
    and identical(@scale, units.scale(line.item))
    and @charge.account == position
    and @charge.price == billing.order_price(position, orders)
    and (@mismatch is none) == (position is not none)
}

pub spec fn Paired.left(self) -> Left {
  Left { goods: @charge.quantity, cents: @charge.amount.units }
}

// It has what the notes leave of the line at `index`, and what they take back.
spec fn Paired.is_after(
  self,
  line: InvoiceLine,
  index: Int,
  notes: [CreditNote],
  units: Units,
) -> Bool {
  @left() == billing.left_on(line, index, notes, units)
    and @taken_back == billing.goods_on(line, units) - @charge.quantity
    and @refunded.units == billing.refund_on(index, notes)
}

// States some of the line's goods.
pub fn Paired.measure(self, count: Count) -> Measure {
  claim @scale.states(result, count, @unit)
  claim @scale.steps(result.quantity, result.unit) < count + @scale.size_of(@unit)

  @scale.plain_measure(count, @unit) else panic("it's no more than the line's own quantity")
}

// What's left of the line, as if all its goods had arrived.
pub fn Paired.as_line(self) -> Line {
  Charge { quantity, amount, price, .. } = @charge
  Line { quantity, amount, price, available: quantity }
}

// Returns the refund if it's more than a cent short, and what's left of the line is overpriced. The
// goods that were taken back are then still paid for.
pub fn Paired.short_refund(self, tolerances: Tolerances) -> Refund? {
  spec cents = cents_for(@charge.price, @taken_back)
  claim (result is none)
    == (policy.price_passes(@as_line(), tolerances) or @refunded.units >= cents - 1)
  claim if result is some(refund) { refund.amount == @refunded and refund.cost.units == cents }

  if @as_line().is_price_within(tolerances) { return none }

  cost = @charge.price.of(@taken_back) else panic("it's no more than the line's own cost")
  if cost - @refunded > 0.01 { Refund { amount: @refunded, cost } } else { none }
}

// Returns what the invoice's credit notes leave of each line, and of the invoice as a whole.
pub fn read_invoice(invoice: Invoice, orders: Orders, units: Units) -> (List<Paired>, Bill) {
  claim succeeds == billing.is_acceptable(invoice, orders, units)
  claim if succeeds { result.1 == billing.bill_of(invoice, orders, units) }
  claim if succeeds {
    result.0.size == invoice.lines.size and every index, line in result.0 {
      line.is_for(invoice, invoice.lines[index], orders, units)
        and line.charge == result.1.charges[index]
    }
  }

  lines = pair_invoice(invoice, orders, units)
  is_own = orders.mismatch(invoice.supplier, invoice.order) is none
  bill = Bill {
    charges: lines.map(line => line.charge),
    extras: extras_of(invoice),
    own_order: if is_own { invoice.order } else { none },
  }

  (lines, bill)
}

// Returns what's left of each line after the invoice's credit notes.
pub fn pair_invoice(invoice: Invoice, orders: Orders, units: Units) -> List<Paired> {
  claim if succeeds { result.size == invoice.lines.size }
  claim if succeeds {
    every line in result { (line.mismatch is none) == (line.charge.account is not none) }
  }

  claim succeeds == billing.are_lines_acceptable(invoice, orders, units)
  claim if succeeds {
    every index, line in invoice.lines {
      result[index].is_for(invoice, line, orders, units)
        and result[index].is_after(line, index, invoice.credit_notes, units)
    }
  }

  claim if succeeds {
    result.map(line => line.charge) == billing.charges_of(invoice, orders, units)
  }

  var lines = pair_lines(invoice, orders, units), ids = Set<Text>()
  spec notes = invoice.credit_notes
  for done, note in invoice.credit_notes {
    invariant lines.size == invoice.lines.size
    invariant every index, line in invoice.lines {
      lines[index].is_for(invoice, line, orders, units)
        and lines[index].is_after(line, index, notes[..done], units)
    }

    invariant every at in 0..done { billing.note_fits(invoice.lines, notes, at, units) }
    invariant every key: Text {
      ids.has(key) == any each in notes[..done] { id_key(each.id) == key }
    }

    if not ids.add(id_key(note.id)) { fail note_refusal(invoice, note, :repeated_id) }
    apply_all(edit lines, note.lines) catch cause { fail note_refusal(invoice, note, cause) }
  }

  lines
}

// Returns what's left of the freight and the tax after the invoice's credit notes.
fn extras_of(invoice: Invoice) -> Extras {
  claim succeeds == (billing.freight_on(invoice) >= 0 and billing.tax_on(invoice) >= 0)
  claim if succeeds { result == billing.extras_on(invoice) }

  var left = Extras { freight: invoice.freight, tax: invoice.tax }
  for note in invoice.credit_notes {
    if note.freight > left.freight { fail note_refusal(invoice, note, :too_much_freight) }
    if note.tax > left.tax { fail note_refusal(invoice, note, :too_much_tax) }
    left.freight -= note.freight
    left.tax -= note.tax
  }

  left
}

fn note_refusal(invoice: Invoice, note: CreditNote, cause: Cause) -> Refusal {
  Refusal { place: "invoice {invoice.id}, credit note {note.id}", cause }
}

// The credit at `at` fits what the ones before it leave of its line.
pub spec fn credit_fits(lines: [Paired], credits: [CreditLine], at: Int) -> Bool {
  credit = credits.get(at) else return false
  lines.get(credit.line - 1) is some(line)
    and line.left()
      .less(credits[..at], credit.line - 1, line.scale)
      .accepts(credit, line.scale, line.unit)
}

// Only the goods and the money differ, and the goods that are gone were taken back.
spec fn Paired.is_credited_from(self, before: Paired) -> Bool {
  identical(self, Paired {
    ..before,
    charge: Charge { ..before.charge, quantity: @charge.quantity, amount: @charge.amount },
    taken_back: @taken_back,
    refunded: @refunded,
  }) and @charge.quantity + @taken_back == before.charge.quantity + before.taken_back
}

pub fn apply_all(edit lines: List<Paired>, credits: [CreditLine]) {
  spec before = old lines

  claim succeeds == every at in 0..credits.size { credit_fits(before, credits, at) }
  claim lines.size == before.size
  claim if succeeds {
    every index, line in before {
      lines[index].is_credited_from(line)
        and lines[index].left() == line.left().less(credits, index, line.scale)
        and lines[index].refunded.units == line.refunded.units + billing.refund_off(credits, index)
    }
  }

  for done, credit in credits {
    invariant every index, line in before {
      lines[index].is_credited_from(line)
        and lines[index].left() == line.left().less(credits[..done], index, line.scale)
        and lines[index].refunded.units
          == line.refunded.units + billing.refund_off(credits[..done], index)
    }

    edit line = lines.get(credit.line - 1) else fail Cause.no_such_line
    line.apply(credit)
  }
}

fn Paired.apply(edit self, credit: CreditLine) {
  spec before = old self

  claim succeeds == before.left().accepts(credit, @scale, @unit)
  claim @is_credited_from(before)
  claim if succeeds {
    @charge.amount == before.charge.amount - credit.amount
      and @charge.quantity == max(before.charge.quantity - billing.goods_in(credit, @scale), 0)
      and @refunded.units == before.refunded.units + billing.refund_in(credit)
  }

  if credit.amount > @charge.amount { fail Cause.over_credited }
  @charge.amount -= credit.amount

  goods = credit.goods else return
  if not @scale.converts(goods.unit, @unit) { fail Cause.unpaired(:no_conversion) }
  count = @scale.count(goods.quantity, goods.unit) else fail Cause.over_credited
  if count == 0 { return }

  // If the unit can't state what's left exactly, the credit may have that rounded up.
  if count > @charge.quantity and @scale.measure(@charge.quantity, goods.unit) != goods {
    fail Cause.over_credited
  }

  taken = min(count, @charge.quantity)
  @charge.quantity -= taken
  @taken_back += taken
  @refunded += credit.amount
}

fn pair_lines(invoice: Invoice, orders: Orders, units: Units) -> List<Paired> {
  claim succeeds == billing.is_in_range(invoice, orders, units)
  claim if succeeds { result.size == invoice.lines.size }
  claim if succeeds {
    every index, line in invoice.lines {
      result[index].is_for(invoice, line, orders, units)
        and result[index].is_after(line, index, [], units)
    }
  }

  var lines = List<Paired>(), cents: i128 = 0, goods: Count = 0
  for index, line in invoice.lines {
    invariant lines.size == index
    invariant cents <= Int.max_value()
      and cents
        == invoice.lines[..index].sum(each => billing.amount_and_cost(invoice, each, orders, units))
    invariant goods <= max_count
      and goods == invoice.lines[..index].sum(each => billing.goods_on(each, units))
    invariant every at, each in invoice.lines[..index] {
      lines[at].is_for(invoice, each, orders, units)
        and lines[at].is_after(each, at, [], units)
        and billing.is_line_in_range(invoice, each, orders, units)
    }

    too_large = Refusal { place: "invoice {invoice.id}, line {index + 1}", cause: :too_large }
    reference = Reference {
      supplier: invoice.supplier,
      order: line.order else invoice.order,
      order_line: line.order_line,
      item: line.item,
      unit: line.unit,
    }

    var account: Size? = none, mismatch: Mismatch? = none
    { account = orders.find(reference, units) } catch why { mismatch = why }

    scale = units.scale(line.item)
    quantity = scale.count(line.quantity, line.unit) else fail too_large
    price = account.map(at => orders.lines[at].price) else Price { cents: 0, per: 1 }

    // Every sum of money or goods that's made for this invoice is at most one of these.
    cost = price.of(quantity) else fail too_large
    cents += i128(line.amount.units) + cost.units
    goods += quantity
    if cents > Int.max_value() or goods > max_count { fail too_large }

    charge = Charge { account, quantity, amount: line.amount, price }
    lines.push(Paired { item: line.item, unit: line.unit, scale, charge, mismatch })
  }

  if cents + invoice.freight.units + invoice.tax.units > Int.max_value() {
    fail Refusal { place: "invoice {invoice.id}", cause: :too_large }
  }

  lines
}
