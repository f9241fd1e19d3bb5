// What the documents say that each of their lines is for. Only claims use these.
import ./accounts { Charge }
import ./bill { Bill, Extras }
import ./documents { CreditLine, CreditNote, Invoice, InvoiceLine, Receipt, ReceiptLine, id_key }
import ./numbers { Amount, Price, cents_for }
import ./orders { Orders, Reference }
import ./units { Scale, Units, is_countable }

// The position of the order line that an invoice's line bills, if it can be paired.
pub spec fn billed_line(invoice: Invoice, line: InvoiceLine, orders: Orders, units: Units) -> Int? {
  reference = Reference {
    supplier: invoice.supplier,
    order: line.order else invoice.order,
    order_line: line.order_line,
    item: line.item,
    unit: line.unit,
  }

  orders.own_line(reference, units)
}

pub spec fn received_line(
  receipt: Receipt,
  line: ReceiptLine,
  orders: Orders,
  units: Units,
) -> Int? {
  reference = Reference {
    supplier: none,
    order: line.order else receipt.order,
    order_line: line.order_line,
    item: line.item,
    unit: line.unit,
  }

  orders.own_line(reference, units)
}

// The goods that some of a receipt's lines bring for the order line at `position`.
pub spec fn brought(
  receipt: Receipt,
  lines: [ReceiptLine],
  position: Int,
  orders: Orders,
  units: Units,
) -> Int {
  lines.sum(line => {
    if received_line(receipt, line, orders, units) == position {
      units.scale(line.item).steps(line.quantity, line.unit)
    } else {
      0
    }
  })
}

// Nothing is owed for a line that can't be paired.
pub spec fn order_price(position: Int?, orders: Orders) -> Price {
  if position is some(at) and orders.lines.get(at) is some(line) {
    line.price
  } else {
    Price { cents: 0, per: 1 }
  }
}

pub spec fn goods_on(line: InvoiceLine, units: Units) -> Int {
  claim result >= 0

  units.scale(line.item).steps(line.quantity, line.unit)
}

pub spec fn amount_and_cost(
  invoice: Invoice,
  line: InvoiceLine,
  orders: Orders,
  units: Units,
) -> Int {
  claim result >= 0

  price = order_price(billed_line(invoice, line, orders, units), orders)
  line.amount.units + cents_for(price, goods_on(line, units))
}

pub spec fn is_line_in_range(
  invoice: Invoice,
  line: InvoiceLine,
  orders: Orders,
  units: Units,
) -> Bool {
  goods = goods_on(line, units)
  is_countable(goods)
    and order_price(billed_line(invoice, line, orders, units), orders).of(goods) is not none
}

// The invoice's numbers are small enough for exact arithmetic.
pub spec fn is_in_range(invoice: Invoice, orders: Orders, units: Units) -> Bool {
  (every line in invoice.lines { is_line_in_range(invoice, line, orders, units) })
    and invoice.lines.sum(line => amount_and_cost(invoice, line, orders, units))
        + invoice.freight.units
        + invoice.tax.units
      <= Int.max_value()
    and is_countable(invoice.lines.sum(line => goods_on(line, units)))
}

// What a line still bills, in steps and cents.
pub spec data Left { goods: Int, cents: Int }

pub spec fn cents_off(credits: [CreditLine], index: Int) -> Int {
  credits.sum(credit => if credit.line == index + 1 { credit.amount.units } else { 0 })
}

pub spec fn goods_off(credits: [CreditLine], index: Int, scale: Scale) -> Int {
  claim result >= 0

  credits.sum(credit => if credit.line == index + 1 { goods_in(credit, scale) } else { 0 })
}

pub spec fn goods_in(credit: CreditLine, scale: Scale) -> Int {
  claim result >= 0

  if credit.goods is some(goods) { scale.steps(goods.quantity, goods.unit) } else { 0 }
}

// Takes off the credits that are for the line at `index`.
pub spec fn Left.less(self, credits: [CreditLine], index: Int, scale: Scale) -> Left {
  Left {
    goods: max(@goods - goods_off(credits, index, scale), 0),
    cents: @cents - cents_off(credits, index),
  }
}

// What the notes leave of the line at `index`.
pub spec fn left_on(line: InvoiceLine, index: Int, notes: [CreditNote], units: Units) -> Left {
  last = notes.last() else return Left { goods: goods_on(line, units), cents: line.amount.units }
  left_on(line, index, notes[..notes.size - 1], units)
    .less(last.lines, index, units.scale(line.item))
}

// A credit that takes no goods is a price credit, and refunds none.
pub spec fn refund_in(credit: CreditLine) -> Int {
  if credit.goods is some(goods) and goods.quantity > 0 { credit.amount.units } else { 0 }
}

pub spec fn refund_off(credits: [CreditLine], index: Int) -> Int {
  credits.sum(credit => if credit.line == index + 1 { refund_in(credit) } else { 0 })
}

// What the notes refund for the goods that they take off the line at `index`.
pub spec fn refund_on(index: Int, notes: [CreditNote]) -> Int {
  notes.sum(note => refund_off(note.lines, index))
}

// Whatever is refunded comes off the line's amount.
pub proof fn refunds_come_off(line: InvoiceLine, index: Int, notes: [CreditNote], units: Units) {
  claim left_on(line, index, notes, units).cents + refund_on(index, notes) <= line.amount.units

  if notes.size > 0 {
    refunds_come_off(line, index, notes[..notes.size - 1], units)
  }
}

// A credit takes no more than is left, though its goods may be all that's left, rounded up.
pub spec fn Left.accepts(self, credit: CreditLine, scale: Scale, unit: Str) -> Bool {
  credit.amount.units <= @cents
    and if credit.goods is some(goods) {
      scale.converts(goods.unit, unit)
        and is_countable(goods_in(credit, scale))
        and goods_in(credit, scale) < @goods + scale.size_of(goods.unit)
    }
}

// The note at `at` has an id of its own, and each of its credits fits what's left by then.
pub spec fn note_fits(lines: [InvoiceLine], notes: [CreditNote], at: Int, units: Units) -> Bool {
  note = notes.get(at) else return false
  is_new_id(note.id, notes[..at]) and every done, credit in note.lines {
    index = credit.line - 1
    lines.get(index) is some(line)
      and left_on(line, index, notes[..at], units)
        .less(note.lines[..done], index, units.scale(line.item))
        .accepts(credit, units.scale(line.item), line.unit)
  }
}

pub spec fn is_new_id(id: Str, notes: [CreditNote]) -> Bool {
  every note in notes { id_key(note.id) != id_key(id) }
}

pub spec fn are_lines_acceptable(invoice: Invoice, orders: Orders, units: Units) -> Bool {
  is_in_range(invoice, orders, units) and every at in 0..invoice.credit_notes.size {
    note_fits(invoice.lines, invoice.credit_notes, at, units)
  }
}

// The notes that fit leave no line below zero.
pub proof fn no_line_is_overdrawn(
  lines: [InvoiceLine],
  notes: [CreditNote],
  count: Int,
  index: Int,
  units: Units,
) {
  require 0 <= index < lines.size, 0 <= count <= notes.size
  require every at in 0..notes.size { note_fits(lines, notes, at, units) }
  claim 0 <= left_on(lines[index], index, notes[..count], units).cents <= lines[index].amount.units

  if count > 0 {
    no_line_is_overdrawn(lines, notes, count - 1, index, units)
    left = left_on(lines[index], index, notes[..count - 1], units)
    credits = notes[count - 1].lines
    credits_stay_within(left.cents, credits, credits.size, index)
  }
}

proof fn credits_stay_within(cents: Int, credits: [CreditLine], count: Int, index: Int) {
  require cents >= 0, 0 <= count <= credits.size
  require every done, credit in credits {
    if credit.line == index + 1 {
      credit.amount.units <= cents - cents_off(credits[..done], index)
    }
  }

  claim 0 <= cents_off(credits[..count], index) <= cents

  if count > 0 { credits_stay_within(cents, credits, count - 1, index) }
}

// Each credit comes off just one of the first `count` lines.
pub proof fn credits_add_up(credits: [CreditLine], count: Int) {
  require count >= 0
  claim range_list(0, count).sum(index => cents_off(credits, index))
    == credits.sum(credit => if credit.line <= count { credit.amount.units } else { 0 })

  if count > 0 { credits_add_up(credits, count - 1) }
}

// All that a note takes off.
pub spec fn cents_in(note: CreditNote) -> Int {
  claim result >= 0

  note.lines.sum(credit => credit.amount.units) + note.freight.units + note.tax.units
}

// The cents of freight and of tax that the notes leave.
pub spec fn freight_on(invoice: Invoice) -> Int {
  invoice.freight.units - invoice.credit_notes.sum(note => note.freight.units)
}

pub spec fn tax_on(invoice: Invoice) -> Int {
  invoice.tax.units - invoice.credit_notes.sum(note => note.tax.units)
}

// An invoice that's acceptable is cleared or held, and any other is refused.
pub spec fn is_acceptable(invoice: Invoice, orders: Orders, units: Units) -> Bool {
  are_lines_acceptable(invoice, orders, units) and freight_on(invoice) >= 0 and tax_on(invoice) >= 0
}

// The limits on these numbers only matter if the invoice isn't acceptable.
pub spec fn extras_on(invoice: Invoice) -> Extras {
  Extras {
    freight: Amount.units(min(max(freight_on(invoice), 0), Int.max_value())),
    tax: Amount.units(min(max(tax_on(invoice), 0), Int.max_value())),
  }
}

pub spec fn bill_of(invoice: Invoice, orders: Orders, units: Units) -> Bill {
  is_own = invoice.order is some(id) and orders.supplier_of(id) == invoice.supplier
  Bill {
    charges: charges_of(invoice, orders, units),
    extras: extras_on(invoice),
    own_order: if is_own { invoice.order } else { none },
  }
}

// What the invoice's lines charge. The limits on its numbers only matter if it isn't acceptable.
pub spec fn charges_of(invoice: Invoice, orders: Orders, units: Units) -> [Charge] {
  opaque

  claim result.size == invoice.lines.size
  claim every index, line in invoice.lines {
    result[index] == charge_for(invoice, line, index, orders, units)
  }

  range_list(0, invoice.lines.size)
    .map(index => charge_for(invoice, invoice.lines[index], index, orders, units))
}

pub spec fn charge_for(
  invoice: Invoice,
  line: InvoiceLine,
  index: Int,
  orders: Orders,
  units: Units,
) -> Charge {
  account = billed_line(invoice, line, orders, units)
  left = left_on(line, index, invoice.credit_notes, units)
  Charge {
    account,
    quantity: min(max(left.goods, 0), i128.max_value()),
    amount: Amount.units(min(max(left.cents, 0), Int.max_value())),
    price: order_price(account, orders),
  }
}
