// Small types for tests to generate, and the orders, receipts and invoices that they stand for.
import ./documents {
  CreditLine, CreditNote, Invoice, InvoiceLine, Order, OrderLine, Receipt, ReceiptLine, UnitPrice,
}
import ./ledger { Ledger }
import ./model { Limits, cost, stated }
import ./numbers { Amount, Percent }
import ./refusal { Mismatch }
import ./samples { credited }
import ./units { Conversion, Measure, Quantity }

// The order lines. Each is in boxes of 4, at a price that's a fraction of a cent for one piece.
pub table Part | supplier: Str | order: Str | number: Int | item: Str | boxes: Int
    | cents_a_box: Int {
  bolts | "Acme" | "PO1"   | 1 | "bolt" | 10 | 601
  nuts  | "Acme" | "PO1"   | 2 | "nut"  | 5  | 50
  dear  | "Acme" | "twice" | 1 | "bolt" | 3  | 603
  cheap | "Acme" | "twice" | 2 | "bolt" | 6  | 599
  zeds  | "Zed"  | "Zed's" | 1 | "bolt" | 4  | 602
}

pub table freight_of(order: Str) -> Amount {
  "PO1"   => 0.40
  "twice" => 0.15
  else    => 0
}

table rate_of(order: Str) -> Percent {
  "PO1"   => 19
  "twice" => 8.875
  else    => 50
}

table Part.own_rate(self) -> Percent? {
  :nuts => 7
  :dear => 0
  else  => none
}

pub type Pieces = Int where 0 <= it <= 16
pub type Markup = Int where -3 <= it <= 6

// A line names its order line if it has to, or if `is_numbered`.
pub data Goods { part: Part, pieces: Pieces, in_boxes: Bool, is_numbered: Bool }

// A credit for some pieces at about their cost. Without them, it's a price credit.
pub data Credit { pieces: Pieces?, in_boxes: Bool, markup: Markup }
pub type Credits = List<Credit> where it.size <= 3

// The goods and the markup are what the credits leave, so they always fit.
pub data Billed { goods: Goods, markup: Markup, credits: Credits = [] }

// A line of bolts that can't be paired. A credit note takes back some of its pieces and cents, and
// leaves the rest.
pub type Few = Int where 0 <= it <= 2
pub data Portion { pieces: Few, cents: Few }
pub data Stray { mismatch: Mismatch, is_first: Bool, credited: Portion, left: Portion? }

// The order that an invoice names, if it isn't that of its first line.
pub type Heading = order_of(Part) | unknown | blank

pub table Heading.order(self) -> Text? {
  :order_of(part) => part.order
  :unknown        => "PO9"
  :blank          => none
}

// Freight, and about the tax that's due, if any. A credit note took a few cents off each.
pub type FreightCents = Int where 0 <= it <= 25

pub data Surcharge {
  heading: Heading?,
  freight: FreightCents,
  tax_markup: Markup?,
  credited: (Few, Few),
}

// Some of these are the same id.
pub table Number | id: Str {
  first          | "I1"
  retyped        | " i1"
  second         | "I2"
  spaced         | "I \u{200b}2"
  third          | "I3"
  fourth         | "I4"
}

// A draft of an invoice. One with no number gets a new id. If it's held, the clerk may enter the
// suggested credit note.
pub data Draft {
  number: Number?,
  line: Billed,
  others: (Billed?, Billed?),
  stray: Stray?,
  surcharge: Surcharge? = none,
  is_corrected: Bool,
}

fn Part.marked_up(self, pieces: Int, markup: Markup) -> Int {
  max(cost(@cents_a_box, pieces) + markup, 0)
}

fn Credit.cents(self, part: Part) -> Int { part.marked_up(@pieces else 0, @markup) }

fn Credit.line(self, number: Int, part: Part) -> CreditLine {
  goods = @pieces.map(pieces => stated(pieces, if @in_boxes { "box" } else { "piece" }))
  CreditLine { line: number, amount: Amount.units(@cents(part)), goods }
}

pub fn Billed.cents(self) -> Int {
  @goods.part.marked_up(@goods.pieces, @markup) + @credits.sum(credit => credit.cents(@goods.part))
}

fn Billed.quantity(self) -> Quantity {
  stated(@goods.pieces + @credits.sum(credit => credit.pieces else 0), @goods.unit()).quantity
}

fn Goods.unit(self) -> Str {
  if @in_boxes { "box" } else { "piece" }
}

fn Goods.quantity(self) -> Quantity { stated(@pieces, @unit()).quantity }

// A document names the order of its first line, and only the lines of other orders name their own.
fn Goods.order_beside(self, first: Goods) -> Text? {
  if @part.order == first.part.order { none } else { @part.order }
}

fn Goods.order_line(self) -> Int? {
  if @is_numbered or @part.order == "twice" { @part.number } else { none }
}

// The pieces of each part that arrive at the start. Without them, few invoices would clear.
pub fn opening_stock(stock: [Pieces; 5]) -> List<Goods> {
  Part.all.map(part => Goods {
    part,
    pieces: stock[Int(part)],
    in_boxes: false,
    is_numbered: false,
  })
}

pub fn receipt_of(id: Str, deliveries: [Goods]) -> Receipt {
  lines = deliveries.map(goods => ReceiptLine {
    order: goods.order_beside(deliveries[0]),
    order_line: goods.order_line(),
    item: goods.part.item,
    quantity: goods.quantity(),
    unit: goods.unit(),
  })

  Receipt { id, order: deliveries[0].part.order, lines }
}

// It's from the supplier of its first line, so the other lines may bill another supplier's order.
pub fn Draft.invoice(self, new_id: Str) -> Invoice {
  id = @number?.id else new_id
  lines = [@line] + [@others.0, @others.1].filter_map(line => line)
  first = @line.goods
  invoice_lines = lines.map(line => InvoiceLine {
    order: line.goods.order_beside(first),
    order_line: line.goods.order_line(),
    item: line.goods.part.item,
    quantity: line.quantity(),
    unit: line.goods.unit(),
    amount: Amount.units(line.cents()),
  })

  var invoice = Invoice {
    id,
    supplier: first.part.supplier,
    order: first.part.order,
    lines: invoice_lines,
  }

  // The first note has each line's first credit, and so on.
  for at in 0..3 {
    var note = List<CreditLine>()
    for index, line in lines {
      if line.credits.get(at) is some(credit) { note.push(credit.line(index + 1, line.goods.part)) }
    }

    if not note.is_empty() { invoice = credited(invoice, note) }
  }

  if @stray is some(extra) { invoice = extra.added_to(invoice) }
  if @surcharge is some(extra) { invoice = extra.added_to(invoice, lines) }
  invoice
}

fn Billed.tax_in_millionths(self) -> Int {
  part = @goods.part
  part.marked_up(@goods.pieces, @markup) * (part.own_rate() else rate_of(part.order)).units
}

fn Surcharge.added_to(self, take invoice: Invoice, lines: [Billed]) -> Invoice {
  if @heading is some(heading) {
    for edit line in invoice.lines { line.order = line.order else invoice.order }
    invoice.order = heading.order()
  }

  millionths =
    lines.sum(line => line.tax_in_millionths()) + @freight * rate_of(invoice.order else "").units
  tax = @tax_markup.map(markup => max(millionths / 1_000_000 + markup, 0)) else 0
  note = CreditNote {
    id: "extras",
    lines: [],
    freight: Amount.units(@credited.0),
    tax: Amount.units(@credited.1),
  }

  invoice.freight = Amount.units(@freight) + note.freight
  invoice.tax = Amount.units(tax) + note.tax
  invoice.credit_notes.push(note)
  invoice
}

fn Stray.line(self, supplier: Str) -> InvoiceLine {
  line = InvoiceLine {
    order: "PO1",
    item: "bolt",
    quantity: Quantity(@credited.pieces + (@left?.pieces else 0)),
    unit: "piece",
    amount: Amount.units(@credited.cents + (@left?.cents else 0)),
  }

  match @mismatch {
    :no_order => InvoiceLine { ..line, order: none }
    :unknown_order => InvoiceLine { ..line, order: "PO9" }
    :other_supplier => InvoiceLine {
      ..line,
      order: if supplier == "Zed" { "PO1" } else { "Zed's" },
    }
    :not_on_order => InvoiceLine { ..line, item: "freight" }
    :other_line => InvoiceLine { ..line, order_line: 2 }
    :ambiguous => InvoiceLine { ..line, order: "twice" }
    :no_conversion => InvoiceLine { ..line, unit: "sack" }
  }
}

fn Stray.added_to(self, take invoice: Invoice) -> Invoice {
  // The other lines name their own orders, so that a stray one can name none.
  order = invoice.order.take()
  for edit other in invoice.lines { other.order = other.order else order }

  line = @line(invoice.supplier)
  index = if @is_first { 0 } else { invoice.lines.size }
  invoice.lines.insert(index, line)
  for edit note in invoice.credit_notes {
    for edit credit in note.lines {
      if @is_first { credit.line += 1 }
    }
  }

  if @credited.pieces + @credited.cents == 0 { return invoice }

  goods = Measure { quantity: Quantity(@credited.pieces), unit: line.unit }
  credited(invoice, [CreditLine { line: index + 1, amount: Amount.units(@credited.cents), goods }])
}

pub fn boxes_of_four() -> List<Conversion> { [Conversion { unit: "box", equals: 4, of: "piece" }] }

pub fn orders_of_parts() -> List<Order> {
  var orders = List<Order>()
  for part in Part.all {
    if part.number == 1 {
      orders.push(Order {
        id: part.order,
        supplier: part.supplier,
        lines: [],
        freight: freight_of(part.order),
        tax_percent: rate_of(part.order),
      })
    }

    orders[orders.size - 1].lines.push(OrderLine {
      item: part.item,
      quantity: Quantity(part.boxes),
      unit: "box",
      price: UnitPrice.units(part.cents_a_box * 10_000),
      tax_percent: part.own_rate(),
    })
  }

  orders
}

pub fn ledger_of_parts(limits: Limits) -> Ledger {
  var ledger = Ledger(boxes_of_four(), limits.tolerances())
  for order in orders_of_parts() { ledger.add_order(order) }
  ledger
}
