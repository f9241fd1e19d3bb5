// Tests the library on generated histories, against a model that follows every single piece.
import ./documents { CreditLine, InvoiceLine, OrderLine, ReceiptLine, UnitPrice }
import ./numbers { Amount, Percent }
import ./refusal { Mismatch, Refusal }
import ./samples { credited }
import ./units { Factor, Measure, Quantity }
import ./variance { Tolerance }

// Each part is ordered in boxes of 4, at a price that's a fraction of a cent for one piece.
table Part | boxes_ordered: Int | cents_a_box: Int {
  bolt     | 10                 | 601
  nut      | 5                  | 50
}

type Pieces = Int where 0 <= it <= 16
type Markup = Int where -3 <= it <= 6
type Limit = Int where 0 <= it <= 30

data Goods { part: Part, pieces: Pieces, in_boxes: Bool }
data Billed { goods: Goods, markup: Markup }

// A line of bolts that can't be paired. A credit note takes back some of its pieces and cents, and
// leaves the rest.
type Few = Int where 0 <= it <= 2
data Portion { pieces: Few, cents: Few }
data Stray { mismatch: Mismatch, is_first: Bool, credited: Portion, left: Portion? }

type Step = receive(Goods) | earlier(Billed, Stray?) | submit(Billed, Billed?, Billed?)

// Percentages are whole, and amounts are in cents.
data Limits {
  price_percent: Limit?,
  price_cents: Limit?,
  quantity_percent: Limit,
  total_percent: Limit?,
  total_cents: Limit?,
}

fn tolerance(percent: Limit?, cents: Limit?) -> Tolerance {
  Tolerance { percent: percent.map(n => Percent(n)), amount: cents.map(n => Amount.units(n)) }
}

fn Limits.tolerances(self) -> Tolerances {
  Tolerances {
    price: tolerance(@price_percent, @price_cents),
    quantity_percent: Percent(@quantity_percent),
    invoice: tolerance(@total_percent, @total_cents),
  }
}

fn cost(part: Part, pieces: Int) -> Int { (pieces * part.cents_a_box + 2) / 4 }

fn Billed.cents(self) -> Int { max(cost(@goods.part, @goods.pieces) + @markup, 0) }

fn Goods.unit(self) -> Str {
  if @in_boxes { "box" } else { "piece" }
}

fn Goods.quantity(self) -> Quantity {
  Quantity.units(@pieces * if @in_boxes { 250_000 } else { 1_000_000 })
}

fn receipt_of(id: Str, goods: Goods) -> Receipt {
  line = ReceiptLine { item: goods.part.name, quantity: goods.quantity(), unit: goods.unit() }
  Receipt { id, order: "PO1", lines: [line] }
}

// Each line names its own order, so that a stray one can name none.
fn invoice_of(id: Str, lines: [Billed], stray: Stray? = none) -> Invoice {
  invoice_lines = lines.map(line => InvoiceLine {
    order: "PO1",
    item: line.goods.part.name,
    quantity: line.goods.quantity(),
    unit: line.goods.unit(),
    amount: Amount.units(line.cents()),
  })

  invoice = Invoice { id, supplier: "Acme", lines: invoice_lines }
  if stray is some(extra) { extra.added_to(invoice) } else { invoice }
}

fn Stray.has_anything_left(self) -> Bool { @left is some(left) and left.pieces + left.cents > 0 }

fn Stray.line(self) -> InvoiceLine {
  line = InvoiceLine {
    order: "PO1",
    item: "bolt",
    quantity: Quantity(@credited.pieces + (@left?.pieces else 0)),
    unit: "piece",
    amount: Amount.units(@credited.cents + (@left?.cents else 0)),
  }

  match @mismatch {
    :no_order => InvoiceLine { ..line, order: none }
    :unknown_order => InvoiceLine { ..line, order: "PO9" }
    :other_supplier => InvoiceLine { ..line, order: "Zed's" }
    :not_on_order => InvoiceLine { ..line, item: "freight" }
    :other_line => InvoiceLine { ..line, order_line: 2 }
    :ambiguous => InvoiceLine { ..line, order: "twice" }
    :no_conversion => InvoiceLine { ..line, unit: "sack" }
  }
}

fn Stray.added_to(self, take invoice: Invoice) -> Invoice {
  line = @line()
  index = if @is_first { 0 } else { invoice.lines.size }
  invoice.lines.insert(index, line)
  if @credited.pieces + @credited.cents == 0 { return invoice }

  goods = Measure { quantity: Quantity(@credited.pieces), unit: line.unit }
  credited(invoice, [CreditLine { line: index + 1, amount: Amount.units(@credited.cents), goods }])
}

fn boxes_of_four() -> List<Conversion> { [Conversion { unit: "box", equals: 4, of: "piece" }] }

// Only stray lines name the orders after the first.
fn orders_of_parts() -> List<Order> {
  lines = Part.all.map(part => OrderLine {
    item: part.name,
    quantity: Quantity(part.boxes_ordered),
    unit: "box",
    price: UnitPrice.units(part.cents_a_box * 10_000),
  })

  [
    Order { id: "PO1", supplier: "Acme", lines },
    Order { id: "Zed's", supplier: "Zed", lines },
    Order { id: "twice", supplier: "Acme", lines: lines + lines },
  ]
}

fn ledger_of_parts(limits: Limits) -> Ledger {
  var ledger = Ledger(boxes_of_four(), limits.tolerances())
  for order in orders_of_parts() { ledger.add_order(order) }
  ledger
}

// For one part: the receipt of each piece that's on the shelf unpaid, how many more the order
// allows, and how many were paid for before they came.
data Shelf { unpaid: List<Text> = [], still_ordered: Int, paid_ahead: Int = 0 }

fn Shelf.receive(edit self, receipt: Str, pieces: Int) {
  for _ in 0..min(pieces, @still_ordered) {
    @still_ordered -= 1
    if @paid_ahead > 0 { @paid_ahead -= 1 } else { @unpaid.push(receipt) }
  }
}

// Returns the receipt of each piece that it found.
fn Shelf.pay(edit self, pieces: Int) -> List<Text> {
  var found = List<Text>()
  for _ in 0..pieces {
    if @unpaid.is_empty() { @paid_ahead += 1 } else { found.push(@unpaid.remove(0)) }
  }

  found
}

fn allows(over: Int, base: Int, percent: Limit?, cents: Limit?) -> Bool {
  if over <= 0 { return true }
  if percent is some(limit) and over * 100 > base * limit { return false }
  if cents is some(limit) and over > limit { return false }
  percent is not none or cents is not none
}

data Verdict { is_clear: Bool, cents_over: Int, receipts: List<List<Text>> }

fn judge(edit shelves: List<Shelf>, lines: [Billed], limits: Limits) -> Verdict {
  var trial = copy shelves, owed = 0
  var verdict = Verdict { is_clear: true, cents_over: 0, receipts: [] }
  for line in lines {
    Goods { part, pieces, .. } = line.goods
    found = trial[Int(part)].pay(pieces)
    over = line.cents() - cost(part, pieces)
    passes = allows(over, cost(part, pieces), limits.price_percent, limits.price_cents)
      and (pieces - found.size) * 100 <= found.size * limits.quantity_percent
      and (found.size > 0 or line.cents() == 0)
    if not passes { verdict.is_clear = false }
    verdict.cents_over += max(over, 0) + cost(part, pieces) - cost(part, found.size)
    owed += cost(part, found.size)
    verdict.receipts.push(found)
  }

  if not allows(verdict.cents_over, owed, limits.total_percent, limits.total_cents) {
    verdict.is_clear = false
  }

  if verdict.is_clear { shelves = trial }
  verdict
}

fn verdict_of(decision: Decision) -> Verdict {
  receipts = decision.lines.map(line => {
    pairing = line.pairing else panic("every part is on the order")
    pairing.receipts.flat_map(support => {
      quantity = support.matched.quantity * if support.matched.unit == "box" { 4 } else { 1 }
      List.filled(quantity.to_int(:down), support.receipt)
    })
  })

  Verdict { is_clear: decision.status == :clear, cents_over: decision.variance.units, receipts }
}

// Tries each release on its own copy of the ledger.
fn check_releases(ledger: Ledger, invoice: Invoice, decision: Decision) {
  is_clear = decision.status == :clear
  expect decision.holds.is_empty() == is_clear and decision.releases.is_empty() == is_clear
  for release in decision.releases {
    var trial = copy ledger
    trial.add_receipt(Receipt { id: "suggested", lines: release.receipt })
    released = trial.submit(credited(invoice, release.credit_note))
    expect released.status == :clear
    for credit in release.credit_note { expect released.lines[credit.line - 1].variance == 0 }
  }
}

test "decisions agree with the model, and every release works" (limits: Limits, steps: List<Step>) {
  var ledger = ledger_of_parts(limits)
  var shelves = Part.all.map(part => Shelf { still_ordered: part.boxes_ordered * 4 })
  for index, step in steps {
    id = "{index}"
    match step {
      :receive(goods) => {
        ledger.add_receipt(receipt_of(id, goods))
        shelves[Int(goods.part)].receive(id, goods.pieces)
      }
      :earlier(line, some(stray)) if stray.has_anything_left() => {
        number = if stray.is_first { 1 } else { 2 }
        expect ledger.add_earlier_invoice(invoice_of(id, [line], stray)) fails Refusal {
          place,
          cause,
        }
          and place == "invoice {id}, line {number}"
          and cause == :unpaired(stray.mismatch)
      }
      :earlier(line, stray) => {
        ledger.add_earlier_invoice(invoice_of(id, [line], stray))
        _ = shelves[Int(line.goods.part)].pay(line.goods.pieces)
      }
      :submit(first, second, third) => {
        lines = [first] + [second, third].filter_map(line => line)
        invoice = invoice_of(id, lines)
        decision = ledger.submit(invoice)
        expect verdict_of(decision) == judge(edit shelves, lines, limits)
        check_releases(ledger, invoice, decision)
      }
    }
  }
}

// Some of these are the same id.
table Number | id: Str {
  first      | "I1"
  retyped    | " i1"
  second     | "I2"
  third      | "I3"
  fourth     | "I4"
}

// If it's held, the clerk may enter the suggested credit note.
data Bill { number: Number, line: Billed, other: Billed?, stray: Stray?, is_corrected: Bool }
type Bills = List<Bill> where it.size <= 8

test "moving the invoices that cleared to the earlier ones changes no later decision" (
  limits: Limits,
  deliveries: List<Goods>,
  bills: Bills,
) {
  var books = Books {
    conversions: boxes_of_four(),
    tolerances: limits.tolerances(),
    orders: orders_of_parts(),
    receipts: List.filled_by(deliveries.size, index => receipt_of("R{index}", deliveries[index])),
    earlier_invoices: [],
    invoices: [],
  }

  for index, bill in bills {
    lines = [bill.line] + [bill.other].filter_map(line => line)
    books.invoices.push(invoice_of(bill.number.id, lines, bill.stray))
    if bill.is_corrected and books.decide()[index].releases.last() is some(release) {
      books.invoices[index] = credited(books.invoices[index], release.credit_note)
    }
  }

  decisions = books.decide()
  for index, decision in decisions {
    invoice = books.invoices.remove(0)
    if decision.status == :clear { books.earlier_invoices.push(invoice) }
    expect books.decide() == decisions[index + 1..]
  }
}

// These seldom convert to one another in six places. A sack converts to nothing.
type Weight = kg | lb | drum | sack
type Millionths = Int where 0 <= it <= 3_000_000

data Weighed { millionths: Millionths, unit: Weight, cents: u16 }

test "every release works when quantities don't convert evenly" (
  limits: Limits,
  price: u32,
  received: Millionths,
  first: Weighed,
  rest: List<Weighed>,
) {
  conversions = [
    Conversion { unit: "lb", equals: 0.45359237, of: "kg" },
    Conversion { unit: "drum", equals: 0.7, of: "kg" },
  ]
  var ledger = Ledger(conversions, limits.tolerances())
  resin = OrderLine {
    item: "resin",
    quantity: 5,
    unit: "drum",
    price: UnitPrice.units(Int(price) * 1000),
  }

  ledger.add_order(Order { id: "PO1", supplier: "Acme", lines: [resin] })
  arrived = ReceiptLine { item: "resin", quantity: Quantity.units(received), unit: "kg" }
  ledger.add_receipt(Receipt { id: "R1", order: "PO1", lines: [arrived] })

  lines = ([first] + rest).map(line => InvoiceLine {
    item: "resin",
    quantity: Quantity.units(line.millionths),
    unit: line.unit.name,
    amount: Amount.units(line.cents),
  })

  invoice = Invoice { id: "I1", supplier: "Acme", order: "PO1", lines }
  decision = ledger.submit(invoice)
  check_releases(ledger, invoice, decision)
}

test "numbers of any size are matched or refused, and never crash" (
  tolerances: Tolerances,
  factors: (Factor, Factor),
  price: UnitPrice,
  ordered: (Quantity, Weight),
  received: (Quantity, Weight),
  earlier: Quantity,
  billed: List<(Quantity, Weight, Amount)>,
) {
  conversions = [
    Conversion { unit: "lb", equals: factors.0, of: "kg" },
    Conversion { unit: "drum", equals: factors.1, of: "lb" },
    Conversion { unit: "sack", equals: 3, of: "kg" },
  ]
  resin = OrderLine { item: "resin", quantity: ordered.0, unit: ordered.1.name, price }
  arrived = ReceiptLine { item: "resin", quantity: received.0, unit: received.1.name }
  paid = InvoiceLine { item: "resin", quantity: earlier, unit: "kg", amount: 0 }
  lines = billed.map(((quantity, unit, amount)) => InvoiceLine {
    item: "resin",
    quantity,
    unit: unit.name,
    amount,
  })

  if lines.is_empty() { return }

  invoice = Invoice { id: "I2", supplier: "Acme", order: "PO1", lines }
  (ledger, decision) = {
    var books = Ledger(conversions, tolerances)
    books.add_order(Order { id: "PO1", supplier: "Acme", lines: [resin] })
    books.add_receipt(Receipt { id: "R1", order: "PO1", lines: [arrived] })
    books.add_earlier_invoice(Invoice { ..invoice, id: "I1", lines: [paid] })
    answer = books.submit(invoice)
    (books, answer)
  } catch refusal {
    expect refusal.cause == :too_large
    return
  }

  check_releases(ledger, invoice, decision)
}
