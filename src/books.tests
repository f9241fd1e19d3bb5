// Tests the library on generated histories, against the model in model.tests.
import ./checks { check_releases }
import ./decision { Overage, Release }
import ./documents { CreditLine, CreditNote, InvoiceLine, OrderLine, ReceiptLine, UnitPrice }
import ./model { Limits, Model, cents_on, cost, stated, verdict_of }
import ./numbers { Amount, Percent }
import ./refusal { Mismatch, Refusal }
import ./report
import ./report_reader { notes_shown }
import ./samples { credited, with_note }
import ./units { Factor, Measure, Quantity }

// The order lines. Each is in boxes of 4, at a price that's a fraction of a cent for one piece.
table Part | supplier: Str | order: Str | number: Int | item: Str | boxes: Int | cents_a_box: Int {
  bolts    | "Acme"        | "PO1"      | 1           | "bolt"    | 10         | 601
  nuts     | "Acme"        | "PO1"      | 2           | "nut"     | 5          | 50
  dear     | "Acme"        | "twice"    | 1           | "bolt"    | 3          | 603
  cheap    | "Acme"        | "twice"    | 2           | "bolt"    | 6          | 599
  zeds     | "Zed"         | "Zed's"    | 1           | "bolt"    | 4          | 602
}

table freight_of(order: Str) -> Amount {
  "PO1"   => 0.40
  "twice" => 0.15
  else    => 0
}

table rate_of(order: Str) -> Percent {
  "PO1"   => 19
  "twice" => 8.875
  else    => 50
}

table Part.own_rate(self) -> Percent? {
  :nuts => 7
  :dear => 0
  else  => none
}

type Pieces = Int where 0 <= it <= 16
type Markup = Int where -3 <= it <= 6

// A line names its order line if it has to, or if `is_numbered`.
data Goods { part: Part, pieces: Pieces, in_boxes: Bool, is_numbered: Bool }

// A credit for some pieces at about their cost. Without them, it's a price credit.
data Credit { pieces: Pieces?, in_boxes: Bool, markup: Markup }
type Credits = List<Credit> where it.size <= 3

// The goods and the markup are what the credits leave, so they always fit.
data Billed { goods: Goods, markup: Markup, credits: Credits = [] }

// A line of bolts that can't be paired. A credit note takes back some of its pieces and cents, and
// leaves the rest.
type Few = Int where 0 <= it <= 2
data Portion { pieces: Few, cents: Few }
data Stray { mismatch: Mismatch, is_first: Bool, credited: Portion, left: Portion? }

// The order that an invoice names, if it isn't that of its first line.
type Heading = order_of(Part) | unknown | blank

table Heading.order(self) -> Text? {
  :order_of(part) => part.order
  :unknown        => "PO9"
  :blank          => none
}

// Freight, and about the tax that's due, if any. A credit note took a few cents off each.
type Cents = Int where 0 <= it <= 25
data Surcharge { heading: Heading?, freight: Cents, tax_markup: Markup?, credited: (Few, Few) }

// Some of these are the same id.
table Number | id: Str {
  first      | "I1"
  retyped    | " i1"
  second     | "I2"
  spaced     | "I \u{200b}2"
  third      | "I3"
  fourth     | "I4"
}

// One with no number gets a new id. If it's held, the clerk may enter the suggested credit note.
data Bill {
  number: Number?,
  line: Billed,
  others: (Billed?, Billed?),
  stray: Stray?,
  surcharge: Surcharge? = none,
  is_corrected: Bool,
}

type Step = receive(Goods, Goods?) | earlier(Bill) | submit(Bill)

fn Part.marked_up(self, pieces: Int, markup: Markup) -> Int {
  max(cost(@cents_a_box, pieces) + markup, 0)
}

fn Credit.cents(self, part: Part) -> Int { part.marked_up(@pieces else 0, @markup) }

fn Credit.line(self, number: Int, part: Part) -> CreditLine {
  goods = @pieces.map(pieces => stated(pieces, if @in_boxes { "box" } else { "piece" }))
  CreditLine { line: number, amount: Amount.units(@cents(part)), goods }
}

fn Billed.cents(self) -> Int {
  @goods.part.marked_up(@goods.pieces, @markup) + @credits.sum(credit => credit.cents(@goods.part))
}

fn Billed.quantity(self) -> Quantity {
  stated(@goods.pieces + @credits.sum(credit => credit.pieces else 0), @goods.unit()).quantity
}

fn Goods.unit(self) -> Str {
  if @in_boxes { "box" } else { "piece" }
}

fn Goods.quantity(self) -> Quantity { stated(@pieces, @unit()).quantity }

// A document names the order of its first line, and only the lines of other orders name their own.
fn Goods.order_beside(self, first: Goods) -> Text? {
  if @part.order == first.part.order { none } else { @part.order }
}

fn Goods.order_line(self) -> Int? {
  if @is_numbered or @part.order == "twice" { @part.number } else { none }
}

fn receipt_of(id: Str, deliveries: [Goods]) -> Receipt {
  lines = deliveries.map(goods => ReceiptLine {
    order: goods.order_beside(deliveries[0]),
    order_line: goods.order_line(),
    item: goods.part.item,
    quantity: goods.quantity(),
    unit: goods.unit(),
  })

  Receipt { id, order: deliveries[0].part.order, lines }
}

// It's from the supplier of its first line, so the other lines may bill another supplier's order.
fn Bill.invoice(self, new_id: Str) -> Invoice {
  id = @number?.id else new_id
  lines = [@line] + [@others.0, @others.1].filter_map(line => line)
  first = @line.goods
  invoice_lines = lines.map(line => InvoiceLine {
    order: line.goods.order_beside(first),
    order_line: line.goods.order_line(),
    item: line.goods.part.item,
    quantity: line.quantity(),
    unit: line.goods.unit(),
    amount: Amount.units(line.cents()),
  })

  var invoice = Invoice {
    id,
    supplier: first.part.supplier,
    order: first.part.order,
    lines: invoice_lines,
  }

  // The first note has each line's first credit, and so on.
  for at in 0..3 {
    var note = List<CreditLine>()
    for index, line in lines {
      if line.credits.get(at) is some(credit) { note.push(credit.line(index + 1, line.goods.part)) }
    }

    if not note.is_empty() { invoice = credited(invoice, note) }
  }

  if @stray is some(extra) { invoice = extra.added_to(invoice) }
  if @surcharge is some(extra) { invoice = extra.added_to(invoice, lines) }
  invoice
}

fn Billed.tax_in_millionths(self) -> Int {
  part = @goods.part
  part.marked_up(@goods.pieces, @markup) * (part.own_rate() else rate_of(part.order)).units
}

fn Surcharge.added_to(self, take invoice: Invoice, lines: [Billed]) -> Invoice {
  if @heading is some(heading) {
    for edit line in invoice.lines { line.order = line.order else invoice.order }
    invoice.order = heading.order()
  }

  millionths =
    lines.sum(line => line.tax_in_millionths()) + @freight * rate_of(invoice.order else "").units
  tax = @tax_markup.map(markup => max(millionths / 1_000_000 + markup, 0)) else 0
  note = CreditNote {
    id: "extras",
    lines: [],
    freight: Amount.units(@credited.0),
    tax: Amount.units(@credited.1),
  }

  invoice.freight = Amount.units(@freight) + note.freight
  invoice.tax = Amount.units(tax) + note.tax
  invoice.credit_notes.push(note)
  invoice
}

fn Stray.line(self, supplier: Str) -> InvoiceLine {
  line = InvoiceLine {
    order: "PO1",
    item: "bolt",
    quantity: Quantity(@credited.pieces + (@left?.pieces else 0)),
    unit: "piece",
    amount: Amount.units(@credited.cents + (@left?.cents else 0)),
  }

  match @mismatch {
    :no_order => InvoiceLine { ..line, order: none }
    :unknown_order => InvoiceLine { ..line, order: "PO9" }
    :other_supplier => InvoiceLine {
      ..line,
      order: if supplier == "Zed" { "PO1" } else { "Zed's" },
    }
    :not_on_order => InvoiceLine { ..line, item: "freight" }
    :other_line => InvoiceLine { ..line, order_line: 2 }
    :ambiguous => InvoiceLine { ..line, order: "twice" }
    :no_conversion => InvoiceLine { ..line, unit: "sack" }
  }
}

fn Stray.added_to(self, take invoice: Invoice) -> Invoice {
  // The other lines name their own orders, so that a stray one can name none.
  order = invoice.order.take()
  for edit other in invoice.lines { other.order = other.order else order }

  line = @line(invoice.supplier)
  index = if @is_first { 0 } else { invoice.lines.size }
  invoice.lines.insert(index, line)
  for edit note in invoice.credit_notes {
    for edit credit in note.lines {
      if @is_first { credit.line += 1 }
    }
  }

  if @credited.pieces + @credited.cents == 0 { return invoice }

  goods = Measure { quantity: Quantity(@credited.pieces), unit: line.unit }
  credited(invoice, [CreditLine { line: index + 1, amount: Amount.units(@credited.cents), goods }])
}

fn boxes_of_four() -> List<Conversion> { [Conversion { unit: "box", equals: 4, of: "piece" }] }

fn orders_of_parts() -> List<Order> {
  var orders = List<Order>()
  for part in Part.all {
    if part.number == 1 {
      orders.push(Order {
        id: part.order,
        supplier: part.supplier,
        lines: [],
        freight: freight_of(part.order),
        tax_percent: rate_of(part.order),
      })
    }

    orders[orders.size - 1].lines.push(OrderLine {
      item: part.item,
      quantity: Quantity(part.boxes),
      unit: "box",
      price: UnitPrice.units(part.cents_a_box * 10_000),
      tax_percent: part.own_rate(),
    })
  }

  orders
}

fn ledger_of_parts(limits: Limits) -> Ledger {
  var ledger = Ledger(boxes_of_four(), limits.tolerances())
  for order in orders_of_parts() { ledger.add_order(order) }
  ledger
}

test "decisions agree with the model, and every release works" (
  limits: Limits,
  stock: [Pieces; 5],
  steps: List<Step>,
) {
  var ledger = ledger_of_parts(limits), model = Model(limits, orders_of_parts())

  // Without some goods to begin with, few invoices would clear.
  opening = receipt_of("opening", Part.all.map(part => {
    Goods { part, pieces: stock[Int(part)], in_boxes: false, is_numbered: false }
  }))

  ledger.add_receipt(opening)
  model.add_receipt(opening)
  for index, step in steps {
    id = "{index}"
    match step {
      :receive(first, second) => {
        receipt = receipt_of(id, [first] + [second].filter_map(goods => goods))
        ledger.add_receipt(receipt)
        model.add_receipt(receipt)
      }
      :earlier(bill) => {
        invoice = bill.invoice(id)
        model.add_earlier_invoice(invoice) catch expected {
          expect ledger.add_earlier_invoice(invoice) fails refusal and refusal == expected
          continue
        }

        ledger.add_earlier_invoice(invoice)
      }
      :submit(bill) => {
        invoice = bill.invoice(id)
        decision = ledger.submit(invoice)
        expect verdict_of(decision) == model.submit(invoice)
        check_releases(ledger, invoice, decision)
        if bill.is_corrected and decision.releases.last() is some(release) {
          corrected = with_note(invoice, release)
          expect verdict_of(ledger.submit(corrected)) == model.submit(corrected)
        }
      }
    }
  }
}

type Bills = List<Bill> where it.size <= 8

fn books_of(limits: Limits, deliveries: [Goods], bills: [Bill]) -> Books {
  var books = Books {
    conversions: boxes_of_four(),
    tolerances: limits.tolerances(),
    orders: orders_of_parts(),
    receipts: List.filled_by(deliveries.size, index => receipt_of("R{index}", [deliveries[index]])),
    earlier_invoices: [],
    invoices: [],
  }

  for index, bill in bills {
    books.invoices.push(bill.invoice("{index}"))
    if bill.is_corrected and books.decide()[index].releases.last() is some(release) {
      books.invoices[index] = with_note(books.invoices[index], release)
    }
  }

  books
}

test "a run's holds are still true, and its releases work, once its clear invoices are paid" (
  limits: Limits,
  deliveries: List<Goods>,
  bills: Bills,
) {
  books = books_of(limits, deliveries, bills)
  decisions = books.decide()
  var paid = ledger_of_parts(limits)
  for receipt in books.receipts { paid.add_receipt(receipt) }
  for index, invoice in books.invoices {
    if decisions[index].status == :clear { paid.add_earlier_invoice(invoice) }
  }

  for index, invoice in books.invoices {
    if decisions[index].status == :clear { continue }
    check_releases(paid, invoice, decisions[index])
    expect paid.submit(invoice) == decisions[index]
  }
}

test "moving the invoices that cleared to the earlier ones changes no later decision" (
  limits: Limits,
  deliveries: List<Goods>,
  bills: Bills,
) {
  var books = books_of(limits, deliveries, bills)
  var model = Model(limits, books.orders)
  for receipt in books.receipts { model.add_receipt(receipt) }
  decisions = books.decide()
  verdicts = books.invoices.map(invoice => model.submit(invoice))
  for index, verdict in verdicts {
    expect verdict_of(decisions[index])
      == if verdict.is_clear { verdict } else { model.submit(books.invoices[index]) }
  }

  for index, decision in decisions {
    invoice = books.invoices.remove(0)
    if decision.status == :clear { books.earlier_invoices.push(invoice) }
    expect books.decide() == decisions[index + 1..]
  }
}

// An invoice's freight, and the orders that it could be charged to.
data Carried { freight: Amount, reach: Set<Text>, is_earlier: Bool }

fn is_own_order(id: Str, invoice: Invoice) -> Bool {
  Part.all.any(part => part.order == id and part.supplier == invoice.supplier)
}

test "however freight is split, none clears that takes its orders' total above what they allow" (
  limits: Limits,
  bills: List<(Bill, Surcharge, Bool)>,
) {
  var ledger = ledger_of_parts(limits), paid = List<Carried>()
  model = Model(limits, orders_of_parts())
  for part in Part.all {
    goods = Goods { part, pieces: 16, in_boxes: false, is_numbered: false }
    ledger.add_receipt(receipt_of(part.name, [goods, goods, goods]))
  }

  for index, (bill, surcharge, is_earlier) in bills {
    var invoice = Bill { ..bill, surcharge }.invoice("{index}")
    if is_earlier {
      ledger.add_earlier_invoice(invoice) catch _ { continue }
    } else {
      var decision = ledger.submit(invoice)
      if decision.releases.last() is some(release) {
        invoice = with_note(invoice, release)
        decision = ledger.submit(invoice)
      }

      if decision.status == :hold { continue }
    }

    // Freight that has only one order to go to is all that order's, even on an earlier invoice.
    freight = invoice.freight - invoice.credit_notes.sum(note => note.freight)
    var reach = Set.of(model.billed_orders(invoice))
    if is_earlier and invoice.order is some(own) and is_own_order(own, invoice) {
      _ = reach.add(own)
    }

    if not is_earlier or reach.size == 1 { paid.push(Carried { freight, reach, is_earlier }) }
    if is_earlier or freight == 0 { continue }

    within =
      paid.filter(each => reach.has_all(each.reach) and (reach.size == 1 or not each.is_earlier))
    expect within.sum(each => each.freight) <= reach.keys().sum(id => freight_of(id))
  }
}

type Shipped = List<Part> where 1 <= it.size <= 4

test "an invoice clears with all the freight that its goods' orders allow, wherever it names them" (
  parts: Shipped,
  heading: Heading,
) {
  deliveries = parts
    .filter(part => part.supplier == parts[0].supplier)
    .map(part => Goods { part, pieces: 1, in_boxes: false, is_numbered: true })
  var ledger = ledger_of_parts(Limits {
    price_percent: none,
    price_cents: none,
    quantity_percent: 0,
    total_percent: none,
    total_cents: none,
  })

  ledger.add_receipt(receipt_of("R1", deliveries))
  lines = deliveries.map(goods => InvoiceLine {
    ..samples.line(goods.part.item, 1, "piece", Amount.units(cost(goods.part.cents_a_box, 1))),
    order: goods.part.order,
    order_line: goods.part.number,
  })

  freight = orders_of_parts()
    .filter(order => lines.any(line => line.order == order.id))
    .sum(order => order.freight)
  invoice = Invoice {
    id: "I1",
    supplier: parts[0].supplier,
    order: heading.order(),
    lines,
    freight,
  }

  expect ledger.submit(Invoice { ..invoice, freight: freight + 0.01 }).holds
    == [:freight(Overage { variance: 0.01 })]
  expect ledger.submit(invoice).status == :clear
}

// Some of every part has arrived, so that holds often have something to pay, and compete for it.
fn short_paid_books(limits: Limits, stock: [Pieces; 5], bills: [Bill]) -> Books {
  deliveries = Part.all.map(part => {
    Goods { part, pieces: stock[Int(part)], in_boxes: false, is_numbered: false }
  })

  Books { ..books_of(limits, deliveries, bills), short_pay: true }
}

test "short_pay adds the model's figure and note to each hold, and changes nothing else" (
  limits: Limits,
  stock: [Pieces; 5],
  bills: Bills,
) {
  books = short_paid_books(limits, stock, bills)
  var model = Model(limits, books.orders)
  for receipt in books.receipts { model.add_receipt(receipt) }
  held = books.invoices.map(invoice => not model.submit(invoice).is_clear)
  var unpaid = copy model, expected = Books { ..books, short_pay: false }.decide()
  for index, invoice in books.invoices {
    expect expected[index].pay_now is none
    if held[index] {
      (amount, second_note) = model.short_pay(invoice, unpaid.submit(invoice))
      expected[index].pay_now = amount
      expected[index].also_withhold = second_note
    }
  }

  expect books.decide() == expected
}

test "payments that are recorded with the notes shown leave just what was paid on the books" (
  limits: Limits,
  stock: [Pieces; 5],
  bills: Bills,
) {
  books = short_paid_books(limits, stock, bills)
  decisions = books.decide()
  var next = Books { ..books, invoices: [] }
  for index, invoice in books.invoices {
    if decisions[index].status == :clear { next.earlier_invoices.push(invoice) }
  }

  for index, decision in decisions {
    paid = decision.pay_now else continue
    if paid == 0 { continue }

    var invoice = copy books.invoices[index]
    invoice.credit_notes += notes_shown(report.describe(decision))
    expect cents_on(invoice) == paid.units

    cleared = Books { ..next, invoices: [invoice] }.decide()[0]
    expect (cleared.status, cleared.amount) == (:clear, paid)
    next.earlier_invoices.push(invoice)
  }

  expect next.decide().is_empty()
}

test "moving the invoices that cleared changes nothing that's paid now" (
  limits: Limits,
  stock: [Pieces; 5],
  bills: Bills,
) {
  books = short_paid_books(limits, stock, bills)
  decisions = books.decide()
  var next = Books { ..books, invoices: [] }
  for index, invoice in books.invoices {
    is_clear = decisions[index].status == :clear
    if is_clear { next.earlier_invoices.push(invoice) } else { next.invoices.push(invoice) }
  }

  expect next.decide() == decisions.filter(decision => decision.status == :hold)
}

test "however many holds bill one delivery, no more is paid than it cost, with its freight" (
  arrived: Pieces,
  billed: List<(Pieces, Markup, Cents)>,
) {
  resin = OrderLine { item: "resin", quantity: 100, unit: "kg", price: 2 }
  invoices = List.filled_by(billed.size, index => {
    (kilos, markup, freight) = billed[index]
    line = samples.line("resin", Quantity(kilos), "kg", Amount.units(max(200 * kilos + markup, 0)))
    Invoice { ..samples.invoice("I{index}", [line]), freight: Amount.units(freight) }
  })

  books = Books {
    orders: [Order { id: "PO1", supplier: "Acme", lines: [resin], freight: 0.20 }],
    receipts: [samples.receipt("R1", "resin", Quantity(arrived), "kg")],
    earlier_invoices: [],
    invoices,
    short_pay: true,
  }

  paid = books.decide().sum(decision => decision.pay_now else decision.amount)
  expect paid.units <= 200 * arrived + 20
}

// A credit note that asks for more than its line has left takes all of it.
data Takeback { pieces: Pieces, in_boxes: Bool, cents: u16 }

test "whatever an earlier invoice's notes say, no more is paid than the goods that arrived cost" (
  goods: Goods,
  takebacks: List<Takeback>,
) {
  at_cost = Bill {
    number: none,
    line: Billed { goods, markup: 0 },
    others: (none, none),
    stray: none,
    is_corrected: false,
  }

  var earlier = at_cost.invoice("E1"), pieces: Int = goods.pieces, paid = at_cost.line.cents()
  for takeback in takebacks {
    taken = min(takeback.pieces, pieces)
    refund = min(Int(takeback.cents), paid)
    pieces -= taken
    paid -= refund
    earlier = credited(earlier, [
      CreditLine {
        line: 1,
        amount: Amount.units(refund),
        goods: stated(taken, if takeback.in_boxes { "box" } else { "piece" }),
      },
    ])
  }

  var ledger = Ledger(boxes_of_four(), Tolerances {})
  for order in orders_of_parts() { ledger.add_order(order) }
  ledger.add_receipt(receipt_of("R1", [goods]))
  before = copy ledger
  ledger.add_earlier_invoice(earlier) catch _ {
    expect ledger == before
    return
  }

  // The supplier tries for as much as it can get. A cent is allowed for rounding.
  for count in reverse 1..=goods.pieces {
    var again = copy at_cost
    again.line.goods.pieces = count
    decision = ledger.submit(again.invoice("{count}"))
    if decision.status == :clear {
      paid += decision.amount.units
      break
    }
  }

  expect paid <= cost(goods.part.cents_a_box, goods.pieces) + 1
}
