// Tests whole runs of generated books, and what the clerk makes of them for the next run.
import ./checks { check_releases }
import ./documents { OrderLine }
import ./generators {
  Draft, FreightCents, Goods, Markup, Pieces, boxes_of_four, ledger_of_parts, opening_stock,
  orders_of_parts, receipt_of,
}
import ./model { Limits, Model, cents_on, verdict_of }
import ./numbers { Amount }
import ./report
import ./report_reader { notes_shown }
import ./samples { with_note }
import ./units { Quantity }

type Drafts = List<Draft> where it.size <= 8

fn books_of(limits: Limits, deliveries: [Goods], drafts: [Draft]) -> Books {
  var books = Books {
    conversions: boxes_of_four(),
    tolerances: limits.tolerances(),
    orders: orders_of_parts(),
    receipts: List.filled_by(deliveries.size, index => receipt_of("R{index}", [deliveries[index]])),
    earlier_invoices: [],
    invoices: [],
  }

  for index, draft in drafts {
    books.invoices.push(draft.invoice("{index}"))
    if draft.is_corrected and books.decide()[index].releases.last() is some(release) {
      books.invoices[index] = with_note(books.invoices[index], release)
    }
  }

  books
}

// Returns the books with the invoices that cleared moved to the earlier ones, in their order.
fn cleared_moved(books: Books, decisions: [Decision]) -> Books {
  var next = Books { ..books, invoices: [] }
  for index, invoice in books.invoices {
    is_clear = decisions[index].status == :clear
    if is_clear { next.earlier_invoices.push(invoice) } else { next.invoices.push(invoice) }
  }

  next
}

// Has the orders and the receipts of the books.
fn model_of(limits: Limits, books: Books) -> Model {
  var model = Model(limits, books.orders)
  for receipt in books.receipts { model.add_receipt(receipt) }
  model
}

test "a run's holds are still true, and its releases work, once its clear invoices are paid" (
  limits: Limits,
  deliveries: List<Goods>,
  drafts: Drafts,
) {
  books = books_of(limits, deliveries, drafts)
  decisions = books.decide()
  var paid = ledger_of_parts(limits)
  for receipt in books.receipts { paid.add_receipt(receipt) }
  for invoice in cleared_moved(books, decisions).earlier_invoices {
    paid.add_earlier_invoice(invoice)
  }

  for index, invoice in books.invoices {
    if decisions[index].status == :clear { continue }
    check_releases(paid, invoice, decisions[index])
    expect paid.submit(invoice) == decisions[index]
  }
}

test "moving the invoices that cleared to the earlier ones changes no later decision" (
  limits: Limits,
  deliveries: List<Goods>,
  drafts: Drafts,
) {
  var books = books_of(limits, deliveries, drafts)
  var model = model_of(limits, books)
  decisions = books.decide()
  verdicts = books.invoices.map(invoice => model.submit(invoice))
  for index, verdict in verdicts {
    expect verdict_of(decisions[index])
      == if verdict.is_clear { verdict } else { model.submit(books.invoices[index]) }
  }

  for index, decision in decisions {
    invoice = books.invoices.remove(0)
    if decision.status == :clear { books.earlier_invoices.push(invoice) }
    expect books.decide() == decisions[index + 1..]
  }
}

// Some of every part has arrived, so that holds often have something to pay, and compete for it.
fn stocked_books(limits: Limits, stock: [Pieces; 5], drafts: [Draft]) -> Books {
  Books { ..books_of(limits, opening_stock(stock), drafts), short_pay: true }
}

test "short_pay adds the model's figure and note to each hold, and changes nothing else" (
  limits: Limits,
  stock: [Pieces; 5],
  drafts: Drafts,
) {
  books = stocked_books(limits, stock, drafts)
  var model = model_of(limits, books)
  held = books.invoices.map(invoice => not model.submit(invoice).is_clear)
  var unpaid = copy model, expected = Books { ..books, short_pay: false }.decide()
  for index, invoice in books.invoices {
    expect expected[index].pay_now is none
    if held[index] {
      (amount, second_note) = model.short_pay(invoice, unpaid.submit(invoice))
      expected[index].pay_now = amount
      expected[index].also_withhold = second_note
    }
  }

  expect books.decide() == expected
}

test "payments that are recorded with the notes shown leave just what was paid on the books" (
  limits: Limits,
  stock: [Pieces; 5],
  drafts: Drafts,
) {
  books = stocked_books(limits, stock, drafts)
  decisions = books.decide()
  var next = Books { ..cleared_moved(books, decisions), invoices: [] }
  for index, decision in decisions {
    paid = decision.pay_now else continue
    if paid == 0 { continue }

    var invoice = copy books.invoices[index]
    invoice.credit_notes += notes_shown(report.describe(decision))
    expect cents_on(invoice) == paid.units

    cleared = Books { ..next, invoices: [invoice] }.decide()[0]
    expect (cleared.status, cleared.amount) == (:clear, paid)
    next.earlier_invoices.push(invoice)
  }

  expect next.decide().is_empty()
}

test "moving the invoices that cleared changes nothing that's paid now" (
  limits: Limits,
  stock: [Pieces; 5],
  drafts: Drafts,
) {
  books = stocked_books(limits, stock, drafts)
  decisions = books.decide()
  expect cleared_moved(books, decisions).decide()
    == decisions.filter(decision => decision.status == :hold)
}

test "however many holds bill one delivery, no more is paid than it cost, with its freight" (
  arrived: Pieces,
  billed: List<(Pieces, Markup, FreightCents)>,
) {
  resin = OrderLine { item: "resin", quantity: 100, unit: "kg", price: 2 }
  invoices = List.filled_by(billed.size, index => {
    (kilos, markup, freight) = billed[index]
    line = samples.line("resin", Quantity(kilos), "kg", Amount.units(max(200 * kilos + markup, 0)))
    Invoice { ..samples.invoice("I{index}", [line]), freight: Amount.units(freight) }
  })

  books = Books {
    orders: [Order { id: "PO1", supplier: "Acme", lines: [resin], freight: 0.20 }],
    receipts: [samples.receipt("R1", "resin", Quantity(arrived), "kg")],
    earlier_invoices: [],
    invoices,
    short_pay: true,
  }

  paid = books.decide().sum(decision => decision.pay_now else decision.amount)
  expect paid.units <= 200 * arrived + 20
}
