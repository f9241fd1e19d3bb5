// The freight that's allowed, and the orders that it's charged to.
import server/scenarios
import ../documents { CreditNote, Invoice, InvoiceLine }
import ../samples { invoice, line }
import ./helpers { bolt_books, bolts, expect_refusal, expect_report }

test "freight is allowed what earlier and cleared invoices leave, and a duplicate has no rows"
    with scenarios {
  note = CreditNote { id: "C1", lines: [], freight: 5, tax: 1 }
  books = bolt_books(
    received: [30],
    earlier: [bolts("E1", 10, "box", 60, freight: 20, tax: 16, notes: [note])],
    invoices: [
      bolts("I2", 10, "box", 60, freight: 30, tax: 18),
      bolts("I3", 10, "box", 60, freight: 10, tax: 14),
      bolts("E1", 10, "box", 60, freight: 20, tax: 16),
    ],
    freight: 40,
    tax_percent: 20,
  )
  report = """
    HOLD Acme I2: amount 108.00, variance 15.00
      line 1: 10 box of bolt for 60.00; PO1 line 1 says 60.00; R1 (10 box)
      freight: 30.00; 15.00 allowed
      tax: 18.00; 18.00 due
      held: freight is 15.00 over what's allowed
      released by:
        a credit note for 18.00
          15.00 off freight
          3.00 off tax
    CLEAR Acme I3: amount 84.00, variance 0.00
      line 1: 10 box of bolt for 60.00; PO1 line 1 says 60.00; R1 (10 box)
      freight: 10.00; 25.00 allowed
      tax: 14.00; 14.00 due
    HOLD Acme E1: amount 96.00, variance 96.00
      held: this supplier's invoice with the same id was already approved

    """
  expect_report(books, 1, report)
}

test "freight is charged to the orders whose goods are billed, the invoice's own first"
    with scenarios {
  books = `
    {"orders":[
      {"id":"PO1","supplier":"Acme","freight":40,"tax_percent":20,"lines":[
        {"item":"bolt","quantity":20,"unit":"box","price":6}]},
      {"id":"PO2","supplier":"Acme","freight":40,"tax_percent":10,"lines":[
        {"item":"bolt","quantity":20,"unit":"box","price":6}]}],
    "receipts":[
      {"id":"R1","order":"PO1","lines":[{"item":"bolt","quantity":20,"unit":"box"}]},
      {"id":"R2","order":"PO2","lines":[{"item":"bolt","quantity":20,"unit":"box"}]}],
    "earlier_invoices":[],
    "invoices":[
      {"id":"I1","supplier":"Acme","order":"PO2","freight":50,"tax":14,"lines":[
        {"item":"bolt","quantity":5,"unit":"box","order":"PO1","amount":30},
        {"item":"bolt","quantity":5,"unit":"box","amount":30}]},
      {"id":"I2","supplier":"Acme","freight":20,"tax":10,"lines":[
        {"item":"bolt","quantity":5,"unit":"box","order":"PO1","amount":30}]},
      {"id":"I3","supplier":"Acme","order":"PO2","freight":5,"lines":[
        {"item":"bolt","quantity":5,"unit":"box","amount":30}]},
      {"id":"I4","supplier":"Acme","order":"PO1","freight":15,"lines":[
        {"item":"bolt","quantity":5,"unit":"box","amount":30}]}]}
    `
  report = """
    CLEAR Acme I1: amount 124.00, variance 0.00
      line 1: 5 box of bolt for 30.00; PO1 line 1 says 30.00; R1 (5 box)
      line 2: 5 box of bolt for 30.00; PO2 line 1 says 30.00; R2 (5 box)
      freight: 50.00; 80.00 allowed
      tax: 14.00; 14.00 due
    CLEAR Acme I2: amount 60.00, variance 0.00
      line 1: 5 box of bolt for 30.00; PO1 line 1 says 30.00; R1 (5 box)
      freight: 20.00; 30.00 allowed
      tax: 10.00; 10.00 due
    HOLD Acme I3: amount 35.00, variance 5.00
      line 1: 5 box of bolt for 30.00; PO2 line 1 says 30.00; R2 (5 box)
      freight: 5.00; 0.00 allowed
      held: freight is 5.00 over what's allowed
      released by:
        a credit note for 5.00
          5.00 off freight
    HOLD Acme I4: amount 45.00, variance 5.00
      line 1: 5 box of bolt for 30.00; PO1 line 1 says 30.00; R1 (5 box)
      freight: 15.00; 10.00 allowed
      held: freight is 5.00 over what's allowed
      released by:
        a credit note for 5.00
          5.00 off freight

    """
  expect_report(books, 1, report)
}

test "the freight that two orders allow is printed in full, however large" with scenarios {
  books = `
    {"orders":[
      {"id":"PO1","supplier":"Acme","freight":90000000000000000.01,"lines":[
        {"item":"bolt","quantity":1,"unit":"box","price":6}]},
      {"id":"PO2","supplier":"Acme","freight":90000000000000000.01,"lines":[
        {"item":"bolt","quantity":1,"unit":"box","price":6}]}],
    "receipts":[
      {"id":"R1","order":"PO1","lines":[
        {"item":"bolt","quantity":1,"unit":"box"},
        {"item":"bolt","quantity":1,"unit":"box","order":"PO2"}]}],
    "earlier_invoices":[],
    "invoices":[
      {"id":"I1","supplier":"Acme","order":"PO1","freight":5,"lines":[
        {"item":"bolt","quantity":1,"unit":"box","amount":6},
        {"item":"bolt","quantity":1,"unit":"box","amount":6,"order":"PO2"}]}]}
    `
  report = """
    CLEAR Acme I1: amount 17.00, variance 0.00
      line 1: 1 box of bolt for 6.00; PO1 line 1 says 6.00; R1 (1 box)
      line 2: 1 box of bolt for 6.00; PO2 line 1 says 6.00; R1 (1 box)
      freight: 5.00; 180000000000000000.02 allowed

    """
  expect_report(books, 0, report)
}

// E1 has 15.00 of freight, and names PO1 only on its line.
fn headless(billed: InvoiceLine) -> Invoice {
  Invoice { ..invoice("E1", [InvoiceLine { ..billed, order: "PO1" }]), order: none, freight: 15 }
}

test "an earlier invoice's freight goes to the order that its lines name" with scenarios {
  books = bolt_books(
    received: [20],
    earlier: [headless(line("bolt", 10, "box", 60))],
    invoices: [bolts("I2", 10, "box", 60, freight: 40)],
    freight: 40,
  )
  report = """
    HOLD Acme I2: amount 100.00, variance 15.00
      line 1: 10 box of bolt for 60.00; PO1 line 1 says 60.00; R1 (10 box)
      freight: 40.00; 25.00 allowed
      held: freight is 15.00 over what's allowed
      released by:
        a credit note for 15.00
          15.00 off freight

    """
  expect_report(books, 1, report)
}

test "an earlier invoice with freight, and no goods or order of its own, is refused"
    with scenarios {
  books = bolt_books(
    received: [20],
    earlier: [headless(line("bolt", 0, "box", 0))],
    invoices: each([], [bolts("I1", 10, "box", 60)]),
    freight: 40,
    tax_percent: 20,
  )
  expect_refusal(books, "invoice E1, freight: it names no order")
}

test "a credit note for more freight or tax than is left is refused" with scenarios {
  (field, bill) = each(
    (
      "freight",
      bolts("I1", 10, "box", 60, freight: 5, notes: [
        CreditNote { id: "C1", lines: [], freight: 5.01 },
      ]),
    ),
    (
      "tax",
      bolts("I1", 10, "box", 60, tax: 5, notes: [CreditNote { id: "C1", lines: [], tax: 5.01 }]),
    ),
  )
  books = bolt_books(received: [10], invoices: [bill], freight: 40, tax_percent: 20)
  expect_refusal(
    books,
    "invoice I1, credit note C1: it credits more {field} than the invoice bills",
  )
}
