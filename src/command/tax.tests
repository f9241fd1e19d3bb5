// The tax that's due, and how tax and freight show in reports and credit notes.
import server/scenarios
import ../documents { CreditLine, CreditNote }
import ../main { run }
import ../variance { Tolerance, Tolerances }
import ./helpers { bolt_books, bolts, expect_json, expect_report }

test "freight and tax have rows if they're billed, and too little tax clears" with scenarios {
  invoices = [
    bolts("I1", 10, "box", 60, freight: 15, tax: 15),
    bolts("I2", 10, "box", 60, tax: 5),
    bolts("I3", 10, "box", 60),
  ]
  books = bolt_books(received: [30], invoices: invoices, freight: 40, tax_percent: 20)
  report = """
    CLEAR Acme I1: amount 90.00, variance 0.00
      line 1: 10 box of bolt for 60.00; PO1 line 1 says 60.00; R1 (10 box)
      freight: 15.00; 40.00 allowed
      tax: 15.00; 15.00 due
    CLEAR Acme I2: amount 65.00, variance 0.00
      line 1: 10 box of bolt for 60.00; PO1 line 1 says 60.00; R1 (10 box)
      tax: 5.00; 12.00 due
    CLEAR Acme I3: amount 60.00, variance 0.00
      line 1: 10 box of bolt for 60.00; PO1 line 1 says 60.00; R1 (10 box)

    """
  expect_report(books, 0, report)
}

test "an order line's own rate overrides its order's, and tax passes up to its limit"
    with scenarios {
  books = `
    {"tolerances":{"price":{"amount":5},"invoice":{"amount":5}},
    "orders":[{"id":"PO1","supplier":"Acme","tax_percent":19,"lines":[
      {"item":"bolt","quantity":9,"unit":"each","price":10.03},
      {"item":"nut","quantity":9,"unit":"each","price":10.03},
      {"item":"manual","quantity":9,"unit":"each","price":10.03,"tax_percent":7},
      {"item":"pallet","quantity":9,"unit":"each","price":10.03,"tax_percent":0}]}],
    "receipts":[{"id":"R1","order":"PO1","lines":[
      {"item":"bolt","quantity":9,"unit":"each"},
      {"item":"nut","quantity":9,"unit":"each"},
      {"item":"manual","quantity":9,"unit":"each"},
      {"item":"pallet","quantity":9,"unit":"each"}]}],
    "earlier_invoices":[],
    "invoices":[
      {"id":"I1","supplier":"Acme","order":"PO1","tax":4.53,"lines":[
        {"item":"bolt","quantity":1,"unit":"each","amount":10.03},
        {"item":"nut","quantity":1,"unit":"each","amount":10.03},
        {"item":"manual","quantity":1,"unit":"each","amount":10.03},
        {"item":"pallet","quantity":1,"unit":"each","amount":10.03}]},
      {"id":"I2","supplier":"Acme","order":"PO1","tax":4.54,"lines":[
        {"item":"bolt","quantity":1,"unit":"each","amount":10.03},
        {"item":"nut","quantity":1,"unit":"each","amount":10.03},
        {"item":"manual","quantity":1,"unit":"each","amount":10.03},
        {"item":"pallet","quantity":1,"unit":"each","amount":10.03}]}]}
    `
  report = """
    CLEAR Acme I1: amount 44.65, variance 0.00
      line 1: 1 each of bolt for 10.03; PO1 line 1 says 10.03; R1 (1 each)
      line 2: 1 each of nut for 10.03; PO1 line 2 says 10.03; R1 (1 each)
      line 3: 1 each of manual for 10.03; PO1 line 3 says 10.03; R1 (1 each)
      line 4: 1 each of pallet for 10.03; PO1 line 4 says 10.03; R1 (1 each)
      tax: 4.53; 4.51 due
    HOLD Acme I2: amount 44.66, variance 0.03
      line 1: 1 each of bolt for 10.03; PO1 line 1 says 10.03; R1 (1 each)
      line 2: 1 each of nut for 10.03; PO1 line 2 says 10.03; R1 (1 each)
      line 3: 1 each of manual for 10.03; PO1 line 3 says 10.03; R1 (1 each)
      line 4: 1 each of pallet for 10.03; PO1 line 4 says 10.03; R1 (1 each)
      tax: 4.54; 4.51 due
      held: tax is 0.03 over what's due
      released by:
        a credit note for 0.03
          0.03 off tax

    """
  expect_report(books, 1, report)
}

test "the tolerances are about the lines alone" with scenarios {
  books = bolt_books(
    received: [20],
    invoices: [
      bolts("I1", 10, "box", 60.60, freight: 20, tax: 16.12),
      bolts("I2", 10, "box", 61, freight: 20, tax: 16.20),
    ],
    freight: 40,
    tax_percent: 20,
    tolerances: Tolerances { price: Tolerance { percent: 2 }, invoice: Tolerance { percent: 1 } },
  )
  report = """
    CLEAR Acme I1: amount 96.72, variance 0.60
      line 1: 10 box of bolt for 60.60; PO1 line 1 says 60.00; R1 (10 box)
      freight: 20.00; 40.00 allowed
      tax: 16.12; 16.12 due
    HOLD Acme I2: amount 97.20, variance 1.00
      line 1: 10 box of bolt for 61.00; PO1 line 1 says 60.00; R1 (10 box)
      freight: 20.00; 20.00 allowed
      tax: 16.20; 16.20 due
      held: small differences add up to 1.00 (0.60 allowed)
      released by:
        a credit note for 1.20
          1.00 off line 1
          0.20 off tax

    """
  expect_report(books, 1, report)
}

test "one credit note mends a price, freight and tax" with scenarios {
  note = CreditNote { id: "C1", lines: [CreditLine { line: 1, amount: 6 }], freight: 10, tax: 5 }
  invoices = [
    bolts("I1", 10, "box", 66, freight: 50, tax: 25),
    bolts("I2", 10, "box", 66, freight: 50, tax: 25, notes: [note]),
  ]
  books = bolt_books(received: [20], invoices: invoices, freight: 40, tax_percent: 20)
  report = """
    HOLD Acme I1: amount 141.00, variance 57.80
      line 1: 10 box of bolt for 66.00; PO1 line 1 says 60.00; R1 (10 box)
      freight: 50.00; 0.00 allowed
      tax: 25.00; 23.20 due
      held: line 1 is 6.00 over the order's price (0.00 allowed)
      held: freight is 50.00 over what's allowed
      held: tax is 1.80 over what's due
      released by:
        a credit note for 69.00
          6.00 off line 1
          50.00 off freight
          13.00 off tax
    CLEAR Acme I2: amount 120.00, variance 0.00
      line 1: 10 box of bolt for 60.00; PO1 line 1 says 60.00; R1 (10 box)
      freight: 40.00; 40.00 allowed
      tax: 20.00; 20.00 due

    """
  expect_report(books, 1, report)
}

test "each release has its own freight and tax" with scenarios {
  invoices = [
    bolts("I1", 10, "box", 60, freight: 15, tax: 15),
    bolts("I2", 10, "box", 60, freight: 45, tax: 21),
  ]
  books = bolt_books(received: [], invoices: invoices, freight: 40, tax_percent: 20)
  report = """
    HOLD Acme I1: amount 90.00, variance 60.00
      line 1: 10 box of bolt for 60.00; PO1 line 1 says 60.00; no receipt
      freight: 15.00; 40.00 allowed
      tax: 15.00; 15.00 due
      held: line 1 bills 10 box more than is received and unbilled
      released by:
        a receipt for 10 box of bolt on PO1 line 1
      or by:
        a credit note for 90.00
          60.00 and 10 box off line 1
          15.00 off freight
          15.00 off tax
    HOLD Acme I2: amount 126.00, variance 65.00
      line 1: 10 box of bolt for 60.00; PO1 line 1 says 60.00; no receipt
      freight: 45.00; 40.00 allowed
      tax: 21.00; 21.00 due
      held: line 1 bills 10 box more than is received and unbilled
      held: freight is 5.00 over what's allowed
      released by:
        a receipt for 10 box of bolt on PO1 line 1
        and a credit note for 6.00
          5.00 off freight
          1.00 off tax
      or by:
        a credit note for 126.00
          60.00 and 10 box off line 1
          45.00 off freight
          21.00 off tax

    """
  expect_report(books, 1, report)
}

test "--json has freight and tax only where the report does" with scenarios {
  bill = bolts("I1", 10, "box", 60, freight: 25, tax: 19)
  decisions = `
    [{"supplier":"Acme","invoice":"I1","status":"hold","amount":104.00,"variance":12.00,
    "holds":[{"reason":"freight","variance":10.00},{"reason":"tax","variance":2.00}],
    "releases":[{"receipt":[],"credit_note":[],"freight":10.00,"tax":4.00}],
    "lines":[{"line":1,"item":"bolt","billed":{"quantity":10.000000,"unit":"box"},
      "amount":60.00,"variance":0.00,"pairing":{"order":"PO1","order_line":1,
        "expected":60.00,"price_variance":0.00,"quantity_variance":0.00,
        "receipts":[{"receipt":"R1","matched":{"quantity":10.000000,"unit":"box"}}]}}],
    "freight":{"amount":25.00,"allowed":15.00},"tax":{"amount":19.00,"due":17.00}}]
    `
  expect_json(
    bolt_books(received: [10], invoices: [bill], freight: 15, tax_percent: 20),
    1,
    decisions,
  )

  untaxed =
    bolt_books(received: [], invoices: [bolts("I2", 10, "box", 60)], freight: 40, tax_percent: 20)
  plain = run("--json", untaxed).stdout
  expect plain.contains("releases") and not plain.contains("freight") and not plain.contains("tax")
}
