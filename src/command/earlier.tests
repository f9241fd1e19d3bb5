// Earlier invoices: lines that can't be paired, and goods that credit notes take back.
import server/scenarios
import ../documents { CreditLine, Invoice, InvoiceLine }
import ../numbers { Amount }
import ../samples { credited, invoice, line }
import ../units { Measure, Quantity }
import ../variance { Tolerance, Tolerances }
import ./helpers { bolt_books, bolts, expect_refusal, expect_report }

fn goods_credit(amount: Amount, quantity: Quantity, unit: Str, line: Int = 1) -> CreditLine {
  CreditLine { line, amount, goods: Measure { quantity, unit } }
}

fn price_credit(amount: Amount, line: Int = 1) -> CreditLine { CreditLine { line, amount } }

// I1 bills 10 boxes, and 15.00 of freight as a line, which a note takes back for `refund`.
fn freight_canceled(refund: Amount) -> Invoice {
  lines = [line("bolt", 120, "piece", 60), line("freight", 1, "each", 15)]
  credited(invoice("I1", lines), [goods_credit(refund, 1, "each", line: 2)])
}

// E1 bills `amount` for 10 boxes, and has a credit note for each of `credits`.
fn taken_back(amount: Amount, credits: [CreditLine]) -> Invoice {
  var paid = bolts("E1", 10, "box", amount)
  for credit in credits { paid = credited(paid, [credit]) }
  paid
}

fn unrefunded(cost: Amount, refund: Amount) -> Text {
  "invoice E1, line 1: its credit notes take back goods that cost {cost}, "
    + "but refund only {refund} for them"
}

const ten_boxes_cleared = """
  CLEAR Acme I2: amount 60.00, variance 0.00
    line 1: 10 box of bolt for 60.00; PO1 line 1 says 60.00; R2 (10 box)

  """

test "an invoice that cleared once its freight was canceled can be moved to the earlier ones"
    with scenarios {
  first = freight_canceled(refund: 15)
  second = bolts("I2", 10, "box", 60)
  cleared = """
    CLEAR Acme I1: amount 60.00, variance 0.00
      line 1: 120 piece of bolt for 60.00; PO1 line 1 says 60.00; R1 (120 piece)
      line 2: 0 each of freight for 0.00

    """
  expect_report(
    bolt_books(received: [10, 10], invoices: [first, second]),
    0,
    cleared + ten_boxes_cleared,
  )
  expect_report(
    bolt_books(received: [10, 10], earlier: [first], invoices: [second]),
    0,
    ten_boxes_cleared,
  )
}

test "an earlier invoice with a canceled line still uses up its goods and its id" with scenarios {
  books = bolt_books(received: [10], earlier: [freight_canceled(refund: 15)], invoices: [
    bolts("I2", 10, "box", 60),
    bolts("i1", 120, "piece", 60),
  ])
  held = """
    HOLD Acme I2: amount 60.00, variance 60.00
      line 1: 10 box of bolt for 60.00; PO1 line 1 says 60.00; no receipt
      held: line 1 bills 10 box more than is received and unbilled
      released by:
        a receipt for 10 box of bolt on PO1 line 1
      or by:
        a credit note for 60.00
          60.00 and 10 box off line 1
    HOLD Acme i1: amount 60.00, variance 60.00
      held: this supplier's invoice with the same id was already approved

    """
  expect_report(books, 1, held)
}

test "an earlier line that can't be paired is accepted if it has nothing left" with scenarios {
  lines = [
    line("washer", 0, "piece", 0),
    line("bolt", 2, "sack", 9),
    InvoiceLine { ..line("bolt", 5, "box", 30), order: "PO9" },
    line("bolt", 120, "piece", 60),
  ]
  note = [goods_credit(9, 2, "sack", line: 2), goods_credit(30, 60, "piece", line: 3)]
  books = bolt_books(
    received: [10, 10],
    earlier: [credited(invoice("I1", lines), note)],
    invoices: [bolts("I2", 10, "box", 60)],
  )
  expect_report(books, 0, ten_boxes_cleared)
}

test "an earlier line that can't be paired is refused if it has goods or a cent left"
    with scenarios {
  lines = [line("bolt", 120, "piece", 60), line("bolt", 2, "sack", 9)]
  goods_left = credited(invoice("I1", lines), [price_credit(9, line: 2)])
  cent_left = freight_canceled(refund: 14.99)
  invoices = [bolts("I2", 10, "box", 60)]
  expect_refusal(
    bolt_books(received: [10, 10], earlier: [goods_left], invoices: invoices),
    "invoice I1, line 2: its unit doesn't convert to the order's",
  )
  expect_refusal(
    bolt_books(received: [10, 10], earlier: [cent_left], invoices: invoices),
    "invoice I1, line 2: the item isn't on the order",
  )
}

test "an earlier invoice is refused if its goods were taken back and not refunded" with scenarios {
  (boxes, cost, refund): (Quantity, Amount, Amount) = each((10, 60, 0), (4, 24, 6))
  paid = taken_back(60, [goods_credit(refund, boxes, "box")])
  books = bolt_books(received: [10], earlier: [paid], invoices: [bolts("I2", boxes, "box", cost)])
  expect_refusal(books, unrefunded(cost, refund))
}

test "a line's refunds are added up, and may only be one cent short in all" with scenarios {
  paid = taken_back(70, [goods_credit(11.99, 24, "piece"), goods_credit(11.99, 2, "box")])
  books = bolt_books(received: [10], earlier: [paid], invoices: [bolts("I2", 4, "box", 24)])
  expect_refusal(books, unrefunded(cost: 24, refund: 23.98))
}

test "a price credit isn't a refund for goods" with scenarios {
  no_goods = each(price_credit(30), goods_credit(30, 0, "box"))
  paid = taken_back(90, [no_goods, goods_credit(0, 4, "box")])
  books = bolt_books(received: [10], earlier: [paid], invoices: [bolts("I2", 4, "box", 24)])
  expect_refusal(books, unrefunded(cost: 24, refund: 0))
}

test "goods are freed if they were refunded, or what's left is at the order's price"
    with scenarios {
  refunded = taken_back(70, [goods_credit(23.99, 48, "piece")])
  made_good = taken_back(60, [goods_credit(0, 4, "box"), price_credit(24)])
  books = bolt_books(received: [10], earlier: [each(refunded, made_good)], invoices: [
    bolts("I2", 4, "box", 24),
  ])
  cleared = """
    CLEAR Acme I2: amount 24.00, variance 0.00
      line 1: 4 box of bolt for 24.00; PO1 line 1 says 24.00; R1 (4 box)

    """
  expect_report(books, 0, cleared)
}

test "goods are freed if what's left is within the price tolerance" with scenarios {
  books = bolt_books(
    received: [10],
    earlier: [taken_back(60, [goods_credit(0, 2, "piece")])],
    invoices: [bolts("I2", 2, "piece", 1)],
    tolerances: Tolerances { price: Tolerance { percent: 2 } },
  )
  cleared = """
    CLEAR Acme I2: amount 1.00, variance 0.00
      line 1: 2 piece of bolt for 1.00; PO1 line 1 says 1.00; R1 (2 piece)

    """
  expect_report(books, 0, cleared)
}

test "a new invoice whose goods weren't refunded is judged on what's left" with scenarios {
  bill = credited(bolts("I1", 10, "box", 60), [goods_credit(6, 4, "box")])
  held = """
    HOLD Acme I1: amount 54.00, variance 18.00
      line 1: 6 box of bolt for 54.00; PO1 line 1 says 36.00; R1 (6 box)
      held: line 1 is 18.00 over the order's price (0.00 allowed)
      released by:
        a credit note for 18.00
          18.00 off line 1

    """
  expect_report(bolt_books(received: [10], invoices: [bill]), 1, held)
}
