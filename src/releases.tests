import ./decision { Decision }
import ./documents { Invoice, Order, OrderLine, Receipt }
import ./ledger { Ledger }
import ./samples { credited, invoice, line, ordered, pieces, receipt, stacked }
import ./units { Measure, Quantity }
import ./variance { Tolerance }

// Has 10 of the 20 boxes of bolts, and 100 of the 1,000 kg of resin.
fn part_delivered(tolerances: Tolerances = Tolerances {}) -> Ledger {
  var ledger = ordered(tolerances)
  ledger.add_receipt(receipt("R1", "bolt", 10, "box"))
  ledger.add_receipt(receipt("R2", "resin", 100, "kg"))
  ledger
}

// Returns the credit note that's suggested by itself, and the decision once it's applied.
fn credit_and_retry(take ledger: Ledger, bill: Invoice) -> (List<CreditLine>, Decision) {
  release = ledger.submit(bill).releases.last() else panic("a hold has a release")
  decision = ledger.submit(credited(bill, release.credit_note))
  expect decision.status == :clear and decision.releases.is_empty()
  (release.credit_note, decision)
}

test "the credit note brings a price down to the order's, to the cent" {
  bill = invoice("I1", [line("resin", 33.335, "kg", 35)])
  (note, decision) = credit_and_retry(part_delivered(), bill)
  expect note == [CreditLine { line: 1, amount: 1.66 }]
  expect (decision.amount, decision.variance) == (33.34, 0)

  var ledger = part_delivered()
  expect ledger.submit(credited(bill, [CreditLine { line: 1, amount: 1.65 }])).status == :hold
}

test "tolerated differences are credited only if their sum is too large" {
  one_bad = invoice("I1", [line("bolt", 10, "box", 70), line("resin", 100, "kg", 102)])
  expect credit_and_retry(part_delivered(stacked), one_bad).0
    == [CreditLine { line: 1, amount: 10 }]

  both_small = invoice("I1", [line("bolt", 10, "box", 61.01), line("resin", 100, "kg", 102)])
  expect credit_and_retry(part_delivered(stacked), both_small).0
    == [CreditLine { line: 1, amount: 1.01 }, CreditLine { line: 2, amount: 2 }]
}

test "missing goods are credited at the price that they were billed at" {
  dear = invoice("I1", [line("bolt", 132, "piece", 70)])
  expect credit_and_retry(part_delivered(), dear).0
    == [CreditLine { line: 1, amount: 10, goods: pieces(12) }]

  cheap = invoice("I1", [line("bolt", 132, "piece", 33)])
  expect credit_and_retry(part_delivered(), cheap).0
    == [CreditLine { line: 1, amount: 3, goods: pieces(12) }]
}

test "a line that isn't on the order is credited in full" {
  bill = invoice("I1", [line("bolt", 1, "box", 6), line("freight", 1, "each", 20)])
  expect credit_and_retry(part_delivered(stacked), bill).0
    == [CreditLine { line: 2, amount: 20, goods: Measure { quantity: 1, unit: "each" } }]
}

test "an excess that no unit can state is rounded up, and the amount allows for it" {
  // The goods that arrived cost exactly half a cent more than 10.00, so a hair less rounds down.
  var ledger = ordered()
  ledger.add_receipt(receipt("R1", "resin", 10.005, "kg"))
  (note, decision) = credit_and_retry(ledger, invoice("I1", [line("resin", 30.5, "lb", 13.83)]))
  expect note
    == [CreditLine { line: 1, amount: 3.83, goods: Measure { quantity: 8.442751, unit: "lb" } }]
  expect (decision.amount, decision.variance) == (10, 0)
}

test "a tolerated excess isn't credited just because no unit can state it" {
  // The resin is 0.06 more than arrived, and a credit note in pounds would take back 0.07.
  var ledger = ordered(Tolerances { quantity_percent: 2, invoice: Tolerance { amount: 0.06 } })
  ledger.add_receipt(receipt("R1", "resin", 10.005, "kg"))
  ledger.add_receipt(receipt("R2", "bolt", 1, "box"))
  bill = invoice("I1", [line("resin", 22.2, "lb", 10.07), line("bolt", 1, "box", 7)])
  (note, decision) = credit_and_retry(ledger, bill)
  expect note == [CreditLine { line: 2, amount: 1 }]
  expect decision.variance == 0.06
}

test "tolerated lines are credited if rounding leaves too little owed for their percentage" {
  // 1% allows line 2's 0.20 on the 20.00 that's owed, but not on the 19.99 that a credit leaves.
  var ledger =
    ordered(Tolerances { price: Tolerance { percent: 5 }, invoice: Tolerance { percent: 1 } })
  ledger.add_receipt(receipt("R1", "resin", 10.995, "kg"))
  ledger.add_receipt(receipt("R2", "bolt", 18, "piece"))
  bill = invoice("I1", [line("resin", 30.5, "lb", 13.83), line("bolt", 18, "piece", 9.20)])
  expect credit_and_retry(ledger, bill).0.map(credit => credit.amount) == [2.84, 0.20]
}

// Returns the release that has a receipt, having checked that it clears the invoice.
fn receive_and_retry(take ledger: Ledger, bill: Invoice) -> Release {
  release = ledger.submit(bill).releases[0]
  ledger.add_receipt(Receipt { id: "new", lines: release.receipt })
  expect ledger.submit(credited(bill, release.credit_note)).status == :clear
  release
}

fn bolts(quantity: Quantity, unit: Str) -> ReceiptLine {
  ReceiptLine { order: "PO1", order_line: 1, item: "bolt", quantity, unit }
}

test "one receipt covers all the lines that wait for the same goods" {
  bill = invoice("I1", [line("bolt", 125, "piece", 62.50), line("bolt", 2, "box", 12)])
  expect receive_and_retry(part_delivered(), bill)
    == Release { receipt: [bolts(29, "piece")], credit_note: [] }
}

test "the receipt also covers goods that an earlier invoice was paid ahead for" {
  var ledger = part_delivered()
  ledger.add_earlier_invoice(invoice("I1", [line("bolt", 13, "box", 78)]))
  expect receive_and_retry(ledger, invoice("I2", [line("bolt", 2, "box", 12)]))
    == Release { receipt: [bolts(5, "box")], credit_note: [] }
}

test "a receipt doesn't mend a price, or goods beyond the order" {
  expect receive_and_retry(part_delivered(), invoice("I1", [line("bolt", 21, "box", 130)]))
    == Release {
      receipt: [bolts(10, "box")],
      credit_note: [
        CreditLine { line: 1, amount: 10, goods: Measure { quantity: 1, unit: "box" } },
      ],
    }
}

test "a tolerated shortage is asked for only if the sum is too large" {
  bill = invoice("I1", [line("bolt", 10, "box", 61.01), line("resin", 102, "kg", 102)])
  release = receive_and_retry(part_delivered(stacked), bill)
  expect release.receipt.map(each => (each.item, each.quantity)) == [("resin", 2)]
  expect release.credit_note.is_empty()

  var ledger = part_delivered(stacked)
  dear = invoice("I1", [line("bolt", 10, "box", 70), line("resin", 102, "kg", 102)])
  expect ledger.submit(dear).releases
    == [Release { receipt: [], credit_note: [CreditLine { line: 1, amount: 10 }] }]
}

test "a receipt that's too large to state in the invoice's unit is stated in the order's" {
  var ledger = ordered()
  resin = OrderLine { item: "resin", quantity: 9_000_000_000_000, unit: "kg", price: 0 }
  ledger.add_order(Order { id: "PO2", supplier: "Acme", lines: [resin] })
  paid_ahead = invoice("I1", [line("resin", 8_000_000_000_000, "kg", 0)])
  ledger.add_earlier_invoice(Invoice { ..paid_ahead, order: "PO2" })

  bill = Invoice { ..invoice("I2", [line("resin", 1, "lb", 0)]), order: "PO2" }
  expect receive_and_retry(ledger, bill).receipt.map(each => (each.quantity, each.unit))
    == [(8_000_000_000_000.453593, "kg")]
}
