// Tests freight and tax through a Ledger, so these cover freight.stet and bill.stet too.
import json
import ./decision { Overage, Release }
import ./documents { CreditNote, Invoice, InvoiceLine, Order, OrderLine, Receipt, ReceiptLine }
import ./ledger { Ledger }
import ./refusal { Mismatch, Refusal }
import ./samples { invoice, line, with_note }
import ./units { Quantity }
import ./variance { Tolerance, Tolerances }

// Each order is for 100 boxes of bolts at 6.00, of which 30 have arrived.
fn shipped(tolerances: Tolerances = Tolerances {}) -> Ledger {
  var ledger = Ledger([], tolerances)
  lines = [OrderLine { item: "bolt", quantity: 100, unit: "box", price: 6 }]
  for order in [
    Order { id: "PO1", supplier: "Acme", lines, freight: 40, tax_percent: 20 },
    Order { id: "PO2", supplier: "Acme", lines, freight: 7, tax_percent: 10 },
    Order { id: "Zed's", supplier: "Zed", lines, freight: 40, tax_percent: 50 },
  ] {
    ledger.add_order(order)
    arrived = ReceiptLine { item: "bolt", quantity: 30, unit: "box" }
    ledger.add_receipt(Receipt { id: order.id, order: order.id, lines: [arrived] })
  }

  ledger
}

fn boxes(count: Size) -> InvoiceLine { line("bolt", Quantity(count), "box", Amount(6 * count)) }

fn bill(id: Str, count: Size, freight: Amount) -> Invoice {
  Invoice { ..invoice(id, [boxes(count)]), freight }
}

// Its box of bolts is on PO1, whatever `order` it names itself.
fn bill_to(order: Text?, freight: Amount) -> Invoice {
  Invoice { ..invoice("I1", [InvoiceLine { ..boxes(1), order: "PO1" }]), order, freight }
}

fn boxes_on(order: Str, count: Size) -> InvoiceLine { InvoiceLine { ..boxes(count), order } }

// What PO1 and PO2 have left, as an invoice for more than that finds out.
fn freight_left(take ledger: Ledger) -> List<Total> {
  ["PO1", "PO2"].filter_map(order => {
    ledger.submit(Invoice { ..bill("too much", 1, 100), order }).freight?.allowed
  })
}

fn freight_note(id: Str, freight: Amount) -> CreditNote { CreditNote { id, lines: [], freight } }

test "cleared invoices share their order's freight, and a held one takes none" {
  var ledger = shipped()
  expect ledger.submit(bill("I1", 1, 25)).freight == Freight { amount: 25, allowed: Total(40) }
  expect ledger.submit(bill("I2", 99, 15)).status == :hold

  held = ledger.submit(bill("I3", 1, 15.01))
  expect (held.amount, held.variance) == (21.01, 0.01)
  expect held.holds == [:freight(Overage { variance: 0.01 })]
  expect held.releases == [Release { receipt: [], credit_note: [], freight: 0.01 }]

  expect ledger.submit(bill("I4", 29, 15)).status == :clear
  expect ledger.submit(Invoice { ..bill("I5", 1, 7), order: "PO2" }).status == :clear
}

test "freight is only allowed with goods on a paired line" {
  var ledger = shipped()
  stray = Invoice { ..invoice("I1", [line("nut", 1, "box", 0)]), freight: 5 }
  bare = each(bill("I1", 0, 5), stray)
  held = ledger.submit(bare)
  expect held.freight == Freight { amount: 5, allowed: Total(0) }
  expect ledger.submit(with_note(bare, held.releases[0])).status == :clear
}

test "an order that the invoice names, but whose goods it doesn't bill, allows and takes nothing" {
  var ledger = shipped()
  order: Text? = each("PO2", "Zed's", "PO9", none)
  expect ledger.submit(bill_to(order, 5)).freight == Freight { amount: 5, allowed: Total(40) }
  expect freight_left(ledger) == [Total(35), Total(7)]
}

test "the other orders take freight in the order of the lines that still bill their goods" {
  var ledger = shipped()
  lines = [boxes_on("PO1", 0), boxes_on("PO2", 1), boxes_on("PO1", 1), boxes_on("PO2", 1)]
  decision = ledger.submit(Invoice { ..invoice("I1", lines), order: none, freight: 10 })
  expect decision.status == :clear and decision.freight?.allowed == Total(47)
  expect freight_left(ledger) == [Total(37), Total(0)]
}

test "a release that takes back one order's goods takes off the freight that it allowed" {
  var ledger = shipped()
  ledger.add_earlier_invoice(bill("E1", 30, 0))
  both = Invoice { ..invoice("I1", [boxes(1), boxes_on("PO2", 1)]), freight: 47 }
  held = ledger.submit(both)
  expect held.releases.map(release => release.freight else 0) == [0, 40]
  expect ledger.submit(with_note(both, held.releases[1])).status == :clear
}

test "the freight that's allowed may add up to more than an Amount" {
  var ledger = Ledger([], Tolerances {})
  lines = [OrderLine { item: "bolt", quantity: 1, unit: "box", price: 6 }]
  for id in ["PO1", "PO2"] {
    ledger.add_order(Order { id, supplier: "Acme", lines, freight: 90_000_000_000_000_000.01 })
    ledger.add_receipt(Receipt { ..samples.receipt(id, "bolt", 1, "box"), order: id })
  }

  decision = ledger.submit(Invoice { ..invoice("I1", [boxes(1), boxes_on("PO2", 1)]), freight: 5 })
  expect decision.status == :clear
  expect json.encode(decision).contains(`"allowed":180000000000000000.02}`)
}

test "goods that are free still bring their freight" {
  var ledger = shipped()
  expect ledger.submit(Invoice { ..invoice("I1", [line("bolt", 1, "box", 0)]), freight: 5 }).status
    == :clear
}

test "a release that takes back all the goods takes off their freight" {
  var ledger = shipped()
  ledger.add_earlier_invoice(bill("E1", 30, 0))
  held = ledger.submit(bill("I1", 1, 45))
  expect held.releases.map(release => release.freight else 0) == [5, 45]
}

test "freight gets no tolerance, and isn't a small difference" {
  var ledger =
    shipped(Tolerances { price: Tolerance { amount: 1 }, invoice: Tolerance { amount: 1 } })
  held = ledger.submit(Invoice { ..invoice("I1", [line("bolt", 1, "box", 7)]), freight: 40.01 })
  expect held.variance == 1.01 and held.holds == [:freight(Overage { variance: 0.01 })]
  expect held.releases == [Release { receipt: [], credit_note: [], freight: 0.01 }]
}

test "an earlier invoice's freight counts in full, allowed or not" {
  var ledger = shipped()
  ledger.add_earlier_invoice(bill("E1", 0, 30))
  expect ledger.submit(bill("I1", 1, 11)).freight?.allowed == Total(10)

  for id in ["E2", "E3"] {
    ledger.add_earlier_invoice(bill(id, 1, 90_000_000_000_000_000))
  }

  expect ledger.submit(bill("I1", 1, 11)).freight?.allowed == Total(0)
  expect ledger.submit(bill("I1", 1, 0)).status == :clear
}

test "the rest of an earlier invoice's freight goes to its own order, but never another supplier's" {
  (order, left): (Text?, Amount) = each(("PO2", 2), ("Zed's", 7), ("PO9", 7), (none, 7))
  var ledger = shipped()
  ledger.add_earlier_invoice(bill_to(order, 45))
  expect freight_left(ledger) == [Total(0), Total(left)]

  zeds = Invoice { ..bill("Z1", 1, 40), supplier: "Zed", order: "Zed's" }
  expect ledger.submit(zeds).status == :clear
}

test "an earlier invoice is refused if it has freight left, and no goods or order of its supplier" {
  (order, mismatch): (Text?, Mismatch) =
    each((none, :no_order), ("PO9", :unknown_order), ("Zed's", :other_supplier))
  var ledger = shipped(), paid = Invoice { ..bill_to(order, 15), lines: [boxes_on("PO1", 0)] }
  paid.credit_notes.push(freight_note("C1", 14.99))
  expect ledger.add_earlier_invoice(paid) fails refusal
    and refusal == Refusal { place: "invoice I1, freight", cause: :unpaired(mismatch) }
  expect ledger == shipped()

  paid.credit_notes.push(freight_note("C2", 0.01))
  ledger.add_earlier_invoice(paid)
}

test "credit notes can't take more freight than is left" {
  var ledger = shipped()
  notes = [freight_note("C1", 10), freight_note("C2", 5.01)]
  over = Invoice { ..bill("I1", 1, 15), credit_notes: notes }
  expected = Refusal { place: "invoice I1, credit note C2", cause: :too_much_freight }
  expect ledger.submit(over) fails refusal and refusal == expected
  expect ledger.add_earlier_invoice(over) fails refusal and refusal == expected
}

test "freight that would overflow the invoice's amount is refused" {
  var ledger = shipped()
  expect ledger.submit(bill("I1", 1, Amount.units(Int.max_value()))) fails Refusal {
    cause: :too_large,
    ..,
  }
}

test "a line is taxed at its own order's rate, and freight at the rate of the invoice's order" {
  (order, due): (Text?, Amount) =
    each(("PO1", 2.20), ("PO2", 1.70), ("Zed's", 2.20), ("PO9", 2.20), (none, 2.20))
  var ledger = shipped(), taxed = Invoice { ..bill_to(order, 5), tax: 1 }
  taxed.lines.push(line("nut", 1, "box", 100))
  expect ledger.submit(taxed).tax == Tax { amount: 1, due }
}

test "with no order of its own, freight has the rate of the first paired line's order" {
  // That line has no goods, and a rate of its own.
  var ledger = shipped()
  exempt = OrderLine { item: "bolt", quantity: 1, unit: "box", price: 6, tax_percent: 0 }
  ledger.add_order(Order { id: "PO3", supplier: "Acme", lines: [exempt], tax_percent: 8 })
  stray = line("nut", 1, "box", 100)
  taxed = Invoice {
    ..bill_to(none, 5),
    lines: [stray, boxes_on("PO3", 0), boxes_on("PO1", 1)],
    tax: 1,
  }

  expect ledger.submit(taxed).tax?.due == 1.60
  expect ledger.submit(Invoice { ..taxed, lines: [stray] }).tax?.due == 0
}

test "the tax due is rounded once, and its limit has each line and the freight rounded up" {
  // At 10%, the exact taxes are 0.011, 0.011 and 0.003.
  var ledger = shipped()
  cheap = line("bolt", 1, "box", 0.11)
  taxed = Invoice { ..invoice("I1", [cheap, cheap]), order: "PO2", freight: 0.03, tax: 0.06 }
  held = ledger.submit(taxed)
  expect held.tax == Tax { amount: 0.06, due: 0.03 }
  expect held.variance == 0.03 and held.holds == [:tax(Overage { variance: 0.03 })]
  expect held.releases == [Release { receipt: [], credit_note: [], tax: 0.03 }]

  cleared = ledger.submit(Invoice { ..taxed, tax: each(0, 0.01, 0.05) })
  expect (cleared.status, cleared.variance) == (:clear, 0)
}

test "a release only takes off tax that its other credits leave above the limit" {
  // The credits leave 0.01 of goods and 40.00 of freight, so 8.00 is due and 8.01 is the limit.
  (tax, off): (Amount, Amount?) = each((5, none), (8.01, none), (8.02, 0.02))
  var ledger = shipped()
  lines = [line("bolt", 1, "box", 0.01), line("bolt", 0, "box", 50)]
  taxed = Invoice { ..invoice("I1", lines), freight: 45, tax }
  [release] = ledger.submit(taxed).releases else panic("there's one release")
  expect release.freight == 5 and release.tax == off
  expect ledger.submit(with_note(taxed, release)).status == :clear
}

test "an earlier invoice's tax isn't judged, but its notes can't take more than is left" {
  var ledger = shipped(), paid = Invoice { ..bill_to(none, 0), tax: 500 }
  paid.credit_notes = ["C1", "C2"].map(id => CreditNote { id, lines: [], tax: 250.01 })
  expected = Refusal { place: "invoice I1, credit note C2", cause: :too_much_tax }
  expect ledger.submit(paid) fails refusal and refusal == expected
  expect ledger.add_earlier_invoice(paid) fails refusal and refusal == expected

  paid.credit_notes.truncate(1)
  ledger.add_earlier_invoice(paid)
}

test "an invoice's amount may be as large as an Amount, with its tax" {
  // The line's amount and its cost count for 12.00.
  var ledger = shipped(), taxed = bill("I1", 1, 50_000_000_000_000_000)
  taxed.tax = Amount.units(Int.max_value()) - taxed.freight - 12
  expect ledger.submit(taxed).tax?.due == 10_000_000_000_000_001.20

  taxed.tax += 0.01
  expect ledger.submit(taxed) fails Refusal { place: "invoice I1", cause: :too_large }
}
