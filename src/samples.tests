// Documents for tests. Bolts come in boxes of 12.
import ./decision { Release }
import ./documents {
  CreditLine, CreditNote, Invoice, InvoiceLine, Order, OrderLine, Receipt, ReceiptLine,
}
import ./ledger { Ledger }
import ./numbers { Amount }
import ./units { Conversion, Measure, Quantity }
import ./variance { Tolerance, Tolerances }

pub const stacked = Tolerances {
  price: Tolerance { percent: 2 },
  quantity_percent: 2,
  invoice: Tolerance { amount: 3 },
}

// Has an order PO1 with Acme, for 20 boxes of bolts at 6.00 and 1,000 kg of resin at 1.00.
pub fn ordered(tolerances: Tolerances = Tolerances {}) -> Ledger {
  conversions = [
    Conversion { item: "bolt", unit: "box", equals: 12, of: "piece" },
    Conversion { unit: "lb", equals: 0.45359237, of: "kg" },
  ]
  var ledger = Ledger(conversions, tolerances)
  lines = [
    OrderLine { item: "bolt", quantity: 20, unit: "box", price: 6 },
    OrderLine { item: "resin", quantity: 1000, unit: "kg", price: 1 },
  ]
  ledger.add_order(Order { id: "PO1", supplier: "Acme", lines })
  ledger
}

pub fn receipt(id: Str, item: Str, quantity: Quantity, unit: Str) -> Receipt {
  Receipt { id, order: "PO1", lines: [ReceiptLine { item, quantity, unit }] }
}

pub fn line(item: Str, quantity: Quantity, unit: Str, amount: Amount) -> InvoiceLine {
  InvoiceLine { item, quantity, unit, amount }
}

pub fn invoice(id: Str, lines: [InvoiceLine]) -> Invoice {
  Invoice { id, supplier: "Acme", order: "PO1", lines }
}

pub fn credited(invoice: Invoice, lines: [CreditLine]) -> Invoice {
  note = CreditNote { id: "C{invoice.credit_notes.size + 1}", lines }
  Invoice { ..invoice, credit_notes: invoice.credit_notes + [note] }
}

pub fn with_note(invoice: Invoice, release: Release) -> Invoice {
  note = release.note("C{invoice.credit_notes.size + 1}")
  Invoice { ..invoice, credit_notes: invoice.credit_notes + [note] }
}

pub fn pieces(quantity: Quantity) -> Measure { Measure { quantity, unit: "piece" } }
