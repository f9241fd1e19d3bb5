// The tests in this folder run the real main on a simulated machine, and each file has one subject.
// They give it JSON that's written out, or else the books that `bolt_books` makes.
import json
import server/scenarios { CommandResult }
import ../books { Books }
import ../documents { CreditNote, Invoice, Order, OrderLine }
import ../main { refused, run }
import ../numbers { Amount, Percent }
import ../samples
import ../units { Conversion, Quantity }
import ../variance { Tolerances }

// Acme's order PO1 is for 100 boxes of 12 bolts, at 6.00 a box, with this `freight` and
// `tax_percent`. Receipts R1, R2 and so on brought the boxes in `received`.
pub fn bolt_books(
  received: [Quantity],
  earlier: [Invoice] = [],
  invoices: [Invoice] = [],
  freight: Amount = 0,
  tax_percent: Percent = 0,
  tolerances: Tolerances = Tolerances {},
  short_pay: Bool = false,
) -> Text {
  ordered = OrderLine { item: "bolt", quantity: 100, unit: "box", price: 6 }
  json.encode(Books {
    conversions: [Conversion { item: "bolt", unit: "box", equals: 12, of: "piece" }],
    tolerances,
    orders: [Order { id: "PO1", supplier: "Acme", lines: [ordered], freight, tax_percent }],
    receipts: List.filled_by(
      received.size,
      at => samples.receipt("R{at + 1}", "bolt", received[at], "box"),
    ),
    earlier_invoices: earlier,
    invoices,
    short_pay,
  })
}

// An invoice from Acme on PO1, with one line of bolts.
pub fn bolts(
  id: Str,
  quantity: Quantity,
  unit: Str,
  amount: Amount,
  freight: Amount = 0,
  tax: Amount = 0,
  notes: [CreditNote] = [],
) -> Invoice {
  line = samples.line("bolt", quantity, unit, amount)
  Invoice { ..samples.invoice(id, [line]), freight, tax, credit_notes: notes }
}

// Books with `short_pay`, whose order allows 40.00 of freight and has 20% tax.
pub fn short_paid_books(received: Quantity, invoices: [Invoice]) -> Text {
  bolt_books([received], invoices: invoices, freight: 40, tax_percent: 20, short_pay: true)
}

// Returns each hold's `pay now`.
pub fn paid_now(books: Str) -> List<Text> {
  stdout = run("", books).stdout
  stdout.lines().filter_map(row => row.strip_prefix("  pay now: ").map(amount => "{amount}"))
}

pub fn expect_report(books: Str, exit_code: u8, report: Str) {
  expect run("", books) == CommandResult { exit_code, stdout: report }
}

pub fn expect_json(books: Str, exit_code: u8, decisions: Str) {
  expect run("--json", books) == CommandResult { exit_code, stdout: "{json.pretty(decisions)}\n" }
}

pub fn expect_refusal(books: Str, message: Str) { expect run("", books) == refused(message) }
