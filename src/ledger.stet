// The library's entry point. Give a Ledger the orders, receipts and earlier invoices, and then
// submit each new invoice. A call that's refused changes nothing.
//
// This file has the ledger itself, its orders and its receipts. Its parts in ledger/ deal with
// invoices, and each puts one on the books by calling `approve`.
part ledger/earlier, ledger/submit, ledger/short_pay, ledger/specs, ledger/promises, proofs/ledger

import ./accounts {
  Accounts, Balance, Charge, Entry, Judgment, available_to, drawn, is_billed, lines_for, unbilled,
}
import ./bill { Bill }
import ./billing
import ./decision { Decision, LineResult, Pairing, Release, Support }
import ./documents {
  CreditLine, CreditNote, Id, Invoice, InvoiceLine, Order, Receipt, ReceiptLine, id_key,
}
import ./extras
import ./freight { FreightAccounts }
import ./holds
import ./numbers { Amount, cents_for, max_count }
import ./orders { OrderTerms, Ordered, Orders }
import ./pairing { Paired }
import ./policy
import ./refusal { Refusal }
import ./releases
import ./units { Conversion, Scale, Units }
import ./variance { Line, Tolerances, total_variance }

// An invoice's supplier, and the `id_key` of its id.
type InvoiceKey = (Text, Text)

pub type Ledger {
  units: Units,
  tolerances: Tolerances,
  orders: Orders = Orders(),
  accounts: Accounts = Accounts(),
  freight: FreightAccounts = FreightAccounts(),
  // Ids are kept by their `id_key`.
  receipt_ids: Set<Text> = Set(),
  approved: Set<InvoiceKey> = Set(),
}
  claim are_in_step(@accounts.balances, @orders.lines)
  claim every pub method {
    identical(@units, old @units) and @tolerances == old @tolerances
  }

  // Goods that arrived keep their receipts, and goods that are billed stay billed.
  claim every pub method {
    @orders.lines.size >= (old @orders.lines).size and every at, line in old @orders.lines {
      @orders.lines[at].continues(line)
        and @accounts.balances[at].billed >= (old @accounts.balances)[at].billed
    }
  }

  // An order's supplier, freight and rate never change.
  claim every pub method { @orders.keeps_terms(old @orders) }

  // An id that's used stays used.
  claim every pub method {
    @approved.has_all(old @approved) and @receipt_ids.has_all(old @receipt_ids)
  }

// Each order line has its own account, with just the goods that it ordered and received.
spec fn are_in_step(balances: [Balance], lines: [Ordered]) -> Bool {
  balances.size == lines.size and every at, line in lines {
    balances[at].ordered == line.quantity and balances[at].received == line.received()
  }
}

pub fn Ledger.new(conversions: [Conversion], tolerances: Tolerances) -> Ledger {
  claim if succeeds {
    result.units.follow(conversions) and result.tolerances == tolerances
  }

  claim if succeeds {
    result.orders.lines.is_empty() and result.approved.is_empty()
  }

  claim if succeeds {
    every id: Text { result.freight.charged_to(id) == 0 }
  }

  Ledger { units: Units(conversions), tolerances }
}

pub fn Ledger.add_order(edit self, order: Order) {
  spec before = old @accounts.balances

  claim if fails { identical(self, old self) }
  claim if succeeds {
    @accounts.balances.size == before.size + order.lines.size
      and @accounts.balances[..before.size] == before
  }

  claim if succeeds {
    every index, line in order.lines {
      ordered = @orders.lines[before.size + index]
      ordered.order == order.id
        and ordered.number == index + 1
        and ordered.records(line, order, @units)
        and @accounts.balances[before.size + index].billed == 0
    }
  }

  claim if succeeds { @orders.supplier_of(order.id) == order.supplier }
  claim if succeeds {
    @orders.terms_of(order.id)
      == OrderTerms { most_freight: order.freight, tax_percent: order.tax_percent }
  }

  claim @approved == old @approved and identical(@freight, old @freight)

  @orders.add(order, @units)
  for done, line in @orders.lines.last_items(order.lines.size) {
    invariant @accounts.balances.size == before.size + done
      and @accounts.balances[..before.size] == before
    invariant every at in before.size..before.size + done {
      @accounts.balances[at] == Balance { ordered: @orders.lines[at].quantity }
    }

    _ = @accounts.open(line.quantity)
  }
}

// The goods on these lines of the receipt are traced to it, and no others are.
spec fn are_traced(
  after: Orders,
  before: Orders,
  receipt: Receipt,
  lines: [ReceiptLine],
  units: Units,
) -> Bool {
  after.lines.size == before.lines.size and every at, line in before.lines {
    after.lines[at].continues(line) and every id: Text {
      after.lines[at].brought_by(id)
        == line.brought_by(id)
          + if id == receipt.id { billing.brought(receipt, lines, at, before, units) } else { 0 }
    }
  }
}

// Invoices use up receipts in the order that they were added.
pub fn Ledger.add_receipt(edit self, receipt: Receipt) {
  spec before = old self

  claim if fails { identical(self, before) }
  claim @orders.is_same_book(before.orders) and @approved == before.approved
  claim identical(@freight, before.freight)

  // Each line's goods go to its own order line, and nothing else arrives or is billed.
  claim if succeeds {
    every at, balance in before.accounts.balances {
      @accounts.balances[at].billed == balance.billed
        and @accounts.balances[at].received
          == balance.received + billing.brought(receipt, receipt.lines, at, before.orders, @units)
    }
  }

  claim if succeeds {
    are_traced(@orders, before.orders, receipt, receipt.lines, @units)
  }

  // A receipt that's entered twice doesn't bring its goods twice.
  spec key = id_key(receipt.id)
  claim if succeeds { not before.receipt_ids.has(key) and @receipt_ids.has(key) }

  id = id_key(receipt.id)
  if @receipt_ids.has(id) {
    fail Refusal { place: "receipt {receipt.id}", cause: :repeated_id }
  }

  for done, (account, quantity) in pairing.pair_receipt(receipt, @orders, @units) {
    // Each line's goods go both on its account and among its order line's deliveries.
    invariant are_traced(@orders, before.orders, receipt, receipt.lines[..done], @units)

    // The two stay in step, and nothing else about the orders changes.
    invariant are_in_step(@accounts.balances, @orders.lines) and @orders.is_same_book(before.orders)
    invariant every at, balance in before.accounts.balances {
      @accounts.balances[at].billed == balance.billed
        and @accounts.balances[at].received
          == balance.received
            + billing.brought(receipt, receipt.lines[..done], at, before.orders, @units)
    }

    @accounts.receive(account, quantity)
    @orders.deliver(account, receipt.id, quantity)
  }

  _ = @receipt_ids.add(id)
}

fn key_of(invoice: Invoice) -> InvoiceKey { (invoice.supplier, id_key(invoice.id)) }

// Uses up an invoice's goods, its freight and its id.
fn Ledger.approve(edit self, take key: InvoiceKey, bill: Bill) {
  shares = @freight.spread(bill, @orders)
  @accounts.bill(bill.charges)
  @freight.charge(shares)
  _ = @approved.add(key)
}
