// What an invoice means for a Ledger. Only claims use these.
part of ledger

spec fn Ledger.charges_of(self, invoice: Invoice) -> [Charge] {
  billing.charges_of(invoice, @orders, @units)
}

// Each line of the invoice, beside its own order line's price and unbilled goods.
spec fn Ledger.lines_of(self, invoice: Invoice) -> [Line] {
  lines_for(@charges_of(invoice), @accounts.balances)
}

spec fn Ledger.bill_of(self, invoice: Invoice) -> Bill { billing.bill_of(invoice, @orders, @units) }

// What the invoice's credit notes leave of it, with its freight and tax.
spec fn Ledger.cents_on(self, invoice: Invoice) -> Int {
  left = billing.extras_on(invoice)
  @lines_of(invoice).sum(line => line.amount.units) + left.freight.units + left.tax.units
}

// Its lines, their sum, its freight and its tax all pass. It may still be a duplicate.
spec fn Ledger.passes(self, invoice: Invoice) -> Bool {
  policy.clears(@lines_of(invoice), @tolerances)
    and policy.extras_pass(@bill_of(invoice), @freight, @orders)
}

// The part of the invoice's freight that the order would be charged.
spec fn Ledger.freight_to(self, order: Text, invoice: Invoice) -> Int {
  policy.freight_to(order, @bill_of(invoice), @freight, @orders)
}

spec fn Ledger.has_approved(self, invoice: Invoice) -> Bool {
  @approved.has((invoice.supplier, id_key(invoice.id)))
}

// It's `before`, with the invoice's goods billed, its freight charged and its id used up.
spec fn Ledger.has_added(self, invoice: Invoice, before: Ledger) -> Bool {
  identical(@orders, before.orders)
    and is_billed(@accounts.balances, before.accounts.balances, before.charges_of(invoice))
    and (every id: Text {
      @freight.charged_to(id) == before.freight.charged_to(id) + before.freight_to(id, invoice)
    })
    and @has_approved(invoice)
    and every key: InvoiceKey {
      key == key_of(invoice) or @approved.has(key) == before.approved.has(key)
    }
}

// The ids and the freight's accounts are stored in an order that follows from `before` and the
// invoice. With `has_added`, that leaves only one ledger that this can be.
spec fn Ledger.has_keys_in_order(self, invoice: Invoice, before: Ledger) -> Bool {
  @approved.keys() == before.approved.keys() + [key_of(invoice)]
    and if before.freight_after(invoice) returns after { identical(@freight, after) }
}

fn Ledger.freight_after(self, invoice: Invoice) -> FreightAccounts {
  (_, bill) = pairing.read_invoice(invoice, @orders, @units)
  var after = copy @freight
  after.charge(@freight.spread(bill, @orders))
  after
}
