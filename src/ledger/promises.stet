// What `submit` promises of its decision. Only claims use these.
part of ledger

// The decision is the one that the rules give for the invoice, by the ledger as it stands.
spec fn Ledger.is_decision_on(self, invoice: Invoice, decision: Decision) -> Bool {
  decision.supplier == invoice.supplier
    and decision.invoice == invoice.id
    and decision.amount.units == @cents_on(invoice)
    and decision.holds.is_empty() == (decision.status == :clear)
    and decision.holds.has(:duplicate) == @has_approved(invoice)
    and if @has_approved(invoice) {
      is_duplicate(decision)
    } else {
      (decision.status == :clear) == @passes(invoice)
        and @states_variance(invoice, decision)
        and @states_lines(invoice, decision)
        and @states_extras(invoice, decision)
        and if decision.status == :hold { @offers_releases(invoice, decision) }
    }
}

spec fn is_duplicate(decision: Decision) -> Bool {
  decision.status == :hold
    and decision.variance == decision.amount
    and decision.releases.is_empty()
    and decision.freight is none
    and decision.tax is none
}

spec fn Ledger.states_variance(self, invoice: Invoice, decision: Decision) -> Bool {
  decision.variance.units
    == policy.total_overcharge(@lines_of(invoice))
      + policy.freight_over(@bill_of(invoice), @freight, @orders)
      + policy.tax_over(@bill_of(invoice), @orders)
}

spec fn Ledger.states_lines(self, invoice: Invoice, decision: Decision) -> Bool {
  lines = @lines_of(invoice)
  decision.lines.size == lines.size and every index, line in decision.lines {
    @explains(line, @charges_of(invoice), index)
      and line.variance.units == policy.overcharge(lines[index])
  }
}

// The line reports the charge at `index`, on its own order line.
spec fn Ledger.explains(self, line: LineResult, charges: [Charge], index: Int) -> Bool {
  charge = charges.get(index) else return false
  if line.line != index + 1 or line.amount != charge.amount { return false }
  at = charge.account else return line.pairing is none
  start = (@accounts.balances.get(at)?.billed else 0) + drawn(charges[..index], at)
  matched = min(charge.quantity, available_to(charges, index, @accounts.balances))
  line.pairing is some(pairing) and @names(pairing, at, start, start + matched)
}

// The pairing names the order line at `at`, and the receipts of its goods from `start` up to `end`.
spec fn Ledger.names(self, pairing: Pairing, at: Int, start: Int, end: Int) -> Bool {
  ordered = @orders.lines.get(at) else return false
  scale = @units.scale(ordered.item)
  pairing.order == ordered.order and pairing.order_line == ordered.number and every receipt: Text {
    pairing.least_from(receipt, scale)
      <= ordered.share_of(receipt, end) - ordered.share_of(receipt, start)
      <= pairing.most_from(receipt, scale)
  }
}

// The freight and the tax are each given just if some is billed.
spec fn Ledger.states_extras(self, invoice: Invoice, decision: Decision) -> Bool {
  bill = @bill_of(invoice)
  states_freight = match decision.freight {
    none => bill.extras.freight == 0
    some(it) => it.amount == bill.extras.freight
      and it.amount > 0
      and it.allowed.cents == policy.freight_allowed(bill, @freight, @orders)
  }

  states_freight and match decision.tax {
    none => bill.extras.tax == 0
    some(it) => it.amount == bill.extras.tax
      and it.amount > 0
      and it.due.units == policy.tax_due(bill.extras.freight.units, bill, @orders)
  }
}

// The last release is a credit note that needs no receipt, and each allows for freight and tax.
spec fn Ledger.offers_releases(self, invoice: Invoice, decision: Decision) -> Bool {
  release = decision.releases.last() else return false
  release.receipt.is_empty()
    and if pairing.pair_invoice(invoice, @orders, @units) returns paired {
      releases.is_note_for(release.credit_note, paired, @lines_of(invoice), @tolerances)
        and every each in decision.releases {
          releases.credits_extras(each, paired, @bill_of(invoice), @freight, @orders)
        }
    }
}

// Apart from freight and tax, the amount to pay is within the invoice tolerance of what the matched
// goods cost. Rounding gains a supplier at most a cent of tax for each line, and one for the
// freight.
spec fn Ledger.is_safe_to_pay(self, invoice: Invoice, decision: Decision) -> Bool {
  left = billing.extras_on(invoice)
  owed = policy.total_owed(@lines_of(invoice))
  over = decision.amount.units - left.freight.units - left.tax.units - owed
  @has_goods_for(invoice)
    and policy.allows(@tolerances.invoice, over, owed)
    and if decision.tax is some(tax) { tax.amount.units <= tax.due.units + invoice.lines.size + 1 }
}

// On each order line, the invoice bills no more than the unbilled goods, plus the tolerance or less
// than a cent's worth.
spec fn Ledger.has_goods_for(self, invoice: Invoice) -> Bool {
  opaque

  every at, balance in @accounts.balances {
    price = billing.order_price(at, @orders)
    policy.is_covered(drawn(@charges_of(invoice), at), unbilled(balance), price, @tolerances)
  }
}

// Since `before`, an order has only been charged freight that it allows, and with goods of its own
// that arrived and weren't billed.
spec fn Ledger.has_charged_only_allowed_freight(self, invoice: Invoice, before: Ledger) -> Bool {
  every id: Text {
    if @freight.charged_to(id) != before.freight.charged_to(id) {
      @orders.terms_of(id) is some(terms)
        and @freight.charged_to(id) <= terms.most_freight.units
        and any index, charge in before.charges_of(invoice) {
          policy.order_billed(charge, @orders) == id
            and before.lines_of(invoice)[index].available > 0
        }
    }
  }
}
