// Clears or holds a new invoice.
part of ledger

// Clears or holds a new invoice. One that clears uses up its goods and its freight. One that's held
// changes nothing, and can be submitted again. Its releases are for the ledger as it stands, so ask
// again if another invoice for the same goods or freight clears.
pub fn Ledger.submit(edit self, invoice: Invoice) -> Decision {
  spec before = old self
  spec lines = before.lines_of(invoice)
  spec is_new = not before.has_approved(invoice)
  spec left = billing.extras_on(invoice)
  spec billed = before.bill_of(invoice)
  spec goods = before.charges_of(invoice)

  claim succeeds == billing.is_acceptable(invoice, before.orders, @units)
  claim if succeeds {
    (result.status == :clear)
      == (is_new
        and policy.clears(lines, @tolerances)
        and policy.extras_pass(billed, before.freight, @orders))
  }

  claim if succeeds { result.holds.is_empty() == (result.status == :clear) }
  claim if succeeds { result.holds.has(:duplicate) == not is_new }
  claim if succeeds {
    result.amount.units
      == lines.sum(line => line.amount.units) + left.freight.units + left.tax.units
  }

  claim if succeeds and is_new {
    result.variance.units
      == policy.total_overcharge(lines)
        + policy.freight_over(billed, before.freight, @orders)
        + policy.tax_over(billed, @orders)
  }

  claim if succeeds and not is_new { result.variance == result.amount }
  claim if succeeds and not is_new { result.releases.is_empty() }
  claim if succeeds {
    result.supplier == invoice.supplier and result.invoice == invoice.id
  }

  claim if succeeds and result.status == :clear {
    @has_added(invoice, before) and @has_keys_in_order(invoice, before)
  } else {
    identical(self, before)
  }

  claim if succeeds and is_new {
    result.lines.size == lines.size and every index, line in result.lines {
      before.explains(line, before.charges_of(invoice), index)
        and line.variance.units == policy.overcharge(lines[index])
    }
  }

  claim if succeeds {
    match result.freight {
      none => not is_new or left.freight == 0
      some(it) => is_new
        and it.amount == left.freight
        and it.amount > 0
        and it.allowed.cents == policy.freight_allowed(billed, before.freight, @orders)
    }
  }

  claim if succeeds {
    match result.tax {
      none => not is_new or left.tax == 0
      some(it) => is_new
        and it.amount == left.tax
        and it.amount > 0
        and it.due.units == policy.tax_due(left.freight.units, billed, @orders)
    }
  }

  claim if succeeds and is_new and result.status == :hold {
    if pairing.pair_invoice(invoice, before.orders, @units) returns paired {
      result.releases.last() is some(release)
        and release.receipt.is_empty()
        and releases.is_note_for(release.credit_note, paired, lines, @tolerances)
        and every each in result.releases {
          releases.credits_extras(each, paired, billed, before.freight, before.orders)
        }
    }
  }

  // Apart from freight and tax, the amount to pay is within the invoice tolerance of what the
  // matched goods cost.
  claim if succeeds and result.status == :clear {
    owed = policy.total_owed(lines)
    policy.allows(
      @tolerances.invoice,
      result.amount.units - left.freight.units - left.tax.units - owed,
      owed,
    )
  }

  // An order is only charged freight that it allows, and with goods of its own that arrived and
  // weren't billed.
  claim every id: Text {
    if @freight.charged_to(id) != before.freight.charged_to(id) {
      @orders.terms_of(id) is some(allowed)
        and @freight.charged_to(id) <= allowed.most_freight.units
        and any index, charge in goods {
          policy.order_billed(charge, @orders) == id and lines[index].available > 0
        }
    }
  }

  // Rounding gains a supplier at most a cent of tax for each line, and one for the freight.
  claim if succeeds and result.status == :clear and result.tax is some(tax) {
    tax.amount.units <= tax.due.units + invoice.lines.size + 1
  }

  claim if succeeds and result.status == :clear { before.has_goods_for(invoice) }

  Review { decision, key, bill } = @review(invoice)
  if decision.status == :clear { @approve(key, bill) }
  decision
}

// A decision, and what `approve` needs to act on it.
data Review { decision: Decision, key: InvoiceKey, bill: Bill }

// Decides an invoice by the ledger as it stands, and uses up nothing.
fn Ledger.review(self, invoice: Invoice) -> Review {
  (paired, bill) = pairing.read_invoice(invoice, @orders, @units)
  key = key_of(invoice)
  if @approved.has(key) {
    return Review { decision: duplicate(invoice, bill.amount()), key, bill }
  }

  Judgment { passes, entries } = @accounts.judge(bill.charges, @tolerances)
  assessment = extras.assess(bill, @freight, @orders)
  is_clear = passes and assessment.variance() == 0
  decision = Decision {
    supplier: invoice.supplier,
    invoice: invoice.id,
    status: if is_clear { :clear } else { :hold },
    amount: bill.amount(),
    variance: total_variance(entries.map(entry => entry.line())) + assessment.variance(),
    holds: holds.find(paired, entries, assessment, @tolerances),
    releases: if is_clear {
      []
    } else {
      releases.find(paired, entries, bill, @freight, @orders, @tolerances)
    },
    lines: List.filled_by(
      paired.size,
      index => @line_result(index + 1, paired[index], entries[index]),
    ),
    freight: assessment.freight(),
    tax: assessment.tax(),
  }

  Review { decision, key, bill }
}

fn duplicate(invoice: Invoice, amount: Amount) -> Decision {
  Decision {
    supplier: invoice.supplier,
    invoice: invoice.id,
    status: :hold,
    amount,
    variance: amount,
    holds: [:duplicate],
    releases: [],
    lines: [],
    freight: none,
    tax: none,
  }
}

fn Ledger.line_result(self, number: Int, paired: Paired, entry: Entry) -> LineResult {
  proved require if entry.charge.account is some(at) {
    at < @orders.lines.size and identical(paired.scale, @units.scale(@orders.lines[at].item))
  }

  claim result.line == number and result.amount == entry.charge.amount
  claim result.variance.units == policy.overcharge(entry.line())
  claim match entry.charge.account {
    none => result.pairing is none
    some(at) => result.pairing is some(pairing) and @names(pairing, at, entry.start(), entry.end())
  }

  line = entry.line()
  LineResult {
    line: number,
    item: paired.item,
    billed: paired.measure(line.quantity),
    amount: line.amount,
    variance: line.variance(),
    pairing: entry.charge.account.map(account => {
      ordered = @orders.lines[account]
      Pairing {
        order: ordered.order,
        order_line: ordered.number,
        expected: line.expected(),
        price_variance: line.price_variance(),
        quantity_variance: line.quantity_variance(),
        receipts: ordered.receipts_between(entry.start(), entry.end())
          .map(((receipt, count)) => Support { receipt, matched: paired.measure(count) }),
      }
    }),
  }
}

// The line reports the charge at `index`, on its own order line.
spec fn Ledger.explains(self, line: LineResult, charges: [Charge], index: Int) -> Bool {
  charge = charges.get(index) else return false
  if line.line != index + 1 or line.amount != charge.amount { return false }
  at = charge.account else return line.pairing is none
  start = (@accounts.balances.get(at)?.billed else 0) + drawn(charges[..index], at)
  matched = min(charge.quantity, available_to(charges, index, @accounts.balances))
  line.pairing is some(pairing) and @names(pairing, at, start, start + matched)
}

// The pairing names the order line at `at`, and the receipts of its goods from `start` up to `end`.
spec fn Ledger.names(self, pairing: Pairing, at: Int, start: Int, end: Int) -> Bool {
  ordered = @orders.lines.get(at) else return false
  scale = @units.scale(ordered.item)
  pairing.order == ordered.order and pairing.order_line == ordered.number and every receipt: Text {
    pairing.least_from(receipt, scale)
      <= ordered.share_of(receipt, end) - ordered.share_of(receipt, start)
      <= pairing.most_from(receipt, scale)
  }
}
