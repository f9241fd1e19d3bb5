// Decides new invoices. The words that the claims here use are in promises.stet.
part of ledger

// Clears or holds a new invoice. One that clears uses up its goods and its freight. One that's held
// changes nothing, and can be submitted again. Its releases are for the ledger as it stands, so ask
// again if another invoice for the same goods or freight clears.
pub fn Ledger.submit(edit self, invoice: Invoice) -> Decision {
  spec before = old self

  claim succeeds == billing.is_acceptable(invoice, before.orders, @units)
  claim if succeeds { before.is_decision_on(invoice, result) }
  claim if succeeds and result.status == :clear {
    @has_added(invoice, before) and @has_keys_in_order(invoice, before)
  } else {
    identical(self, before)
  }

  // Whatever the rules say, these harms never happen.
  claim if succeeds and result.status == :clear { before.is_safe_to_pay(invoice, result) }
  claim @has_charged_only_allowed_freight(invoice, before)

  Review { decision, key, bill } = @review(invoice)
  if decision.status == :clear { @approve(key, bill) }
  decision
}

// A decision, and what `approve` needs to act on it.
data Review { decision: Decision, key: InvoiceKey, bill: Bill }

spec fn Ledger.is_review_of(self, invoice: Invoice, review: Review) -> Bool {
  review.key == key_of(invoice)
    and review.bill == @bill_of(invoice)
    and @is_decision_on(invoice, review.decision)
    and if review.decision.status == :clear { @is_safe_to_pay(invoice, review.decision) }
}

// Decides an invoice by the ledger as it stands, and uses up nothing.
fn Ledger.review(self, invoice: Invoice) -> Review {
  claim succeeds == billing.is_acceptable(invoice, @orders, @units)
  claim if succeeds { @is_review_of(invoice, result) }

  (paired, bill) = pairing.read_invoice(invoice, @orders, @units)
  key = key_of(invoice)
  if @approved.has(key) {
    return Review { decision: duplicate(invoice, bill.amount()), key, bill }
  }

  Judgment { passes, entries } = @accounts.judge(bill.charges, @tolerances)
  assessment = extras.assess(bill, @freight, @orders)
  is_clear = passes and assessment.variance() == 0
  decision = Decision {
    supplier: invoice.supplier,
    invoice: invoice.id,
    status: if is_clear { :clear } else { :hold },
    amount: bill.amount(),
    variance: total_variance(entries.map(entry => entry.line())) + assessment.variance(),
    holds: holds.find(paired, entries, assessment, @tolerances),
    releases: if is_clear {
      []
    } else {
      releases.find(paired, entries, bill, @freight, @orders, @tolerances)
    },
    lines: List.filled_by(
      paired.size,
      index => @line_result(index + 1, paired[index], entries[index]),
    ),
    freight: assessment.freight(),
    tax: assessment.tax(),
  }

  // The whole claim is too much to prove at once, so these are its hardest parts.
  prove decision.amount.units == @cents_on(invoice) and @states_lines(invoice, decision)
  spec lines = @lines_of(invoice)
  prove lines.sum(line => line.amount.units) - policy.total_owed(lines)
    <= policy.total_overcharge(lines)
  prove if is_clear { @is_safe_to_pay(invoice, decision) }
  Review { decision, key, bill }
}

fn duplicate(invoice: Invoice, amount: Amount) -> Decision {
  Decision {
    supplier: invoice.supplier,
    invoice: invoice.id,
    status: :hold,
    amount,
    variance: amount,
    holds: [:duplicate],
    releases: [],
    lines: [],
    freight: none,
    tax: none,
  }
}

fn Ledger.line_result(self, number: Int, paired: Paired, entry: Entry) -> LineResult {
  proved require if entry.charge.account is some(at) {
    at < @orders.lines.size and identical(paired.scale, @units.scale(@orders.lines[at].item))
  }

  claim result.line == number and result.amount == entry.charge.amount
  claim result.variance.units == policy.overcharge(entry.line())
  claim match entry.charge.account {
    none => result.pairing is none
    some(at) => result.pairing is some(pairing) and @names(pairing, at, entry.start(), entry.end())
  }

  line = entry.line()
  LineResult {
    line: number,
    item: paired.item,
    billed: paired.measure(line.quantity),
    amount: line.amount,
    variance: line.variance(),
    pairing: entry.charge.account.map(account => {
      ordered = @orders.lines[account]
      Pairing {
        order: ordered.order,
        order_line: ordered.number,
        expected: line.expected(),
        price_variance: line.price_variance(),
        quantity_variance: line.quantity_variance(),
        receipts: ordered.receipts_between(entry.start(), entry.end())
          .map(((receipt, count)) => Support { receipt, matched: paired.measure(count) }),
      }
    }),
  }
}
