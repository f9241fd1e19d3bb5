// Records the invoices that were paid or approved in earlier runs.
part of ledger

// The line at `index` is credited down to `left`. The credits that take goods off it refund what
// those cost, to within a cent.
spec fn Ledger.is_refunded(self, invoice: Invoice, index: Int, left: Line) -> Bool {
  line = invoice.lines.get(index) else return false
  cost = cents_for(left.price, billing.goods_on(line, @units) - left.quantity)
  billing.refund_on(index, invoice.credit_notes) >= cost - 1
}

// Records an invoice that's already paid or approved, even if it overcharged. If it billed more
// than has arrived, later receipts go to it first. It's refused if its credit notes would free
// goods that are still paid for.
pub fn Ledger.add_earlier_invoice(edit self, invoice: Invoice) {
  spec before = old self

  claim if fails { identical(self, before) }
  claim if succeeds {
    @has_added(invoice, before) and @has_keys_in_order(invoice, before)
  }

  claim succeeds
    == (billing.is_acceptable(invoice, @orders, @units)
      and not before.has_approved(invoice)
      and (billing.freight_on(invoice) == 0
        or invoice.order is some(id) and @orders.supplier_of(id) == invoice.supplier
        or any charge in before.charges_of(invoice) {
          charge.account is not none and charge.quantity > 0
        })
      and every charge in before.charges_of(invoice) {
        match charge.account {
          none => charge.quantity == 0 and charge.amount == 0
          some(at) => charge.quantity == 0 or before.accounts.balances[at].billed <= max_count
        }
      }
      and every index, left in before.lines_of(invoice) {
        policy.price_passes(left, @tolerances) or before.is_refunded(invoice, index, left)
      })

  // Paying for a line's freed goods again costs at most a cent more than its notes gave back,
  // unless what stays paid is a tolerated price for the goods that stay billed.
  claim if succeeds {
    every index, left in before.lines_of(invoice) {
      line = invoice.lines[index]
      freed = billing.goods_on(line, @units) - left.quantity
      left.amount.units + cents_for(left.price, freed) <= line.amount.units + 1
        or policy.price_passes(left, @tolerances)
    }
  }

  key = key_of(invoice)
  if @approved.has(key) {
    fail Refusal { place: "invoice {invoice.id}", cause: :repeated_id }
  }

  (lines, bill) = pairing.read_invoice(invoice, @orders, @units)
  for index, line in lines {
    invariant every at, left in before.lines_of(invoice)[..index] {
      policy.price_passes(left, @tolerances) or before.is_refunded(invoice, at, left)
    }

    place = "invoice {invoice.id}, line {index + 1}"

    // Skipping a line that can't be paired would leave its goods to be paid for again, unless it
    // bills nothing.
    if line.mismatch is some(mismatch) and not line.charge.is_empty() {
      fail Refusal { place, cause: :unpaired(mismatch) }
    }

    if not @accounts.has_room_for(line.charge) { fail Refusal { place, cause: :too_large } }

    // Either the goods or the amount is a mistake, and only the clerk can tell which.
    if line.short_refund(@tolerances) is some(refund) {
      fail Refusal { place, cause: :unrefunded(refund) }
    }
  }

  // Freight that no order is charged with could be paid again.
  prove every charge in bill.charges {
    (policy.order_billed(charge, @orders) is not none)
      == (charge.account is not none and charge.quantity > 0)
  }

  if bill.extras.freight > 0 and bill.billed_orders(@orders).is_empty() {
    if @orders.mismatch(invoice.supplier, invoice.order) is some(mismatch) {
      fail Refusal { place: "invoice {invoice.id}, freight", cause: :unpaired(mismatch) }
    }
  }

  prove every index, line in invoice.lines {
    lines[index].charge.amount.units + lines[index].refunded.units <= line.amount.units
  } by {
    billing.refunds_come_off(line, index, invoice.credit_notes, @units)
  }

  @approve(key, bill)
}
