// The library's entry point. Give a Ledger the orders, receipts and earlier invoices, and then
// submit each new invoice. A call that's refused changes nothing.
part proofs/ledger

import ./accounts {
  Accounts, Balance, Charge, Entry, Judgment, available_to, drawn, is_billed, lines_for, unbilled,
}
import ./bill { Bill }
import ./billing
import ./decision { Decision, LineResult, Pairing, Release, Support }
import ./documents {
  CreditLine, CreditNote, Id, Invoice, InvoiceLine, Order, Receipt, ReceiptLine, id_key,
}
import ./extras
import ./freight { FreightAccounts, Share, cents_to }
import ./holds
import ./numbers { Amount, Count, cents_for, max_count }
import ./orders { Ordered, Orders, OrderTerms }
import ./pairing { Paired }
import ./policy
import ./refusal { Refusal }
import ./releases
import ./units { Conversion, Scale, Units }
import ./variance { Line, Tolerances, total_variance }

// An invoice's supplier, and the `id_key` of its id.
type InvoiceKey = (Text, Text)

pub type Ledger {
  units: Units,
  tolerances: Tolerances,
  orders: Orders = Orders(),
  accounts: Accounts = Accounts(),
  freight: FreightAccounts = FreightAccounts(),
  // Ids are kept by their `id_key`.
  receipt_ids: Set<Text> = Set(),
  approved: Set<InvoiceKey> = Set(),
}
  claim are_in_step(@accounts.balances, @orders.lines)
  claim every pub method {
    identical(@units, old @units) and @tolerances == old @tolerances
  }

  // Goods that arrived keep their receipts, and goods that are billed stay billed.
  claim every pub method {
    @orders.lines.size >= (old @orders.lines).size and every at, line in old @orders.lines {
      @orders.lines[at].continues(line)
        and @accounts.balances[at].billed >= (old @accounts.balances)[at].billed
    }
  }

  // An order's supplier, freight and rate never change.
  claim every pub method { @orders.keeps_terms(old @orders) }

  // An id that's used stays used.
  claim every pub method {
    @approved.has_all(old @approved) and @receipt_ids.has_all(old @receipt_ids)
  }

// Each order line has its own account, with just the goods that it ordered and received.
spec fn are_in_step(balances: [Balance], lines: [Ordered]) -> Bool {
  balances.size == lines.size and every at, line in lines {
    balances[at].ordered == line.quantity and balances[at].received == line.received()
  }
}

pub fn Ledger.new(conversions: [Conversion], tolerances: Tolerances) -> Ledger {
  claim if succeeds {
    result.units.follow(conversions) and result.tolerances == tolerances
  }

  claim if succeeds {
    result.orders.lines.is_empty() and result.approved.is_empty()
  }

  claim if succeeds {
    every id: Text { result.freight.charged_to(id) == 0 }
  }

  Ledger { units: Units(conversions), tolerances }
}

pub fn Ledger.add_order(edit self, order: Order) {
  spec before = old @accounts.balances

  claim if fails { identical(self, old self) }
  claim if succeeds {
    @accounts.balances.size == before.size + order.lines.size
      and @accounts.balances[..before.size] == before
  }

  claim if succeeds {
    every index, line in order.lines {
      ordered = @orders.lines[before.size + index]
      ordered.order == order.id
        and ordered.number == index + 1
        and ordered.records(line, order, @units)
        and @accounts.balances[before.size + index].billed == 0
    }
  }

  claim if succeeds { @orders.supplier_of(order.id) == order.supplier }
  claim if succeeds {
    @orders.terms_of(order.id)
      == OrderTerms { most_freight: order.freight, tax_percent: order.tax_percent }
  }

  claim @approved == old @approved and identical(@freight, old @freight)

  @orders.add(order, @units)
  for done, line in @orders.lines.last_items(order.lines.size) {
    invariant @accounts.balances.size == before.size + done
      and @accounts.balances[..before.size] == before
    invariant every at in before.size..before.size + done {
      @accounts.balances[at] == Balance { ordered: @orders.lines[at].quantity }
    }

    _ = @accounts.open(line.quantity)
  }
}

// The goods on these lines of the receipt are traced to it, and no others are.
spec fn are_traced(
  after: Orders,
  before: Orders,
  receipt: Receipt,
  lines: [ReceiptLine],
  units: Units,
) -> Bool {
  after.lines.size == before.lines.size and every at, line in before.lines {
    after.lines[at].continues(line) and every id: Text {
      after.lines[at].brought_by(id)
        == line.brought_by(id)
          + if id == receipt.id { billing.brought(receipt, lines, at, before, units) } else { 0 }
    }
  }
}

// Invoices use up receipts in the order that they were added.
pub fn Ledger.add_receipt(edit self, receipt: Receipt) {
  spec before = old self

  claim if fails { identical(self, before) }
  claim @orders.is_same_book(before.orders) and @approved == before.approved
  claim identical(@freight, before.freight)

  // Each line's goods go to its own order line, and nothing else arrives or is billed.
  claim if succeeds {
    every at, balance in before.accounts.balances {
      @accounts.balances[at].billed == balance.billed
        and @accounts.balances[at].received
          == balance.received + billing.brought(receipt, receipt.lines, at, before.orders, @units)
    }
  }

  claim if succeeds {
    are_traced(@orders, before.orders, receipt, receipt.lines, @units)
  }

  // A receipt that's entered twice doesn't bring its goods twice.
  spec key = id_key(receipt.id)
  claim if succeeds { not before.receipt_ids.has(key) and @receipt_ids.has(key) }

  id = id_key(receipt.id)
  if @receipt_ids.has(id) {
    fail Refusal { place: "receipt {receipt.id}", cause: :repeated_id }
  }

  for done, (account, quantity) in pairing.pair_receipt(receipt, @orders, @units) {
    // Each line's goods go both on its account and among its order line's deliveries.
    invariant are_traced(@orders, before.orders, receipt, receipt.lines[..done], @units)

    // The two stay in step, and nothing else about the orders changes.
    invariant are_in_step(@accounts.balances, @orders.lines) and @orders.is_same_book(before.orders)
    invariant every at, balance in before.accounts.balances {
      @accounts.balances[at].billed == balance.billed
        and @accounts.balances[at].received
          == balance.received
            + billing.brought(receipt, receipt.lines[..done], at, before.orders, @units)
    }

    @accounts.receive(account, quantity)
    @orders.deliver(account, receipt.id, quantity)
  }

  _ = @receipt_ids.add(id)
}

fn key_of(invoice: Invoice) -> InvoiceKey { (invoice.supplier, id_key(invoice.id)) }

spec fn Ledger.charges_of(self, invoice: Invoice) -> [Charge] {
  billing.charges_of(invoice, @orders, @units)
}

// Each line of the invoice, beside its own order line's price and unbilled goods.
spec fn Ledger.lines_of(self, invoice: Invoice) -> [Line] {
  lines_for(@charges_of(invoice), @accounts.balances)
}

spec fn Ledger.bill_of(self, invoice: Invoice) -> Bill { billing.bill_of(invoice, @orders, @units) }

// The part of the invoice's freight that the order would be charged.
spec fn Ledger.freight_to(self, order: Text, invoice: Invoice) -> Int {
  policy.freight_to(order, @bill_of(invoice), @freight, @orders)
}

spec fn Ledger.has_approved(self, invoice: Invoice) -> Bool {
  @approved.has((invoice.supplier, id_key(invoice.id)))
}

// It's `before`, with the invoice's goods billed, its freight charged and its id used up.
spec fn Ledger.has_added(self, invoice: Invoice, before: Ledger) -> Bool {
  identical(@orders, before.orders)
    and is_billed(@accounts.balances, before.accounts.balances, before.charges_of(invoice))
    and (every id: Text {
      @freight.charged_to(id) == before.freight.charged_to(id) + before.freight_to(id, invoice)
    })
    and @has_approved(invoice)
    and every key: InvoiceKey {
      key == key_of(invoice) or @approved.has(key) == before.approved.has(key)
    }
}

// The line at `index` is credited down to `left`. The credits that take goods off it refund what
// those cost, to within a cent.
spec fn Ledger.is_refunded(self, invoice: Invoice, index: Int, left: Line) -> Bool {
  line = invoice.lines.get(index) else return false
  cost = cents_for(left.price, billing.goods_on(line, @units) - left.quantity)
  billing.refund_on(index, invoice.credit_notes) >= cost - 1
}

// Records an invoice that's already paid or approved, even if it overcharged. If it billed more
// than has arrived, later receipts go to it first. It's refused if its credit notes would free
// goods that are still paid for.
pub fn Ledger.add_earlier_invoice(edit self, invoice: Invoice) {
  spec before = old self

  claim if fails { identical(self, before) }
  claim if succeeds {
    @has_added(invoice, before) and @is_in_order_after(invoice, before)
  }

  claim succeeds
    == (billing.is_acceptable(invoice, @orders, @units)
      and not before.has_approved(invoice)
      and (billing.freight_on(invoice) == 0
        or invoice.order is some(id) and @orders.supplier_of(id) == invoice.supplier
        or any charge in before.charges_of(invoice) {
          charge.account is not none and charge.quantity > 0
        })
      and every charge in before.charges_of(invoice) {
        match charge.account {
          none => charge.quantity == 0 and charge.amount == 0
          some(at) => charge.quantity == 0 or before.accounts.balances[at].billed <= max_count
        }
      }
      and every index, left in before.lines_of(invoice) {
        policy.price_passes(left, @tolerances) or before.is_refunded(invoice, index, left)
      })

  // Paying for a line's freed goods again costs at most a cent more than its notes gave back,
  // unless what stays paid is a tolerated price for the goods that stay billed.
  claim if succeeds {
    every index, left in before.lines_of(invoice) {
      line = invoice.lines[index]
      freed = billing.goods_on(line, @units) - left.quantity
      left.amount.units + cents_for(left.price, freed) <= line.amount.units + 1
        or policy.price_passes(left, @tolerances)
    }
  }

  key = key_of(invoice)
  if @approved.has(key) {
    fail Refusal { place: "invoice {invoice.id}", cause: :repeated_id }
  }

  (lines, bill) = pairing.read_invoice(invoice, @orders, @units)
  for index, line in lines {
    invariant every at, left in before.lines_of(invoice)[..index] {
      policy.price_passes(left, @tolerances) or before.is_refunded(invoice, at, left)
    }

    place = "invoice {invoice.id}, line {index + 1}"

    // Skipping a line that can't be paired would leave its goods to be paid for again, unless it
    // bills nothing.
    if line.mismatch is some(mismatch) and not line.charge.is_empty() {
      fail Refusal { place, cause: :unpaired(mismatch) }
    }

    if not @accounts.has_room_for(line.charge) { fail Refusal { place, cause: :too_large } }

    // Either the goods or the amount is a mistake, and only the clerk can tell which.
    if line.short_refund(@tolerances) is some(refund) {
      fail Refusal { place, cause: :unrefunded(refund) }
    }
  }

  // Freight that no order is charged with could be paid again.
  prove every charge in bill.charges {
    (policy.order_billed(charge, @orders) is not none)
      == (charge.account is not none and charge.quantity > 0)
  }

  if bill.extras.freight > 0 and bill.billed_orders(@orders).is_empty() {
    if @orders.mismatch(invoice.supplier, invoice.order) is some(mismatch) {
      fail Refusal { place: "invoice {invoice.id}, freight", cause: :unpaired(mismatch) }
    }
  }

  prove every index, line in invoice.lines {
    lines[index].charge.amount.units + lines[index].refunded.units <= line.amount.units
  } by {
    billing.refunds_come_off(line, index, invoice.credit_notes, @units)
  }

  @approve(key, bill)
}

// Uses up an invoice's goods, its freight and its id.
fn Ledger.approve(edit self, take key: InvoiceKey, bill: Bill) {
  shares = @freight.spread(bill, @orders)
  @accounts.bill(bill.charges)
  @freight.charge(shares)
  _ = @approved.add(key)
}

// The line reports the charge at `index`, on its own order line.
spec fn Ledger.explains(self, line: LineResult, charges: [Charge], index: Int) -> Bool {
  charge = charges.get(index) else return false
  if line.line != index + 1 or line.amount != charge.amount { return false }
  at = charge.account else return line.pairing is none
  start = (@accounts.balances.get(at)?.billed else 0) + drawn(charges[..index], at)
  matched = min(charge.quantity, available_to(charges, index, @accounts.balances))
  line.pairing is some(pairing) and @names(pairing, at, start, start + matched)
}

// The pairing names the order line at `at`, and the receipts of its goods from `start` up to `end`.
spec fn Ledger.names(self, pairing: Pairing, at: Int, start: Int, end: Int) -> Bool {
  ordered = @orders.lines.get(at) else return false
  scale = @units.scale(ordered.item)
  pairing.order == ordered.order and pairing.order_line == ordered.number and every receipt: Text {
    pairing.least_from(receipt, scale)
      <= ordered.share_of(receipt, end) - ordered.share_of(receipt, start)
      <= pairing.most_from(receipt, scale)
  }
}

// On each order line, the invoice bills no more than the unbilled goods, plus the tolerance or less
// than a cent's worth.
spec fn Ledger.has_goods_for(self, invoice: Invoice) -> Bool {
  opaque

  every at, balance in @accounts.balances {
    price = billing.order_price(at, @orders)
    policy.is_covered(drawn(@charges_of(invoice), at), unbilled(balance), price, @tolerances)
  }
}

// Clears or holds a new invoice. One that clears uses up its goods and its freight. One that's held
// changes nothing, and can be submitted again. Its releases are for the ledger as it stands, so ask
// again if another invoice for the same goods or freight clears.
pub fn Ledger.submit(edit self, invoice: Invoice) -> Decision {
  spec before = old self
  spec lines = before.lines_of(invoice)
  spec is_new = not before.has_approved(invoice)
  spec left = billing.extras_on(invoice)
  spec billed = before.bill_of(invoice)
  spec goods = before.charges_of(invoice)

  claim succeeds == billing.is_acceptable(invoice, before.orders, @units)
  claim if succeeds {
    (result.status == :clear)
      == (is_new
        and policy.clears(lines, @tolerances)
        and policy.extras_pass(billed, before.freight, @orders))
  }

  claim if succeeds { result.holds.is_empty() == (result.status == :clear) }
  claim if succeeds { result.holds.has(:duplicate) == not is_new }
  claim if succeeds {
    result.amount.units
      == lines.sum(line => line.amount.units) + left.freight.units + left.tax.units
  }

  claim if succeeds and is_new {
    result.variance.units
      == policy.total_overcharge(lines)
        + policy.freight_over(billed, before.freight, @orders)
        + policy.tax_over(billed, @orders)
  }

  claim if succeeds and not is_new { result.variance == result.amount }
  claim if succeeds and not is_new { result.releases.is_empty() }
  claim if succeeds {
    result.supplier == invoice.supplier and result.invoice == invoice.id
  }

  claim if succeeds and result.status == :clear {
    @has_added(invoice, before) and @is_in_order_after(invoice, before)
  } else {
    identical(self, before)
  }

  claim if succeeds and is_new {
    result.lines.size == lines.size and every index, line in result.lines {
      before.explains(line, before.charges_of(invoice), index)
        and line.variance.units == policy.overcharge(lines[index])
    }
  }

  claim if succeeds {
    match result.freight {
      none => not is_new or left.freight == 0
      some(it) => is_new
        and it.amount == left.freight
        and it.amount > 0
        and it.allowed.cents == policy.freight_allowed(billed, before.freight, @orders)
    }
  }

  claim if succeeds {
    match result.tax {
      none => not is_new or left.tax == 0
      some(it) => is_new
        and it.amount == left.tax
        and it.amount > 0
        and it.due.units == policy.tax_due(left.freight.units, billed, @orders)
    }
  }

  claim if succeeds and is_new and result.status == :hold {
    if pairing.pair_invoice(invoice, before.orders, @units) returns paired {
      result.releases.last() is some(release)
        and release.receipt.is_empty()
        and releases.is_note_for(release.credit_note, paired, lines, @tolerances)
        and every each in result.releases {
          releases.credits_extras(each, paired, billed, before.freight, before.orders)
        }
    }
  }

  // Apart from freight and tax, the amount to pay is within the invoice tolerance of what the
  // matched goods cost.
  claim if succeeds and result.status == :clear {
    owed = policy.total_owed(lines)
    policy.allows(
      @tolerances.invoice,
      result.amount.units - left.freight.units - left.tax.units - owed,
      owed,
    )
  }

  // An order is only charged freight that it allows, and with goods of its own that arrived and
  // weren't billed.
  claim every id: Text {
    if @freight.charged_to(id) != before.freight.charged_to(id) {
      @orders.terms_of(id) is some(allowed)
        and @freight.charged_to(id) <= allowed.most_freight.units
        and any index, charge in goods {
          policy.order_billed(charge, @orders) == id and lines[index].available > 0
        }
    }
  }

  // Rounding gains a supplier at most a cent of tax for each line, and one for the freight.
  claim if succeeds and result.status == :clear and result.tax is some(tax) {
    tax.amount.units <= tax.due.units + invoice.lines.size + 1
  }

  claim if succeeds and result.status == :clear { before.has_goods_for(invoice) }

  Review { decision, key, bill } = @review(invoice)
  if decision.status == :clear { @approve(key, bill) }
  decision
}

// A decision, and what `approve` needs to act on it.
data Review { decision: Decision, key: InvoiceKey, bill: Bill }

// Decides an invoice by the ledger as it stands, and uses up nothing.
fn Ledger.review(self, invoice: Invoice) -> Review {
  (paired, bill) = pairing.read_invoice(invoice, @orders, @units)
  key = key_of(invoice)
  if @approved.has(key) {
    return Review { decision: duplicate(invoice, bill.amount()), key, bill }
  }

  Judgment { passes, entries } = @accounts.judge(bill.charges, @tolerances)
  assessment = extras.assess(bill, @freight, @orders)
  is_clear = passes and assessment.variance() == 0
  decision = Decision {
    supplier: invoice.supplier,
    invoice: invoice.id,
    status: if is_clear { :clear } else { :hold },
    amount: bill.amount(),
    variance: total_variance(entries.map(entry => entry.line())) + assessment.variance(),
    holds: holds.find(paired, entries, assessment, @tolerances),
    releases: if is_clear {
      []
    } else {
      releases.find(paired, entries, bill, @freight, @orders, @tolerances)
    },
    lines: List.filled_by(
      paired.size,
      index => @line_result(index + 1, paired[index], entries[index]),
    ),
    freight: assessment.freight(),
    tax: assessment.tax(),
  }

  Review { decision, key, bill }
}

fn duplicate(invoice: Invoice, amount: Amount) -> Decision {
  Decision {
    supplier: invoice.supplier,
    invoice: invoice.id,
    status: :hold,
    amount,
    variance: amount,
    holds: [:duplicate],
    releases: [],
    lines: [],
    freight: none,
    tax: none,
  }
}

// What the invoice's credit notes leave of it, with its freight and tax.
spec fn Ledger.cents_on(self, invoice: Invoice) -> Int {
  left = billing.extras_on(invoice)
  @lines_of(invoice).sum(line => line.amount.units) + left.freight.units + left.tax.units
}

spec fn Ledger.would_clear(self, invoice: Invoice) -> Bool {
  opaque

  billing.is_acceptable(invoice, @orders, @units)
    and not @has_approved(invoice)
    and policy.clears(@lines_of(invoice), @tolerances)
    and policy.extras_pass(@bill_of(invoice), @freight, @orders)
}

// `part` has at least 1% of the invoice's goods, by their cost.
spec fn Ledger.is_worth_paying(self, part: Invoice, invoice: Invoice) -> Bool {
  opaque

  100 * policy.goods_cost(@charges_of(part)) >= policy.goods_cost(@charges_of(invoice))
}

spec fn cents_in(release: Release) -> Int { billing.cents_in(release.note("any")) }

// `rest` is the invoice with more credit notes, and the first of those is the release's.
spec fn is_withheld_from(rest: Invoice, invoice: Invoice, release: Release) -> Bool {
  count = invoice.credit_notes.size
  rest == Invoice { ..invoice, credit_notes: rest.credit_notes }
    and rest.credit_notes.get(count) is some(note)
    and note == release.note(note.id)
    and rest.credit_notes[..count] == invoice.credit_notes
}

// The part of a held invoice that's paid. `invoice` has what's withheld among its credit notes.
// `also_withhold` is the second of those, if other payments made this one lower, or moved its
// freight.
pub data Payment { invoice: Invoice, amount: Amount, also_withhold: Release? = none }

// Pays what's left of a held invoice after the suggested credit note that needs no receipt. That
// uses up its goods, its freight and its id, as clearing does. If other payments have taken some of
// those since it was `held`, more is withheld. Returns none if that leaves nothing to pay, or less
// than 1% of the goods.
pub fn Ledger.short_pay(edit self, invoice: Invoice, held: Decision) -> Payment? {
  require held.status == :hold

  spec before = old self

  // Only what would clear is paid, and it's on the books just as if it had.
  claim if succeeds and result is some(paid) {
    before.would_clear(paid.invoice)
      and paid.amount.units == before.cents_on(paid.invoice)
      and @has_added(paid.invoice, before)
  } else {
    identical(self, before)
  }

  // A trace of goods never gets a hold paid, or uses up its id and its freight.
  claim if succeeds and result is some(paid) { before.is_worth_paying(paid.invoice, invoice) }

  // Nothing that the suggested note takes off is paid.
  claim if succeeds and result is some(paid) {
    held.releases.last() is some(release)
      and is_withheld_from(paid.invoice, invoice, release)
      and paid.amount.units <= before.cents_on(invoice) - cents_in(release)
  }

  // The suggested note and the second one account for every cent that isn't paid, and for where
  // the freight is charged.
  claim if succeeds and result is some(paid) and held.releases.last() is some(release) {
    rest = before.cents_on(invoice) - cents_in(release)
    match paid.also_withhold {
      none => paid.amount.units == rest and every id: Text {
        before.freight_to(id, paid.invoice) == before.freight_to(id, withhold(invoice, release))
      }
      some(more) => paid.amount.units == rest - cents_in(more)
        and more.receipt.is_empty()
        and paid.invoice == withhold(withhold(invoice, release), more)
    }
  }

  // It's paid all the rest, if that would clear and has 1% of the goods.
  claim if held.releases.last() is some(release) and cents_in(release) != held.amount.units {
    if before.would_clear(withhold(invoice, release)) {
      succeeds
        and if before.is_worth_paying(withhold(invoice, release), invoice) {
          result is some(paid) and paid.amount.units == before.cents_on(invoice) - cents_in(release)
        } else {
          result is none
        }
    }
  } else {
    succeeds and result is none
  }

  // It pays no id twice, and no goods that aren't there.
  claim if succeeds and result is some(paid) {
    not before.has_approved(invoice)
      and @has_approved(invoice)
      and before.has_goods_for(paid.invoice)
  }

  release = held.releases.last() else return none
  if release.total() == held.amount { return none }

  rest = withhold(invoice, release)
  billed = @goods_cost(invoice)
  if is_trace(@goods_cost(rest), billed) { return none }

  decision = @submit(rest)
  proof note_comes_off(before, invoice, rest, rest.credit_notes[invoice.credit_notes.size])
  if decision.status == :clear { return Payment { invoice: rest, amount: decision.amount } }

  more = decision.releases.last() else return none
  if more.total() == decision.amount { return none }

  // This note is for the ledger as it stands, so there's never a third.
  less = withhold(rest, more)
  if is_trace(@goods_cost(less), billed) { return none }

  // A note for free goods only has to be entered if it moves the freight to another order.
  is_needed = more.total() > 0 or @freight_shares(less) != @freight_shares(rest)
  lowered = @submit(less)
  proof note_comes_off(before, rest, less, less.credit_notes[rest.credit_notes.size])
  if lowered.status == :hold {
    panic("a suggested note clears, as `suggested_credit_clears` proves")
  }

  Payment {
    invoice: less,
    amount: lowered.amount,
    also_withhold: if is_needed { more } else { none },
  }
}

// What the goods that the invoice still bills cost at their orders' prices.
fn Ledger.goods_cost(self, invoice: Invoice) -> Amount {
  claim succeeds == billing.are_lines_acceptable(invoice, @orders, @units)
  claim if succeeds { result.units == policy.goods_cost(@charges_of(invoice)) }

  pairing.pair_invoice(invoice, @orders, @units).sum(line => line.as_line().expected())
}

fn Ledger.freight_shares(self, invoice: Invoice) -> List<Share> {
  claim succeeds == billing.is_acceptable(invoice, @orders, @units)
  claim if succeeds {
    every id: Text { cents_to(id, result) == @freight_to(id, invoice) }
  }

  (_, bill) = pairing.read_invoice(invoice, @orders, @units)
  @freight.spread(bill, @orders)
}

// Rounding can leave a trace of a delivery unbilled, and that mustn't bring a hold all its freight.
fn is_trace(kept: Amount, billed: Amount) -> Bool { 100 * i128(kept.units) < billed.units }

fn withhold(take invoice: Invoice, release: Release) -> Invoice {
  note = release.note(unused_id(invoice.credit_notes))
  invoice.credit_notes.push(note)
  invoice
}

fn unused_id(notes: [CreditNote]) -> Id {
  claim billing.is_new_id(result, notes)

  used = Set.of(notes.map(note => id_key(note.id)))
  var number = 1
  loop {
    id: Id = "withheld {number}"
    if not used.has(id_key(id)) { return id }
    number += 1
  }
}

fn Ledger.line_result(self, number: Int, paired: Paired, entry: Entry) -> LineResult {
  proved require if entry.charge.account is some(at) {
    at < @orders.lines.size and identical(paired.scale, @units.scale(@orders.lines[at].item))
  }

  claim result.line == number and result.amount == entry.charge.amount
  claim result.variance.units == policy.overcharge(entry.line())
  claim match entry.charge.account {
    none => result.pairing is none
    some(at) => result.pairing is some(pairing) and @names(pairing, at, entry.start(), entry.end())
  }

  line = entry.line()
  LineResult {
    line: number,
    item: paired.item,
    billed: paired.measure(line.quantity),
    amount: line.amount,
    variance: line.variance(),
    pairing: entry.charge.account.map(account => {
      ordered = @orders.lines[account]
      Pairing {
        order: ordered.order,
        order_line: ordered.number,
        expected: line.expected(),
        price_variance: line.price_variance(),
        quantity_variance: line.quantity_variance(),
        receipts: ordered.receipts_between(entry.start(), entry.end())
          .map(((receipt, count)) => Support { receipt, matched: paired.measure(count) }),
      }
    }),
  }
}
