// Pays the undisputed part of a held invoice.
part of ledger

spec fn Ledger.would_clear(self, invoice: Invoice) -> Bool {
  opaque

  billing.is_acceptable(invoice, @orders, @units)
    and not @has_approved(invoice)
    and @passes(invoice)
}

// `part` has at least 1% of the invoice's goods, by their cost.
spec fn Ledger.is_worth_paying(self, part: Invoice, invoice: Invoice) -> Bool {
  opaque

  100 * policy.goods_cost(@charges_of(part)) >= policy.goods_cost(@charges_of(invoice))
}

spec fn cents_in(release: Release) -> Int { billing.cents_in(release.note("any")) }

// `rest` is the invoice with more credit notes, and the first of those is the release's.
spec fn is_withheld_from(rest: Invoice, invoice: Invoice, release: Release) -> Bool {
  count = invoice.credit_notes.size
  rest == Invoice { ..invoice, credit_notes: rest.credit_notes }
    and rest.credit_notes.get(count) is some(note)
    and note == release.note(note.id)
    and rest.credit_notes[..count] == invoice.credit_notes
}

// The part of a held invoice that's paid. `invoice` has what's withheld among its credit notes.
// `also_withhold` is the second of those, if other payments made this one lower, or moved its
// freight.
pub data Payment { invoice: Invoice, amount: Amount, also_withhold: Release? = none }

// Pays what's left of a held invoice after the suggested credit note that needs no receipt. That
// uses up its goods, its freight and its id, as clearing does. If other payments have taken some of
// those since it was `held`, more is withheld. Returns none if that leaves nothing to pay, or less
// than 1% of the goods.
pub fn Ledger.short_pay(edit self, invoice: Invoice, held: Decision) -> Payment? {
  require held.status == :hold

  spec before = old self

  // Only what would clear is paid, and it's on the books just as if it had.
  claim if succeeds and result is some(paid) {
    before.would_clear(paid.invoice)
      and paid.amount.units == before.cents_on(paid.invoice)
      and @has_added(paid.invoice, before)
  } else {
    identical(self, before)
  }

  // A trace of goods never gets a hold paid, or uses up its id and its freight.
  claim if succeeds and result is some(paid) { before.is_worth_paying(paid.invoice, invoice) }

  // Nothing that the suggested note takes off is paid.
  claim if succeeds and result is some(paid) {
    held.releases.last() is some(release)
      and is_withheld_from(paid.invoice, invoice, release)
      and paid.amount.units <= before.cents_on(invoice) - cents_in(release)
  }

  // The suggested note and the second one account for every cent that isn't paid, and for where
  // the freight is charged.
  claim if succeeds and result is some(paid) and held.releases.last() is some(release) {
    rest = before.cents_on(invoice) - cents_in(release)
    match paid.also_withhold {
      none => paid.amount.units == rest and every id: Text {
        before.freight_to(id, paid.invoice) == before.freight_to(id, withhold(invoice, release))
      }
      some(more) => paid.amount.units == rest - cents_in(more)
        and more.receipt.is_empty()
        and paid.invoice == withhold(withhold(invoice, release), more)
    }
  }

  // It's paid all the rest, if that would clear and has 1% of the goods.
  claim if held.releases.last() is some(release) and cents_in(release) != held.amount.units {
    if before.would_clear(withhold(invoice, release)) {
      succeeds
        and if before.is_worth_paying(withhold(invoice, release), invoice) {
          result is some(paid) and paid.amount.units == before.cents_on(invoice) - cents_in(release)
        } else {
          result is none
        }
    }
  } else {
    succeeds and result is none
  }

  // It pays no id twice, and no goods that aren't there.
  claim if succeeds and result is some(paid) {
    not before.has_approved(invoice)
      and @has_approved(invoice)
      and before.has_goods_for(paid.invoice)
  }

  release = try partial_release(held)
  billed = @goods_cost(invoice)
  first = try @remainder(invoice, release, billed)
  if first.review.decision.status == :clear { return @pay(first, also_withhold: none) }

  // Other holds were paid first. This note is for the ledger as it stands, so there's never a
  // third.
  more = try partial_release(first.review.decision)
  second = try @remainder(first.invoice, more, billed)
  also_withhold = @second_note(more, first.review.bill, second.review.bill)
  @pay(second, also_withhold)
}

// Returns the release that needs no receipt, if there is one and it leaves something to pay.
fn partial_release(held: Decision) -> read Release? {
  release = try held.releases.last()
  if release.total() == held.amount { none } else { release }
}

// An invoice with a credit note withheld, and how that would be decided.
data Remainder { invoice: Invoice, review: Review }

// Returns none if the release leaves only a trace of the goods, which cost `billed` in all.
fn Ledger.remainder(self, invoice: Invoice, release: Release, billed: Amount) -> Remainder? {
  spec left = withhold(invoice, release)

  claim if billing.is_acceptable(left, @orders, @units) { succeeds }
  claim if succeeds {
    (result is none) == (100 * policy.goods_cost(@charges_of(left)) < billed.units)
  }

  claim if succeeds and result is some(rest) {
    rest.invoice == left
      and billing.is_acceptable(left, @orders, @units)
      and @is_review_of(left, rest.review)
      and @cents_on(left) == @cents_on(invoice) - cents_in(release)
  }

  rest = withhold(invoice, release)
  if is_trace(@goods_cost(rest), billed) { return none }

  review = @review(rest)
  proof note_comes_off(self, invoice, rest, rest.credit_notes[invoice.credit_notes.size])
  Remainder { invoice: rest, review }
}

// Returns the note if the clerk has to enter it. One for 0.00 only takes back free goods, so it
// matters only if that moves the freight to another order.
fn Ledger.second_note(self, more: Release, before: Bill, after: Bill) -> Release? {
  if more.total() > 0 { return more }
  if @freight.spread(after, @orders) == @freight.spread(before, @orders) { none } else { more }
}

fn Ledger.pay(edit self, take rest: Remainder, take also_withhold: Release?) -> Payment {
  Remainder { invoice, review } = take rest
  Review { decision, key, bill } = take review
  if decision.status == :hold {
    panic("a suggested note clears, as `suggested_credit_clears` proves")
  }

  @approve(key, bill)
  Payment { invoice, amount: decision.amount, also_withhold }
}

// What the goods that the invoice still bills cost at their orders' prices.
fn Ledger.goods_cost(self, invoice: Invoice) -> Amount {
  claim succeeds == billing.are_lines_acceptable(invoice, @orders, @units)
  claim if succeeds { result.units == policy.goods_cost(@charges_of(invoice)) }

  pairing.pair_invoice(invoice, @orders, @units).sum(line => line.as_line().expected())
}

// Rounding can leave a trace of a delivery unbilled, and that mustn't bring a hold all its freight.
fn is_trace(kept: Amount, billed: Amount) -> Bool { 100 * i128(kept.units) < billed.units }

fn withhold(take invoice: Invoice, release: Release) -> Invoice {
  note = release.note(unused_id(invoice.credit_notes))
  invoice.credit_notes.push(note)
  invoice
}

fn unused_id(notes: [CreditNote]) -> Id {
  claim billing.is_new_id(result, notes)

  used = Set.of(notes.map(note => id_key(note.id)))
  var number = 1
  loop {
    id: Id = "withheld {number}"
    if not used.has(id_key(id)) { return id }
    number += 1
  }
}
