// A slow, plain version of the matching rules, which follows every single piece. It shares none of
// the library's logic. A box holds 4 pieces, and nothing converts to any other unit.
import ./decision {
  Decision, Excess, Freight, Hold, Overage, Overcharge, Release, SmallDifferences, Tax, Unpaired,
}
import ./documents { CreditLine, CreditNote, Invoice, InvoiceLine, Order, Receipt }
import ./numbers { Amount, Percent, Total }
import ./refusal { Mismatch, Refund, Refusal }
import ./samples { credited }
import ./units { Measure, Quantity }
import ./variance { Tolerance, Tolerances }

pub type Limit = Int where 0 <= it <= 30

// Percentages are whole, and amounts are in cents.
pub data Limits {
  price_percent: Limit?,
  price_cents: Limit?,
  quantity_percent: Limit,
  total_percent: Limit?,
  total_cents: Limit?,
}

// These tolerate nothing.
pub const exact = Limits {
  price_percent: none,
  price_cents: none,
  quantity_percent: 0,
  total_percent: none,
  total_cents: none,
}

fn tolerance(percent: Limit?, cents: Limit?) -> Tolerance {
  Tolerance { percent: percent.map(n => Percent(n)), amount: cents.map(n => Amount.units(n)) }
}

pub fn Limits.tolerances(self) -> Tolerances {
  Tolerances {
    price: tolerance(@price_percent, @price_cents),
    quantity_percent: Percent(@quantity_percent),
    invoice: tolerance(@total_percent, @total_cents),
  }
}

fn allows(over: Int, base: Int, percent: Limit?, cents: Limit?) -> Bool {
  if over <= 0 { return true }
  if percent is some(limit) and over * 100 > base * limit { return false }
  if cents is some(limit) and over > limit { return false }
  percent is not none or cents is not none
}

// Finds the most that's allowed by trying one cent after another.
fn allowance(base: Int, percent: Limit?, cents: Limit?) -> Amount {
  var most = 0
  while allows(most + 1, base, percent, cents) { most += 1 }
  Amount.units(most)
}

fn Limits.price_allowance(self, pieces: Int, expected: Int) -> Amount {
  if pieces == 0 { 0 } else { allowance(expected, @price_percent, @price_cents) }
}

fn pieces_in(quantity: Quantity, unit: Str) -> Int {
  (quantity * if unit == "box" { 4 } else { 1 }).to_int(:down)
}

pub fn stated(pieces: Int, unit: Str) -> Measure {
  Measure {
    quantity: Quantity.units(pieces * if unit == "box" { 250_000 } else { 1_000_000 }),
    unit,
  }
}

pub fn cost(cents_a_box: Int, pieces: Int) -> Int { (pieces * cents_a_box + 2) / 4 }

// For one order line: the receipt of each piece that's on the shelf unpaid, how many more the order
// allows, and how many were paid for before they came.
data Shelf {
  supplier: Text,
  order: Text,
  number: Int,
  item: Text,
  cents_a_box: Int,
  tax_percent: Percent,
  unpaid: List<Text> = [],
  still_ordered: Int,
  paid_ahead: Int = 0,
}

fn Shelf.receive(edit self, receipt: Str, pieces: Int) {
  for _ in 0..min(pieces, @still_ordered) {
    @still_ordered -= 1
    if @paid_ahead > 0 { @paid_ahead -= 1 } else { @unpaid.push(receipt) }
  }
}

// The receipt of each piece that was found, and why the others weren't.
data Picked { found: List<Text> = [], not_received: Int = 0, not_ordered: Int = 0 }

fn Shelf.pay(edit self, pieces: Int) -> Picked {
  var picked = Picked {}
  for _ in 0..pieces {
    if not @unpaid.is_empty() {
      picked.found.push(@unpaid.remove(0))
      continue
    }

    if @paid_ahead < @still_ordered { picked.not_received += 1 } else { picked.not_ordered += 1 }
    @paid_ahead += 1
  }

  picked
}

pub type Model {
  limits: Limits,
  orders: List<Order>,
  shelves: List<Shelf>,
  paid: List<Invoice> = [],
  // The order that each cent of freight was charged to.
  freight_cents: List<Text> = [],
}

// Every order has to be in boxes, at whole cents.
pub fn Model.new(limits: Limits, orders: [Order]) -> Model {
  var shelves = List<Shelf>()
  for order in orders {
    for index, line in order.lines {
      shelves.push(Shelf {
        supplier: order.supplier,
        order: order.id,
        number: index + 1,
        item: line.item,
        cents_a_box: (line.price * 100).to_int(:down),
        tax_percent: line.tax_percent else order.tax_percent,
        still_ordered: pieces_in(line.quantity, line.unit),
      })
    }
  }

  Model { limits, orders, shelves }
}

// Narrows the shelves down, one fact at a time.
fn Model.find(self, supplier: Str?, order: Str?, item: Str, number: Int?, unit: Str) -> Int {
  if order is none { fail Mismatch.no_order }
  var left = List.filled_by(@shelves.size, at => at).filter(at => @shelves[at].order == order)
  if left.is_empty() { fail Mismatch.unknown_order }
  left.retain(at => supplier is none or @shelves[at].supplier == supplier)
  if left.is_empty() { fail Mismatch.other_supplier }
  left.retain(at => @shelves[at].item == item)
  if left.is_empty() { fail Mismatch.not_on_order }
  left.retain(at => number is none or @shelves[at].number == number)
  if left.is_empty() { fail Mismatch.other_line }
  if left.size > 1 { fail Mismatch.ambiguous }
  if unit != "box" and unit != "piece" { fail Mismatch.no_conversion }
  left[0]
}

pub fn Model.add_receipt(edit self, receipt: Receipt) {
  for line in receipt.lines {
    at = @find(none, line.order else receipt.order, line.item, line.order_line, line.unit)
    @shelves[at].receive(receipt.id, pieces_in(line.quantity, line.unit))
  }
}

fn Model.shelf_for(self, invoice: Invoice, line: InvoiceLine) -> Int {
  @find(invoice.supplier, line.order else invoice.order, line.item, line.order_line, line.unit)
}

// Returns the pieces and cents that the credit notes leave on a line.
fn left_on(invoice: Invoice, index: Int) -> (Int, Int) {
  line = invoice.lines[index]
  var pieces = pieces_in(line.quantity, line.unit), cents = line.amount.units
  for credit in invoice.credit_notes.flat_map(note => note.lines) {
    if credit.line != index + 1 { continue }
    cents -= credit.amount.units
    if credit.goods is some(goods) { pieces -= pieces_in(goods.quantity, goods.unit) }
  }

  (pieces, cents)
}

// Returns the pieces and cents of the credits that take any pieces off a line.
fn taken_off(invoice: Invoice, index: Int) -> (Int, Int) {
  var pieces = 0, cents = 0
  for credit in invoice.credit_notes.flat_map(note => note.lines) {
    goods = credit.goods else continue
    if credit.line != index + 1 or goods.quantity == 0 { continue }
    pieces += pieces_in(goods.quantity, goods.unit)
    cents += credit.amount.units
  }

  (pieces, cents)
}

fn freight_on(invoice: Invoice) -> Amount {
  invoice.freight - invoice.credit_notes.sum(note => note.freight)
}

fn tax_on(invoice: Invoice) -> Amount { invoice.tax - invoice.credit_notes.sum(note => note.tax) }

pub fn cents_on(invoice: Invoice) -> Int {
  List.filled_by(invoice.lines.size, index => left_on(invoice, index).1).sum()
    + (freight_on(invoice) + tax_on(invoice)).units
}

fn Model.order_of(self, invoice: Invoice) -> Order {
  if invoice.order is none { fail Mismatch.no_order }
  order = @orders.first_where(each => each.id == invoice.order) else fail Mismatch.unknown_order
  if order.supplier != invoice.supplier { fail Mismatch.other_supplier }
  order
}

// The orders whose goods the invoice still bills. Its own goes first.
pub fn Model.billed_orders(self, invoice: Invoice) -> List<Text> {
  var ids = List<Text>()
  for index, line in invoice.lines {
    at = @shelf_for(invoice, line) catch _ { continue }
    if left_on(invoice, index).0 > 0 { ids.push_unique(@shelves[at].order) }
  }

  ids.sorted_by(id => id != invoice.order)
}

fn Model.order_called(self, id: Str) -> Order {
  @orders.first_where(order => order.id == id) else panic("a shelf has an order")
}

fn Model.freight_left(self, id: Str) -> Int {
  max(@order_called(id).freight.units - @freight_cents.count(each => each == id), 0)
}

fn Model.freight_allowed(self, invoice: Invoice) -> Amount {
  Amount.units(@billed_orders(invoice).sum(id => @freight_left(id)))
}

// Gives each cent of freight to the first order that has room for it, or else to the invoice's own.
fn Model.record(edit self, invoice: Invoice) {
  billed_orders = @billed_orders(invoice)
  for _ in 0..freight_on(invoice).units {
    if billed_orders.first_where(id => @freight_left(id) > 0) is some(id) {
      @freight_cents.push(id)
    } else {
      own = @order_of(invoice) catch _ { continue }
      @freight_cents.push(own.id)
    }
  }

  @paid.push(invoice)
}

fn Model.freight_rate(self, invoice: Invoice) -> Percent {
  { return @order_of(invoice).tax_percent } catch _ {}
  for line in invoice.lines {
    at = @shelf_for(invoice, line) catch _ { continue }
    return @order_called(@shelves[at].order).tax_percent
  }

  0
}

// These are enough places for any tax on a whole number of cents.
type Exact = Decimal(8)

// Returns the tax that's due, and the most that passes.
fn Model.tax_range(self, invoice: Invoice, freight: Amount) -> (Amount, Amount) {
  var taxes: List<Exact> = [Exact.units(freight.units * @freight_rate(invoice).units)]
  for index, line in invoice.lines {
    at = @shelf_for(invoice, line) catch _ { continue }
    taxes.push(Exact.units(left_on(invoice, index).1 * @shelves[at].tax_percent.units))
  }

  due = (taxes.sum() * 100).to_int(:half_up)
  (Amount.units(due), Amount.units(taxes.sum(tax => (tax * 100).to_int(:up))))
}

// The only invisible character that the model knows is the zero-width space.
fn spelling(id: Str) -> Text { id.replace(" ", "").replace("\u{200b}", "").lower_ascii() }

fn Model.has_paid(self, invoice: Invoice) -> Bool {
  @paid.any(each => each.supplier == invoice.supplier and spelling(each.id) == spelling(invoice.id))
}

pub fn Model.add_earlier_invoice(edit self, invoice: Invoice) {
  if @has_paid(invoice) {
    fail Refusal { place: "invoice {invoice.id}", cause: :repeated_id }
  }

  var trial = copy @shelves
  for index, line in invoice.lines {
    (pieces, cents) = left_on(invoice, index)
    place = "invoice {invoice.id}, line {index + 1}"
    at = @shelf_for(invoice, line) catch mismatch {
      if pieces + cents == 0 { continue }
      fail Refusal { place, cause: :unpaired(mismatch) }
    }

    expected = cost(trial[at].cents_a_box, pieces)
    (taken, refunded) = taken_off(invoice, index)
    due = cost(trial[at].cents_a_box, taken)
    if cents > expected + @limits.price_allowance(pieces, expected).units and refunded + 1 < due {
      refund = Refund { amount: Amount.units(refunded), cost: Amount.units(due) }
      fail Refusal { place, cause: :unrefunded(refund) }
    }

    _ = trial[at].pay(pieces)
  }

  if freight_on(invoice) > 0 and @billed_orders(invoice).is_empty() {
    _ = @order_of(invoice) catch mismatch {
      fail Refusal { place: "invoice {invoice.id}, freight", cause: :unpaired(mismatch) }
    }
  }

  @shelves = trial
  @record(invoice)
}

// An invoice line's order line, and the receipt of each piece that supports it.
pub data Match { order: Text, number: Int, receipts: List<Text> }

pub data Verdict {
  is_clear: Bool,
  cents: Int,
  cents_over: Int,
  holds: List<Hold>,
  matches: List<Match?>,
  freight: Freight? = none,
  tax: Tax? = none,
  // The one that would release it without a receipt.
  credit_note: List<CreditLine> = [],
  off_freight: Amount = 0,
  off_tax: Amount = 0,
}

// What one line adds to its invoice's verdict. `owed` is what the pieces that were found cost, and
// `credit` would take off all that's wrong with the line.
data Finding {
  cents_over: Int,
  owed: Int = 0,
  holds: List<Hold>,
  found: Match? = none,
  credit: CreditLine?,
}

fn credit_for(line: Int, cents: Int, pieces: Int, unit: Str) -> CreditLine? {
  if cents + pieces == 0 { return none }
  CreditLine {
    line,
    amount: Amount.units(cents),
    goods: if pieces > 0 { stated(pieces, unit) } else { none },
  }
}

fn Model.judge_line(edit self, invoice: Invoice, index: Int) -> Finding {
  (pieces, cents) = left_on(invoice, index)
  line = index + 1
  unit = invoice.lines[index].unit
  var holds = List<Hold>()
  at = @shelf_for(invoice, invoice.lines[index]) catch mismatch {
    if pieces + cents > 0 { holds.push(:unpaired(Unpaired { line, mismatch })) }
    return Finding { cents_over: cents, holds, credit: credit_for(line, cents, pieces, unit) }
  }

  edit shelf = @shelves[at]
  Picked { found, not_received, not_ordered } = shelf.pay(pieces)
  expected = cost(shelf.cents_a_box, pieces)
  over = cents - expected
  most = @limits.price_allowance(pieces, expected)
  if over > most.units {
    holds.push(:price(Overcharge { line, variance: Amount.units(over), allowance: most }))
  }

  owed = cost(shelf.cents_a_box, found.size)
  is_rounding = not found.is_empty() and shelf.cents_a_box > 0 and owed == expected
  if not is_rounding and (pieces - found.size) * 100 > found.size * @limits.quantity_percent {
    if not_received > 0 {
      holds.push(:not_received(Excess { line, excess: stated(not_received, unit) }))
    }

    if not_ordered > 0 {
      holds.push(:not_ordered(Excess { line, excess: stated(not_ordered, unit) }))
    }
  }

  fair = if over >= 0 { owed } else { min((2 * cents * found.size + pieces) / (2 * pieces), owed) }
  Finding {
    cents_over: max(over, 0) + expected - owed,
    owed,
    holds,
    found: Match { order: shelf.order, number: shelf.number, receipts: found },
    credit: credit_for(line, cents - fair, pieces - found.size, unit),
  }
}

pub fn Model.submit(edit self, invoice: Invoice) -> Verdict {
  freight = freight_on(invoice)
  tax = tax_on(invoice)
  cents = cents_on(invoice)
  if @has_paid(invoice) {
    return Verdict { is_clear: false, cents, cents_over: cents, holds: [:duplicate], matches: [] }
  }

  var trial = copy self
  findings = List.filled_by(invoice.lines.size, index => trial.judge_line(invoice, index))
  var holds = findings.flat_map(each => each.holds)
  small = findings.filter(each => each.holds.is_empty()).sum(each => each.cents_over)
  most = allowance(findings.sum(each => each.owed), @limits.total_percent, @limits.total_cents)
  if small > most.units {
    holds.push(:total(SmallDifferences { variance: Amount.units(small), allowance: most }))
  }

  var cents_over = findings.sum(each => each.cents_over)
  allowed = @freight_allowed(invoice)
  if freight > allowed {
    holds.push(:freight(Overage { variance: freight - allowed }))
    cents_over += (freight - allowed).units
  }

  (due, limit) = @tax_range(invoice, freight)
  if tax > limit {
    holds.push(:tax(Overage { variance: tax - due }))
    cents_over += (tax - due).units
  }

  credit_note = findings
    .filter(each => small > most.units or not each.holds.is_empty())
    .filter_map(each => each.credit)
  mended = credited(invoice, credit_note)
  kept_freight = min(freight, @freight_allowed(mended))
  (due_then, limit_then) = @tax_range(mended, kept_freight)

  if holds.is_empty() {
    self = trial
    @record(invoice)
  }

  Verdict {
    is_clear: holds.is_empty(),
    cents,
    cents_over,
    holds,
    matches: findings.map(each => each.found),
    freight: if freight == 0 { none } else { Freight { amount: freight, allowed: Total(allowed) } },
    tax: if tax == 0 { none } else { Tax { amount: tax, due } },
    credit_note,
    off_freight: freight - kept_freight,
    off_tax: if tax > limit_then { tax - due_then } else { 0 },
  }
}

fn Verdict.release(self) -> Release {
  Release {
    receipt: [],
    credit_note: @credit_note,
    freight: if @off_freight > 0 { @off_freight } else { none },
    tax: if @off_tax > 0 { @off_tax } else { none },
  }
}

fn Verdict.withheld_from(self, take invoice: Invoice) -> Invoice {
  note = CreditNote { id: "withheld", lines: @credit_note, freight: @off_freight, tax: @off_tax }
  invoice.credit_notes.push(note)
  invoice
}

fn Model.goods_cost(self, invoice: Invoice) -> Int {
  var cents = 0
  for index, line in invoice.lines {
    at = @shelf_for(invoice, line) catch _ { continue }
    cents += cost(@shelves[at].cents_a_box, left_on(invoice, index).0)
  }

  cents
}

// Returns what a clerk pays now on a hold, and the second note if that lowers a payment. It records
// the payment if there is one.
pub fn Model.short_pay(edit self, invoice: Invoice, held: Verdict) -> (Amount, Release?) {
  if @has_paid(invoice) { return (0, none) }

  // Whatever was paid for on other holds is withheld too.
  undisputed = held.withheld_from(invoice)
  var trial = copy self
  again = trial.submit(undisputed)
  rest = again.withheld_from(undisputed)
  cents = cents_on(rest)
  if cents == 0 or 100 * @goods_cost(rest) < @goods_cost(invoice) { return (0, none) }

  @add_earlier_invoice(rest)
  (Amount.units(cents), if cents < cents_on(undisputed) { again.release() } else { none })
}

// Puts the library's answer in the model's terms.
pub fn verdict_of(decision: Decision) -> Verdict {
  Verdict {
    is_clear: decision.status == :clear,
    cents: decision.amount.units,
    cents_over: decision.variance.units,
    holds: decision.holds,
    freight: decision.freight,
    tax: decision.tax,
    credit_note: decision.releases.last()?.credit_note else [],
    off_freight: decision.releases.last()?.freight else 0,
    off_tax: decision.releases.last()?.tax else 0,
    matches: decision.lines.map(line => line.pairing.map(pairing => Match {
      order: pairing.order,
      number: pairing.order_line,
      receipts: pairing.receipts.flat_map(support => {
        List.filled(pieces_in(support.matched.quantity, support.matched.unit), support.receipt)
      }),
    })),
  }
}
