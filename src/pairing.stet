// Turns the lines of receipts and invoices into counts on accounts, and checks their numbers'
// ranges.
import unicode
import ./accounts { Charge }
import ./documents { CreditLine, Invoice, Receipt }
import ./numbers { Count, Price }
import ./orders { Orders, Reference }
import ./refusal { Cause, Mismatch, Refusal }
import ./units { Measure, Scale, Units }

// Returns each line's account and quantity.
pub fn pair_receipt(receipt: Receipt, orders: Orders, units: Units) -> List<(Size, Count)> {
  var deliveries = List<(Size, Count)>()
  for index, line in receipt.lines {
    place = "receipt {receipt.id}, line {index + 1}"
    reference = Reference {
      supplier: none,
      order: line.order else receipt.order,
      order_line: line.order_line,
      item: line.item,
      unit: line.unit,
    }

    account = orders.find(reference, units) catch mismatch {
      fail Refusal { place, cause: :unpaired(mismatch) }
    }

    quantity = units.scale(line.item).count(line.quantity, line.unit)
      else fail Refusal { place, cause: :too_large }
    deliveries.push((account, quantity))
  }

  deliveries
}

// An invoice's line. If it has a mismatch, its charge has no account and the order's price is 0.
pub data Paired { item: Str, unit: Str, scale: read Scale, charge: Charge, mismatch: Mismatch? }

// States some of the line's goods.
pub fn Paired.measure(self, count: Count) -> Measure {
  @scale.plain_measure(count, @unit) else panic("it's no more than the line's own quantity")
}

// Returns what's left of each line after the invoice's credit notes.
pub fn pair_invoice(invoice: Invoice, orders: Orders, units: Units) -> List<Paired> {
  claim if succeeds { result.size == invoice.lines.size }
  claim if succeeds {
    every line in result { (line.mismatch is none) == (line.charge.account is not none) }
  }

  var lines = pair_lines(invoice, orders, units), ids = Set<Text>()
  for note in invoice.credit_notes {
    place = "invoice {invoice.id}, credit note {note.id}"
    if not ids.add(unicode.name_key(note.id)) { fail Refusal { place, cause: :repeated_id } }
    for credit in note.lines {
      edit line = lines.get(credit.line - 1) else fail Refusal { place, cause: :no_such_line }
      line.apply(credit) catch cause { fail Refusal { place, cause } }
    }
  }

  lines
}

fn Paired.apply(edit self, credit: CreditLine) {
  if credit.amount > @charge.amount { fail Cause.over_credited }
  @charge.amount -= credit.amount

  goods = credit.goods else return
  if not @scale.converts(goods.unit, @unit) { fail Cause.unpaired(:no_conversion) }
  count = @scale.count(goods.quantity, goods.unit) else fail Cause.over_credited
  if count <= @charge.quantity {
    @charge.quantity -= count
  } else if @scale.measure(@charge.quantity, goods.unit) == goods {
    // The unit can't state what's left exactly, and this is that rounded up.
    @charge.quantity = 0
  } else {
    fail Cause.over_credited
  }
}

fn pair_lines(invoice: Invoice, orders: Orders, units: Units) -> List<Paired> {
  var lines = List<Paired>(), cents: i128 = 0
  for index, line in invoice.lines {
    too_large = Refusal { place: "invoice {invoice.id}, line {index + 1}", cause: :too_large }
    reference = Reference {
      supplier: invoice.supplier,
      order: line.order else invoice.order,
      order_line: line.order_line,
      item: line.item,
      unit: line.unit,
    }

    var account: Size? = none, mismatch: Mismatch? = none
    { account = orders.find(reference, units) } catch why { mismatch = why }

    scale = units.scale(line.item)
    quantity = scale.count(line.quantity, line.unit) else fail too_large
    price = account.map(at => orders.lines[at].price) else Price { cents: 0, per: 1 }

    // Every sum of money that's made for this invoice is at most this one.
    cost = price.of(quantity) else fail too_large
    cents += i128(line.amount.units) + cost.units
    if cents > Int.max_value() { fail too_large }

    charge = Charge { account, quantity, amount: line.amount, price }
    lines.push(Paired { item: line.item, unit: line.unit, scale, charge, mismatch })
  }

  lines
}
