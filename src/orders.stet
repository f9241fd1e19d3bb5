// Finds the order line that a receipt's or an invoice's line is for, and the receipts behind it.
part proofs/orders

import ./documents { LineNumber, Order, OrderLine }
import ./numbers { Amount, Count, LineCount, Percent, Price }
import ./refusal { Mismatch, Refusal }
import ./units { Units }

// A UnitPrice's `units` in a cent.
const price_units_in_cent = 10_000

// Goods from one receipt. `end` is how many the order line had received once they were in.
data Delivery { receipt: Text, end: Count }

pub type Ordered {
  pub readonly order: Text,
  pub readonly number: LineNumber,
  pub readonly item: Text,
  pub readonly unit: Text,
  pub readonly quantity: LineCount,
  pub readonly price: Price,
  pub readonly tax_percent: Percent,
  deliveries: List<Delivery> = [],
}
  claim are_in_order(@deliveries)

spec fn are_in_order(deliveries: [Delivery]) -> Bool {
  every later in 0..deliveries.size {
    every earlier in 0..later { deliveries[earlier].end <= deliveries[later].end }
  }
}

// How many of the first `count` goods came with the receipt.
spec fn share_of(deliveries: [Delivery], receipt: Text, count: Int) -> Int {
  claim result >= 0

  last = deliveries.last() else return 0
  rest = deliveries[..deliveries.size - 1]
  own = max(min(count, last.end) - (rest.last()?.end else 0), 0)
  share_of(rest, receipt, count) + if last.receipt == receipt { own } else { 0 }
}

pub spec fn Ordered.share_of(self, receipt: Text, count: Int) -> Int {
  share_of(@deliveries, receipt, count)
}

// All the goods that the receipt brought.
pub spec fn Ordered.brought_by(self, receipt: Text) -> Int { @share_of(receipt, @received()) }

// It's the same order line, with any later deliveries.
pub spec fn Ordered.continues(self, before: Ordered) -> Bool {
  @order == before.order
    and @number == before.number
    and @item == before.item
    and @tax_percent == before.tax_percent
    and before.deliveries.is_prefix_of(@deliveries)
}

pub fn Ordered.received(self) -> Count { @deliveries.last()?.end else 0 }

fn Ordered.deliver(edit self, receipt: Str, quantity: Count) {
  claim @continues(old self)
  claim every id: Text {
    @brought_by(id) == (old self).brought_by(id) + if id == receipt { quantity } else { 0 }
  }

  if quantity == 0 { return }
  prove every id: Text { @share_of(id, @received() + quantity) == @brought_by(id) }

  @deliveries.push(Delivery { receipt, end: @received() + quantity })
}

// Returns the receipts that brought the goods from `start` up to `end`, and how many each brought.
pub fn Ordered.receipts_between(self, start: Count, end: Count) -> List<(Text, Count)> {
  proved require start <= end
  claim every id: Text {
    result.sum(each => if each.0 == id { each.1 } else { 0 })
      == @share_of(id, end) - @share_of(id, start)
  }

  var found = List<(Text, Count)>(), reached = start
  first = @deliveries.partition_point(each => each.end <= start)
  for done, delivery in @deliveries[first..] {
    invariant start <= reached <= end
    invariant reached == end or (@deliveries[..first + done].last()?.end else 0) <= reached
    invariant every id: Text {
      found.sum(each => if each.0 == id { each.1 } else { 0 })
        == @share_of(id, reached) - @share_of(id, start)
    }

    if reached >= end { break }
    next = min(delivery.end, end)
    prove every id: Text {
      @share_of(id, next) - @share_of(id, reached)
        == if id == delivery.receipt { next - reached } else { 0 }
    } by {
      share_within(@deliveries, id, first + done, reached, next)
    }

    found.push((delivery.receipt, next - reached))
    reached = next
  }

  found
}

// What a line says about where it belongs. A receipt names no supplier.
pub data Reference { supplier: Str?, order: Str?, order_line: LineNumber?, item: Str, unit: Str }

// What a whole order says: the most freight on all its invoices, and the rate that it's taxed at.
pub data OrderTerms { most_freight: Amount, tax_percent: Percent }

// `first` is the position in `Orders.lines` of the order's first line.
data Header {
  supplier: Text,
  terms: OrderTerms,
  first: Size,
  numbers_by_item: Map<Text, List<LineNumber>>,
}

pub type Orders { headers: Map<Text, Header> = Map(), pub readonly lines: List<Ordered> = [] }
  // The headers list each line under its own order and item, and list nothing else.
  claim every position, line in @lines {
    @headers.get(line.order) is some(header)
      and header.lists(line.item, line.number)
      and position == header.first + line.number - 1
  }

  claim every id, header in @headers { header.describes(id, @lines) }

spec fn Header.lists(self, item: Text, number: Int) -> Bool {
  @numbers_by_item.get(item) is some(numbers) and numbers.has(number)
}

spec fn Header.describes(self, id: Text, lines: [Ordered]) -> Bool {
  every item, numbers in @numbers_by_item {
    is_rising(numbers) and every number in numbers {
      lines.get(@first + number - 1) is some(line)
        and line.order == id
        and line.number == number
        and line.item == item
    }
  }
}

spec fn is_rising(numbers: [LineNumber]) -> Bool {
  every later in 0..numbers.size {
    every earlier in 0..later { numbers[earlier] < numbers[later] }
  }
}

pub spec fn Orders.supplier_of(self, order: Text) -> Text? { @headers.get(order)?.supplier }

pub spec fn Orders.terms_of(self, order: Text) -> OrderTerms? { @headers.get(order)?.terms }

// Each order that `before` has is still with the same supplier, on the same terms.
pub spec fn Orders.keeps_terms(self, before: Orders) -> Bool {
  every id: Text {
    if before.terms_of(id) is not none {
      @supplier_of(id) == before.supplier_of(id) and @terms_of(id) == before.terms_of(id)
    }
  }
}

// The line at `position` has the order and the item, and any supplier and number that are given.
spec fn Orders.fits(self, reference: Reference, position: Int) -> Bool {
  @lines.get(position) is some(line)
    and reference.order == line.order
    and reference.item == line.item
    and (reference.order_line is none or reference.order_line == line.number)
    and (reference.supplier is none or reference.supplier == @supplier_of(line.order))
}

// It's the only line that fits, and the units convert.
spec fn Orders.is_own_line(self, reference: Reference, position: Int, units: Units) -> Bool {
  @fits(reference, position)
    and (every other in 0..@lines.size { other == position or not @fits(reference, other) })
    and units.scale(reference.item).converts(reference.unit, @lines[position].unit)
}

pub spec fn Orders.own_line(self, reference: Reference, units: Units) -> Int? {
  opaque

  claim if result is some(position) {
    0 <= position < @lines.size and @lines[position].item == reference.item
  }

  range_list(0, @lines.size).find_where(position => @is_own_line(reference, position, units))
}

// It has the line's goods, none of which have arrived, and its price is for exactly one `unit`.
pub spec fn Ordered.records(self, line: OrderLine, order: Order, units: Units) -> Bool {
  scale = units.scale(line.item)
  @item == line.item
    and @unit == line.unit
    and @received() == 0
    and @quantity == scale.steps(line.quantity, line.unit)
    and @price.cents == line.price.units
    and @price.per == scale.steps(1, line.unit) * 10_000
    and @tax_percent == (line.tax_percent else order.tax_percent)
}

pub fn Orders.new() -> Orders { Orders {} }

// A refused order changes nothing.
pub fn Orders.add(edit self, order: Order, units: Units) {
  spec first = (old @lines).size

  claim if fails { identical(self, old self) }
  claim if succeeds {
    @lines.size == first + order.lines.size and @lines[..first] == old @lines
  }

  claim if succeeds {
    every index, line in order.lines {
      ordered = @lines[first + index]
      ordered.order == order.id
        and ordered.number == index + 1
        and ordered.records(line, order, units)
    }
  }

  claim if succeeds { @supplier_of(order.id) == order.supplier }
  claim if succeeds {
    @terms_of(order.id)
      == OrderTerms { most_freight: order.freight, tax_percent: order.tax_percent }
  }

  claim @keeps_terms(old self)
  claim every line in old @lines {
    @supplier_of(line.order) == (old self).supplier_of(line.order)
  }

  if @headers.has(order.id) {
    fail Refusal { place: "order {order.id}", cause: :repeated_id }
  }

  var lines = List<Ordered>(), numbers_by_item = Map<Text, List<LineNumber>>()
  for index, line in order.lines {
    invariant lines.size == index
    invariant every at, ordered in lines {
      ordered.order == order.id
        and ordered.number == at + 1
        and ordered.records(order.lines[at], order, units)
    }

    invariant every ordered in lines {
      numbers_by_item.get(ordered.item) is some(numbers) and numbers.has(ordered.number)
    }

    invariant every item, numbers in numbers_by_item {
      is_rising(numbers)
        and every each in numbers { each <= index and lines[each - 1].item == item }
    }

    number = index + 1
    scale = units.scale(line.item)
    quantity = scale.count(line.quantity, line.unit)
      else fail Refusal { place: "order {order.id}, line {number}", cause: :too_large }
    per = scale.steps_in_one(line.unit) * price_units_in_cent
    price = Price { cents: line.price.units, per }
    lines.push(Ordered {
      order: order.id,
      number,
      item: line.item,
      unit: line.unit,
      quantity,
      price,
      tax_percent: line.tax_percent else order.tax_percent,
    })

    numbers_by_item.get_or_insert(line.item, []).push(number)
  }

  terms = OrderTerms { most_freight: order.freight, tax_percent: order.tax_percent }
  @headers[order.id] = Header {
    supplier: order.supplier,
    terms,
    first: @lines.size,
    numbers_by_item,
  }

  @lines.append(lines)
}

// They differ only in their deliveries.
pub spec fn Orders.is_same_book(self, other: Orders) -> Bool {
  identical(@headers, other.headers)
    and @lines.size == other.lines.size
    and every at, line in other.lines {
      @lines[at] == Ordered { ..line, deliveries: @lines[at].deliveries }
    }
}

// Records that a receipt brought goods for the line at `position`.
pub fn Orders.deliver(edit self, position: Size, receipt: Str, quantity: Count) {
  claim @is_same_book(old self)
  claim every at, line in old @lines { @lines[at].continues(line) }
  claim every at, line in old @lines {
    every id: Text {
      @lines[at].brought_by(id)
        == line.brought_by(id) + if at == position and id == receipt { quantity } else { 0 }
    }
  }

  claim every at, line in old @lines {
    @lines[at].received() == line.received() + if at == position { quantity } else { 0 }
  }

  @lines[position].deliver(receipt, quantity)
}

fn Orders.header(self, supplier: Str?, order: Str?) -> read Header {
  id = order else fail Mismatch.no_order
  header = @headers.get(id) else fail Mismatch.unknown_order
  if supplier is some(name) and name != header.supplier { fail Mismatch.other_supplier }
  header
}

// Says why `order` isn't one of the supplier's, or returns none if it is.
pub fn Orders.mismatch(self, supplier: Str, order: Str?) -> Mismatch? {
  claim (result is none) == (order is some(id) and @supplier_of(id) == supplier)
  claim if result is none { order is some(id) and @terms_of(id) is not none }

  _ = @header(supplier, order) catch mismatch { return mismatch }
  none
}

// The order has to be a known one.
pub fn Orders.terms(self, order: Str) -> OrderTerms {
  claim @terms_of(order) == result

  @headers.get(order)?.terms else panic("the order has been looked up before")
}

// Returns a position in `lines`. It never guesses between two lines, as their prices may differ.
pub fn Orders.find(self, reference: Reference, units: Units) -> Size {
  claim if succeeds { @own_line(reference, units) == result }
  claim if fails { @own_line(reference, units) is none }

  header = @header(reference.supplier, reference.order)
  numbers = header.numbers_by_item.get(reference.item) else fail Mismatch.not_on_order
  number = match reference.order_line {
    some(named) if numbers.get(numbers.partition_point(each => each < named)) == named => named
    some(_) => fail Mismatch.other_line
    none if numbers.size == 1 => numbers[0]
    none => fail Mismatch.ambiguous
  }

  position = header.first + number - 1
  converts = units.scale(reference.item).converts(reference.unit, @lines[position].unit)
  if not converts { fail Mismatch.no_conversion }
  position
}
