// Finds the order line that a receipt's or an invoice's line is for, and the receipts behind it.
import ./documents { LineNumber, Order }
import ./numbers { Count, Price }
import ./refusal { Mismatch, Refusal }
import ./units { Units }

// A UnitPrice's `units` in a cent.
const price_units_in_cent = 10_000

// Goods from one receipt. `end` is how many the order line had received once they were in.
data Delivery { receipt: Text, end: Count }

pub type Ordered {
  pub readonly order: Text,
  pub readonly number: LineNumber,
  pub readonly item: Text,
  pub readonly unit: Text,
  pub readonly quantity: Count,
  pub readonly price: Price,
  deliveries: List<Delivery> = [],
}

pub fn Ordered.deliver(edit self, receipt: Str, quantity: Count) {
  if quantity == 0 { return }
  before = @deliveries.last()?.end else 0
  @deliveries.push(Delivery { receipt, end: before + quantity })
}

// Returns the receipts that brought the goods from `start` up to `end`, and how many each brought.
pub fn Ordered.receipts_between(self, start: Count, end: Count) -> List<(Text, Count)> {
  var found = List<(Text, Count)>(), reached = start
  for delivery in @deliveries[@deliveries.partition_point(each => each.end <= start)..] {
    if reached >= end { break }
    next = min(delivery.end, end)
    found.push((delivery.receipt, next - reached))
    reached = next
  }

  found
}

// What a line says about where it belongs. A receipt names no supplier.
pub data Reference { supplier: Str?, order: Str?, order_line: LineNumber?, item: Str, unit: Str }

// `first` is the position in `Orders.lines` of the order's first line.
data Header { supplier: Text, first: Size, numbers_by_item: Map<Text, List<LineNumber>> }

pub type Orders { headers: Map<Text, Header> = Map(), pub lines: List<Ordered> = [] }

pub fn Orders.new() -> Orders { Orders {} }

// A refused order changes nothing.
pub fn Orders.add(edit self, order: Order, units: Units) {
  if @headers.has(order.id) {
    fail Refusal { place: "order {order.id}", cause: :repeated_id }
  }

  var lines = List<Ordered>(), numbers_by_item = Map<Text, List<LineNumber>>()
  for index, line in order.lines {
    number = index + 1
    scale = units.scale(line.item)
    quantity = scale.count(line.quantity, line.unit)
      else fail Refusal { place: "order {order.id}, line {number}", cause: :too_large }
    per = scale.steps_in_one(line.unit) * price_units_in_cent
    price = Price { cents: line.price.units, per }
    lines.push(Ordered {
      order: order.id,
      number,
      item: line.item,
      unit: line.unit,
      quantity,
      price,
    })

    numbers_by_item.get_or_insert(line.item, []).push(number)
  }

  @headers[order.id] = Header { supplier: order.supplier, first: @lines.size, numbers_by_item }
  @lines.append(lines)
}

// Returns a position in `lines`. It never guesses between two lines, as their prices may differ.
pub fn Orders.find(self, reference: Reference, units: Units) -> Size {
  order = reference.order else fail Mismatch.no_order
  header = @headers.get(order) else fail Mismatch.unknown_order
  if reference.supplier is some(name) and name != header.supplier { fail Mismatch.other_supplier }

  numbers = header.numbers_by_item.get(reference.item) else fail Mismatch.not_on_order
  number = match reference.order_line {
    some(named) if numbers.get(numbers.partition_point(each => each < named)) == named => named
    some(_) => fail Mismatch.other_line
    none if numbers.size == 1 => numbers[0]
    none => fail Mismatch.ambiguous
  }

  position = header.first + number - 1
  converts = units.scale(reference.item).converts(reference.unit, @lines[position].unit)
  if not converts { fail Mismatch.no_conversion }
  position
}
