import ./documents { OrderLine }
import ./units { Conversion }

fn boxes() -> Units {
  Units([Conversion { item: "bolt", unit: "box", equals: 12, of: "piece" }])
}

fn order(id: Str, items: [Str]) -> Order {
  lines = items.map(item => OrderLine { item, quantity: 10, unit: "box", price: 6 })
  Order { id, supplier: "Acme", lines }
}

fn two_orders() -> Orders {
  var orders = Orders {}
  orders.add(order("A", ["nut"]), boxes())
  orders.add(order("B", ["nut", "bolt", "nut"]), boxes())
  orders
}

fn find(order: Str?, item: Str, order_line: LineNumber? = none, unit: Str = "box") -> Size {
  two_orders().find(Reference { supplier: "Acme", order, order_line, item, unit }, boxes())
}

test "a line is found by its order and item, or by its number" {
  expect find("A", "nut") == 0
  expect find("B", "bolt", unit: "piece") == 2
  expect find("B", "nut", 3) == 3
}

test "a line that can't be paired says why" {
  expect find(none, "nut") fails Mismatch.no_order
  expect find("C", "nut") fails Mismatch.unknown_order
  expect find("A", "bolt") fails Mismatch.not_on_order
  expect find("B", "nut", each(2, 4, Int.max_value())) fails Mismatch.other_line
  expect find("B", "nut") fails Mismatch.ambiguous
  expect find("A", "nut", unit: "piece") fails Mismatch.no_conversion

  stranger = Reference { supplier: "Zed", order: "A", order_line: none, item: "nut", unit: "box" }
  expect two_orders().find(stranger, boxes()) fails Mismatch.other_supplier
}

test "an order's id is used once" {
  var orders = two_orders()
  expect orders.add(order("A", ["bolt"]), boxes()) fails Refusal { cause: :repeated_id, .. }
}

test "a box's price applies to pieces" {
  five_pieces = boxes().scale("bolt").count(5, "piece") else panic("five isn't too many")
  expect two_orders().lines[2].price.of(five_pieces) == 2.50
}

test "a run of goods is traced to the receipts that brought it" {
  var line = copy two_orders().lines[0]
  for (receipt, quantity) in [("R1", 10), ("R2", 0), ("R3", 5), ("R4", 20)] {
    line.deliver(receipt, quantity)
  }

  expect line.receipts_between(4, 17) == [("R1", 6), ("R3", 5), ("R4", 2)]
  expect line.receipts_between(10, 15) == [("R3", 5)]
  expect line.receipts_between(40, 40).is_empty()
}
