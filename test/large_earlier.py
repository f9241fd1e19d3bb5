#!/usr/bin/env python3
# Many earlier invoices have used up all that arrived, each with a line that a credit note canceled.
from helpers import (ITEMS, SIZE, blanket_order, decide, deliveries, goods, invoice, large_books,
                     late_delivery, wide_order)


def with_canceled_freight(id, lines, order, notes=[]):
    cancel = {"line": len(lines) + 1, "amount": 15, "goods": {"quantity": 1, "unit": "each"}}
    return invoice(id, lines + [goods("freight", 1, "each", amount=15)], order=order,
                   credit_notes=notes + [{"id": "freight", "lines": [cancel]}])


pennies = {"id": "C1", "lines": [{"line": n + 1, "amount": 0.01} for n in range(SIZE)]}
paid = [
    with_canceled_freight(f"I{n}", [goods("bolt", 12, "piece", amount=6)], "blanket") for n in range(SIZE + 1)
] + [
    with_canceled_freight("all", [goods(item, 24, "piece", amount=6.01) for item in ITEMS], "wide", [pennies])
]
one_more = invoice("next", [goods("bolt", 1, "piece", amount=0.5)], order="blanket")

[held] = decide(large_books([blanket_order(), wide_order()], deliveries() + [late_delivery()], paid, [one_more]))
assert [hold["reason"] for hold in held["holds"]] == ["not_received"]
