#!/usr/bin/env python3
# Many invoices clear, and two are held. What the program suggests for those then releases them.
from decimal import Decimal
from helpers import (ITEMS, SIZE, blanket_order, decide, deliveries, goods, invoice, large_books, note,
                     receipt, wide_order)

orders = [blanket_order(), wide_order()]
*dozens, one_too_many = [
    invoice(f"I{n}", [goods("bolt", 12, "piece", amount=6)], order="blanket") for n in range(SIZE + 1)
]
dear = invoice("all", [goods(item, 24, "piece", amount=6.01) for item in ITEMS], order="wide")

*cleared, unreceived, pennies = decide(large_books(orders, deliveries(), [], dozens + [one_too_many, dear]))
assert all(decision["status"] == "clear" for decision in cleared)
receipts = [use["receipt"] for each in cleared for use in each["lines"][0]["pairing"]["receipts"]]
assert receipts == [f"R{n}" for n in range(SIZE)]
assert [hold["reason"] for hold in unreceived["holds"]] == ["not_received"]
assert pennies["holds"] == [{"reason": "total", "variance": Decimal(SIZE) / 100, "allowance": 100}]

late = receipt("late", unreceived["releases"][0]["receipt"])
credited = {**dear, "credit_notes": [note("C1", pennies["releases"][0])]}
next_run = large_books(orders, deliveries() + [late], dozens, [one_too_many, credited])
released = [(each["status"], each["amount"], each["variance"]) for each in decide(next_run)]
assert released == [("clear", 6, 0), ("clear", 6 * SIZE, 0)], released
