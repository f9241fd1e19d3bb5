#!/usr/bin/env python3
# Many invoices share one order's freight, and one has a tax rate on each of its many lines.
from decimal import Decimal
from helpers import (ITEMS, SIZE, blanket_order, decide, deliveries, goods, invoice, large_books,
                     late_delivery, note, wide_order)


def with_suggested_note(held, decision):
    [release] = decision["releases"]
    return {**held, "credit_notes": held.get("credit_notes", []) + [note("whole", release)]}


orders = [
    blanket_order(freight=SIZE - 1, tax_percent=20),
    wide_order(freight=10, tax_percent=20, line_terms={"tax_percent": 7.1}),
]
receipts = deliveries() + [late_delivery()]
*dozens, one_too_many = [
    invoice(f"I{n}", [goods("bolt", 1, "dozen", amount=6)], order="blanket", freight=1, tax=1.4)
    for n in range(SIZE)
]
wide = invoice("all", [goods(item, 1, "box", amount=7) for item in ITEMS], order="wide",
               freight=SIZE + 15, tax=SIZE,
               credit_notes=[{"id": f"C{n}", "lines": [], "freight": 1} for n in range(SIZE)])

*cleared, last, dear = decide(large_books(orders, receipts, [], dozens + [one_too_many, wide]))
assert all(decision["status"] == "clear" for decision in cleared)
assert [each["freight"]["allowed"] for each in cleared + [last]] == list(reversed(range(SIZE)))
assert last["releases"] == [{"receipt": [], "credit_note": [], "freight": 1, "tax": Decimal("0.20")}]
assert dear["tax"] == {"amount": SIZE, "due": Decimal("0.497") * SIZE + 3}

credited = [with_suggested_note(one_too_many, last), with_suggested_note(wide, dear)]
released = [(each["status"], each["amount"]) for each in decide(large_books(orders, receipts, dozens, credited))]
assert released == [("clear", Decimal("7.20")), ("clear", Decimal("6.426") * SIZE + 12)], released
