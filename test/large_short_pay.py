#!/usr/bin/env python3
# Many holds bill the same goods and freight, and two wide ones bill the same items. The second of
# those has many notes, with the ids that the library would give its own.
from helpers import ITEMS, SIZE, blanket_order, decide, goods, invoice, large_books, receipt, wide_order

orders = [blanket_order(freight=10, tax_percent=20), wide_order(boxes=2, freight=10, tax_percent=20)]
receipts = [
    receipt("half", [goods("bolt", SIZE + 1, "dozen")], order="blanket"),
    receipt("all", [goods(item, 3, "dozen") for item in ITEMS], order="wide"),
]
invoices = [
    invoice(f"I{n}", [goods("bolt", 2, "dozen", amount=13)], order="blanket", freight=4) for n in range(SIZE)
] + [
    invoice(id, [goods(item, 1, "box", amount=7) for item in ITEMS], order="wide",
            credit_notes=[{"id": f"withheld {n + 1}", "lines": []} for n in range(notes)])
    for id, notes in [("first", 0), ("second", SIZE)]
]

decisions = decide(large_books(orders, receipts, [], invoices, short_pay=True))
*narrow, first, second = [decision["pay_now"] for decision in decisions]
assert narrow == [16, 16, 14] + [12] * (SIZE // 2 - 3) + [6] + [0] * (SIZE // 2 - 1)
assert (first, second) == (6 * SIZE, 3 * SIZE)
