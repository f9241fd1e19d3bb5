#!/usr/bin/env python3
# Two invoices for many orders are held and paid in part, and then their payments are recorded.
from helpers import decide, goods, invoice, note, order, receipt

COUNT = 20_000
ORDERS = [f"PO{n}" for n in range(COUNT)]


def on_each_order(boxes, **more):
    return [goods("bolt", boxes, "box", order=id, **more) for id in ORDERS]


# Each order is for 4 boxes, and allows 3.00 of freight.
def books(receipts, earlier, invoices):
    orders = [order(id, [goods("bolt", 4, "box", price=6)], freight=3) for id in ORDERS]
    return {"short_pay": True, "orders": orders, "receipts": receipts, "earlier_invoices": earlier,
            "invoices": invoices}


three_boxes = receipt("R1", on_each_order(3))
held = [invoice(id, on_each_order(2, amount=13), freight=2 * COUNT) for id in ["I1", "I2"]]
first, second = decide(books([three_boxes], [], held))
assert first["freight"]["allowed"] == second["freight"]["allowed"] == 3 * COUNT
assert first["pay_now"] == 14 * COUNT and "also_withhold" not in first
assert second["pay_now"] == 7 * COUNT and second["also_withhold"]["freight"] == COUNT

# Once they're recorded, the last boxes can be billed, but no more freight.
paid = [
    {**held[0], "credit_notes": [note("C1", first["releases"][-1])]},
    {**held[1], "credit_notes": [note("C1", second["releases"][-1]), note("C2", second["also_withhold"])]},
]
receipts = [three_boxes, receipt("R2", on_each_order(1))]
[last] = decide(books(receipts, paid, [invoice("I3", on_each_order(1, amount=6), freight=1)]))
assert last["holds"] == [{"reason": "freight", "variance": 1}] and last["pay_now"] == 6 * COUNT
