#!/usr/bin/env python3
# Runs two held invoices for many orders through the built program, and then records their payments.
import json
import os
import subprocess
from decimal import Decimal

SIZE = 20_000


def decide(books):
    run = subprocess.run([os.environ["PROGRAM"], "--json"], input=json.dumps(books, default=float),
                         capture_output=True, text=True, timeout=120)
    assert run.returncode in (0, 1), run.stderr
    return json.loads(run.stdout, parse_float=Decimal)


def bolts(quantity, **more):
    return {"item": "bolt", "quantity": quantity, "unit": "box", **more}


def invoice(id, boxes, amount, freight):
    lines = [bolts(boxes, amount=amount, order=order) for order in orders]
    return {"id": id, "supplier": "Acme", "lines": lines, "freight": freight}


def note(id, release):
    return {"id": id, "lines": release["credit_note"], "freight": release.get("freight", 0)}


# Each order allows 3.00 of freight, and has 3 of its 4 boxes.
orders = [f"PO{n}" for n in range(SIZE)]
books = {
    "short_pay": True,
    "orders": [{"id": id, "supplier": "Acme", "freight": 3, "lines": [bolts(4, price=6)]} for id in orders],
    "receipts": [{"id": "R1", "lines": [bolts(3, order=order) for order in orders]}],
    "earlier_invoices": [],
    "invoices": [invoice(id, 2, 13, 2 * SIZE) for id in ["I1", "I2"]],
}

first, second = decide(books)
assert first["freight"]["allowed"] == second["freight"]["allowed"] == 3 * SIZE
assert first["pay_now"] == 14 * SIZE and "also_withhold" not in first
assert second["pay_now"] == 7 * SIZE and second["also_withhold"]["freight"] == SIZE

# Once they're recorded, the last boxes can be billed, but no more freight.
paid = books["earlier_invoices"] = books["invoices"]
paid[0]["credit_notes"] = [note("C1", first["releases"][-1])]
paid[1]["credit_notes"] = [note("C1", second["releases"][-1]), note("C2", second["also_withhold"])]
books["receipts"].append({"id": "R2", "lines": [bolts(1, order=order) for order in orders]})
books["invoices"] = [invoice("I3", 1, 6, 1)]
[last] = decide(books)
assert last["holds"] == [{"reason": "freight", "variance": 1}] and last["pay_now"] == 6 * SIZE
