# What the Python scripts here share. Each of those is one scene, which makes its own books and runs
# them through the built program. To run one alone: PROGRAM=tmp/main test/large_batch.py
import json
import os
import subprocess
from decimal import Decimal


def run_on(books):
    return subprocess.run([os.environ["PROGRAM"], "--json"], input=json.dumps(books, default=float),
                          capture_output=True, text=True, timeout=120)


def decide(books):
    run = run_on(books)
    assert run.returncode in (0, 1), run.stderr
    return json.loads(run.stdout, parse_float=Decimal)


def goods(item, quantity, unit, **more):
    return {"item": item, "quantity": quantity, "unit": unit, **more}


def order(id, lines, **more):
    return {"id": id, "supplier": "Acme", "lines": lines, **more}


def receipt(id, lines, **more):
    return {"id": id, "lines": lines, **more}


def invoice(id, lines, **more):
    return {"id": id, "supplier": "Acme", "lines": lines, **more}


# The credit note that a release suggests.
def note(id, release):
    extras = {key: release[key] for key in ["freight", "tax"] if key in release}
    return {"id": id, "lines": release["credit_note"], **extras}


# The large scenes have two orders. The blanket one has many deliveries and invoices, and the wide
# one has many items on each document.
SIZE = 50_000
ITEMS = [f"part{n}" for n in range(SIZE)]


def blanket_order(**terms):
    return order("blanket", [goods("bolt", 2 * SIZE, "dozen", price=6)], **terms)


def wide_order(boxes=1, line_terms={}, **terms):
    return order("wide", [goods(item, boxes, "box", price=6, **line_terms) for item in ITEMS], **terms)


# They bring SIZE dozen bolts, a dozen at a time, and a box of each item.
def deliveries():
    narrow = [receipt(f"R{n}", [goods("bolt", 1, "dozen")], order="blanket") for n in range(SIZE)]
    return narrow + [receipt("all", [goods(item, 2, "dozen") for item in ITEMS], order="wide")]


# It brings one more dozen bolts.
def late_delivery():
    return receipt("late", [goods("bolt", 12, "piece", order="blanket", order_line=1)])


# A box of any item holds two dozen pieces.
def large_books(orders, receipts, earlier, invoices, **more):
    return {
        "conversions": [{"unit": "dozen", "equals": 12, "of": "piece"}]
        + [{"item": item, "unit": "box", "equals": 2, "of": "dozen"} for item in ITEMS],
        "tolerances": {"price": {"percent": 1}, "invoice": {"amount": 100}},
        "orders": orders,
        "receipts": receipts,
        "earlier_invoices": earlier,
        "invoices": invoices,
        **more,
    }
