#!/usr/bin/env python3
# Runs large books through the built program, and then checks that what it suggests releases them.
import json
import os
import subprocess
from decimal import Decimal

SIZE = 50_000


def run_on(books):
    return subprocess.run([os.environ["PROGRAM"], "--json"], input=json.dumps(books, default=float),
                          capture_output=True, text=True, timeout=120)


def decide(books):
    run = run_on(books)
    assert run.returncode in (0, 1), run.stderr
    return json.loads(run.stdout, parse_float=Decimal)


def document(id, order, lines, **more):
    return {"id": id, "order": order, "lines": lines, **more}


def goods(item, quantity, unit, **more):
    return {"item": item, "quantity": quantity, "unit": unit, **more}


# A blanket order has many deliveries and invoices, and a wide one has many items on one invoice.
items = [f"part{n}" for n in range(SIZE)]
books = {
    "conversions": [{"unit": "dozen", "equals": 12, "of": "piece"}]
    + [{"item": item, "unit": "box", "equals": 2, "of": "dozen"} for item in items],
    "tolerances": {"price": {"percent": 1}, "invoice": {"amount": 100}},
    "orders": [
        {"id": "blanket", "supplier": "Acme", "lines": [goods("bolt", 2 * SIZE, "dozen", price=6)]},
        {"id": "wide", "supplier": "Acme", "lines": [goods(i, 1, "box", price=6) for i in items]},
    ],
    "receipts": [document(f"R{n}", "blanket", [goods("bolt", 1, "dozen")]) for n in range(SIZE)]
    + [document("all", "wide", [goods(item, 2, "dozen") for item in items])],
    "earlier_invoices": [],
    "invoices": [
        document(f"I{n}", "blanket", [goods("bolt", 12, "piece", amount=6)], supplier="Acme")
        for n in range(SIZE + 1)
    ] + [document("all", "wide", [goods(i, 24, "piece", amount=6.01) for i in items], supplier="Acme")],
}

*cleared, unreceived, pennies = decide(books)
assert all(decision["status"] == "clear" for decision in cleared)
receipts = [use["receipt"] for each in cleared for use in each["lines"][0]["pairing"]["receipts"]]
assert receipts == [f"R{n}" for n in range(SIZE)]
assert [hold["reason"] for hold in unreceived["holds"]] == ["not_received"]
assert pennies["holds"] == [{"reason": "total", "variance": Decimal(SIZE) / 100, "allowance": 100}]

books["earlier_invoices"], books["invoices"] = books["invoices"][:SIZE], books["invoices"][SIZE:]
books["receipts"].append({"id": "late", "lines": unreceived["releases"][0]["receipt"]})
books["invoices"][1]["credit_notes"] = [{"id": "C1", "lines": pennies["releases"][0]["credit_note"]}]
released = [(each["status"], each["amount"], each["variance"]) for each in decide(books)]
assert released == [("clear", 6, 0), ("clear", 6 * SIZE, 0)], released

# Once they're paid, all of them are moved, each with freight that a credit note canceled.
paid = books["earlier_invoices"] + books["invoices"]
for invoice in paid:
    invoice["lines"].append(goods("freight", 1, "each", amount=15))
    cancel = {"line": len(invoice["lines"]), "amount": 15, "goods": {"quantity": 1, "unit": "each"}}
    invoice.setdefault("credit_notes", []).append({"id": "freight", "lines": [cancel]})

books["earlier_invoices"] = paid
books["invoices"] = [document("next", "blanket", [goods("bolt", 1, "piece", amount=0.5)], supplier="Acme")]
assert [hold["reason"] for hold in decide(books)[0]["holds"]] == ["not_received"]


# One line is taken back by many notes, and one note takes back many lines.
def taken_back(line, amount):
    return {"line": line, "amount": amount, "goods": {"quantity": 12, "unit": "piece"}}


books["earlier_invoices"] = [
    document("E1", "blanket", [goods("bolt", SIZE + 1, "dozen", amount=7 * SIZE)], supplier="Acme",
             credit_notes=[{"id": f"C{n}", "lines": [taken_back(1, 6)]} for n in range(SIZE)]),
    document("E2", "wide", [goods(item, 1, "box", amount=7) for item in items], supplier="Acme",
             credit_notes=[{"id": "C1", "lines": [taken_back(n + 1, 2.99) for n in range(SIZE)]}]),
]
books["invoices"] = [document("again", "blanket", [goods("bolt", SIZE, "dozen", amount=6 * SIZE)], supplier="Acme")]
assert decide(books)[0]["status"] == "clear"

books["earlier_invoices"][1]["credit_notes"][0]["lines"][-1]["amount"] = 2.98
refused = run_on(books)
assert (refused.returncode, refused.stdout) == (2, "")
assert refused.stderr == (f"invoice-match: invoice E2, line {SIZE}: its credit notes take back goods "
                          "that cost 3.00, but refund only 2.98 for them\n"), refused.stderr

# Many invoices share one order's freight, and one has a rate on each of its many lines.
blanket, wide = books["orders"]
blanket.update(freight=SIZE - 1, tax_percent=20)
wide.update(freight=10, tax_percent=20)
for line in wide["lines"]:
    line["tax_percent"] = 7.1

books["earlier_invoices"] = []
books["invoices"] = [
    document(f"I{n}", "blanket", [goods("bolt", 1, "dozen", amount=6)], supplier="Acme", freight=1, tax=1.4)
    for n in range(SIZE)
] + [
    document("all", "wide", [goods(item, 1, "box", amount=7) for item in items], supplier="Acme",
             freight=SIZE + 15, tax=SIZE,
             credit_notes=[{"id": f"C{n}", "lines": [], "freight": 1} for n in range(SIZE)])
]
*cleared, last, dear = decide(books)
assert all(decision["status"] == "clear" for decision in cleared)
assert [each["freight"]["allowed"] for each in cleared + [last]] == list(reversed(range(SIZE)))
assert last["releases"] == [{"receipt": [], "credit_note": [], "freight": 1, "tax": Decimal("0.20")}]
assert dear["tax"] == {"amount": SIZE, "due": Decimal("0.497") * SIZE + 3}

books["earlier_invoices"], books["invoices"] = books["invoices"][:-2], books["invoices"][-2:]
for invoice, held in zip(books["invoices"], [last, dear]):
    [release] = held["releases"]
    note = {"id": "whole", "lines": release["credit_note"], "freight": release["freight"], "tax": release["tax"]}
    invoice.setdefault("credit_notes", []).append(note)

released = [(each["status"], each["amount"]) for each in decide(books)]
assert released == [("clear", Decimal("7.20")), ("clear", Decimal("6.426") * SIZE + 12)], released

# Many holds bill the same goods and freight, and two wide ones bill the same items. The second of
# those has many notes, with the ids that the library would give its own.
blanket.update(freight=10)
books.update(short_pay=True, earlier_invoices=[])
books["receipts"] = [document("half", "blanket", [goods("bolt", SIZE + 1, "dozen")]),
                     document("all", "wide", [goods(item, 3, "dozen") for item in items])]
wide["lines"] = [goods(item, 2, "box", price=6) for item in items]
books["invoices"] = [
    document(f"I{n}", "blanket", [goods("bolt", 2, "dozen", amount=13)], supplier="Acme", freight=4)
    for n in range(SIZE)
] + [
    document(id, "wide", [goods(item, 1, "box", amount=7) for item in items], supplier="Acme",
             credit_notes=[{"id": f"withheld {n + 1}", "lines": []} for n in range(notes)])
    for id, notes in [("first", 0), ("second", SIZE)]
]
*narrow, first, second = [decision["pay_now"] for decision in decide(books)]
assert narrow == [16, 16, 14] + [12] * (SIZE // 2 - 3) + [6] + [0] * (SIZE // 2 - 1)
assert (first, second) == (6 * SIZE, 3 * SIZE)
