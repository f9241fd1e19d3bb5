#!/usr/bin/env python3
# One earlier line is taken back by many notes, and one note takes back many lines.
from helpers import (ITEMS, SIZE, blanket_order, decide, deliveries, goods, invoice, large_books,
                     late_delivery, run_on, wide_order)


def dozen_back(line, amount):
    return {"line": line, "amount": amount, "goods": {"quantity": 12, "unit": "piece"}}


# Each dozen that E2's note takes back cost 3.00. It refunds 2.99 for all but the last.
def books(last_refund):
    refunds = [dozen_back(n + 1, 2.99) for n in range(SIZE - 1)] + [dozen_back(SIZE, last_refund)]
    earlier = [
        invoice("E1", [goods("bolt", SIZE + 1, "dozen", amount=7 * SIZE)], order="blanket",
                credit_notes=[{"id": f"C{n}", "lines": [dozen_back(1, 6)]} for n in range(SIZE)]),
        invoice("E2", [goods(item, 1, "box", amount=7) for item in ITEMS], order="wide",
                credit_notes=[{"id": "C1", "lines": refunds}]),
    ]
    again = invoice("again", [goods("bolt", SIZE, "dozen", amount=6 * SIZE)], order="blanket")
    return large_books([blanket_order(), wide_order()], deliveries() + [late_delivery()], earlier, [again])


assert decide(books(last_refund=2.99))[0]["status"] == "clear"

refused = run_on(books(last_refund=2.98))
assert (refused.returncode, refused.stdout) == (2, "")
assert refused.stderr == (f"invoice-match: invoice E2, line {SIZE}: its credit notes take back goods "
                          "that cost 3.00, but refund only 2.98 for them\n"), refused.stderr
