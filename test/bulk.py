#!/usr/bin/env python3
"""Returns one product in bulk, in mixed conditions, through the built program, $PROGRAM."""
from driver import TODAY, buy, item, run, save


def totals(history, items):
    visit = save("visit", {"date": str(TODAY), "receipts": ["R0"], "items": items})
    return run("quote", history, visit).splitlines()[-1]


buy("salon", items=[{"product": "kohl", "price": 12, "quantity": 1000}])
mixed = [item("kohl"), item("kohl", "opened"), item("kohl", "used"), item("kohl", reason="faulty")]
assert totals("salon", mixed * 250) == "Refund 6000.00, exchange 3000.00"
