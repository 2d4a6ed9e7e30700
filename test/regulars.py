#!/usr/bin/env python3
"""Quotes ordinary visits for customers who own many sets, with the built program, $PROGRAM."""
from driver import TODAY, buy, item, run, save


def quote(history, items, receipts=(), **policy):
    visit = save("visit", {"date": str(TODAY), "receipts": receipts, "items": items})
    return run("quote", history, visit, "--policy", save("policy", policy)).splitlines()


# The first two toners that came back would be refunded as the dearer ones.
pieces = [{"product": name} for name in ["soap", "toner", "balm", "kohl"]]
buy(
    "favors",
    items=[{"product": "toner", "price": 50, "quantity": 2}],
    sets=[{"price": 20, "pieces": pieces, "quantity": 300}],
)
assert quote("favors", [item("soap")], ["R0"])[2:] == [
    "   For a refund, bring the set's toner (sealed), the set's balm (sealed),"
    " the set's kohl (sealed), another toner (sealed) and another toner (sealed).",
    "Refund 0.00, exchange 5.00",
]
