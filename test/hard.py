#!/usr/bin/env python3
"""Brings visits that a gift ties together to the built program, $PROGRAM."""
import pathlib

from driver import answer, buy, save, save_visit
from samples import MIXED_KOHL, gift, item, one, purchase, unit


def buy_kohl(history, quantity, minimum):
    buy(history, days_ago=5, items=[one("kohl", 12, quantity)], gifts=[gift("tote", minimum)])


def of_each(kinds, count):
    return [kind for kind in kinds for _ in range(count)]


def expect_exact_or_refused(history, items, receipts, totals):
    before = pathlib.Path(history).read_bytes()
    quoted = answer("quote", history, save_visit(items, receipts))
    assert answer("accept", history, "visit", "--slip", "S-1") == quoted
    if quoted is not None:
        assert quoted[-1] == totals, quoted[-1]
        return

    assert pathlib.Path(history).read_bytes() == before
    smaller = answer("accept", history, save_visit(items[:1], receipts), "--slip", "S-1")
    assert "refund or exchange" in smaller[0], smaller


buy_kohl("salon", 200, 2340)
expect_exact_or_refused("salon", of_each(MIXED_KOHL, 50), ["R0"], "Refund 660.00, exchange 1140.00")

prices = [one(f"product {k}", (1000 + 17 * k * k) / 100) for k in range(1, 25)]
for receipt, days in [("A", 10), ("B", 5)]:
    buy("twice", receipt=receipt, days_ago=days, items=prices, gifts=[gift("tote", 650)])

one_of_each = [item(line["product"]) for line in prices]
expect_exact_or_refused("twice", one_of_each, ["A", "B"], "Refund 846.00, exchange 227.00")

# Each of ten thousand purchases has a gift at stake.
units = [unit("cream", 80), unit("tote", 0, {"gift": 75})]
purchases = {f"R{number}": purchase(units, days_ago=5) for number in range(10_000)}
both = save_visit([item("cream"), item("tote")], purchases)
lines = answer("quote", save("totes", {"purchases": purchases}), both, seconds=10)
assert lines is None or lines[-1] == "Refund 80.00, exchange 0.00", lines[-1]

buy_kohl("small salon", 40, 420)
forty = save_visit(of_each(MIXED_KOHL, 10), ["R0"])
assert answer("quote", "small salon", forty)[-1] == "Refund 180.00, exchange 180.00"
