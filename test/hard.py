#!/usr/bin/env python3
"""Brings visits that a gift ties together to the built program, $PROGRAM."""
import datetime
import pathlib

from driver import TODAY, answer, buy, item, save


def days_ago(days):
    return str(TODAY - datetime.timedelta(days))


def visit(items, receipts=("R0",)):
    return save("visit", {"date": str(TODAY), "receipts": receipts, "items": items})


def buy_kohl(history, quantity, minimum):
    kohl = {"product": "kohl", "price": 12, "quantity": quantity}
    buy(history, date=days_ago(5), items=[kohl], gifts=[{"product": "tote", "minimum_spend": minimum}])


def mixed_kohl(count):
    kinds = [item("kohl"), item("kohl", "opened"), item("kohl", "used"), item("kohl", reason="faulty")]
    return [kind for kind in kinds for _ in range(count)]


def expect_exact_or_refused(history, items, receipts, totals):
    before = pathlib.Path(history).read_bytes()
    quoted = answer("quote", history, visit(items, receipts))
    assert answer("accept", history, "visit", "--slip", "S-1") == quoted
    if quoted is not None:
        assert quoted[-1] == totals, quoted[-1]
        return

    assert pathlib.Path(history).read_bytes() == before
    smaller = answer("accept", history, visit(items[:1], receipts), "--slip", "S-1")
    assert "refund or exchange" in smaller[0], smaller


buy_kohl("salon", 200, 2340)
expect_exact_or_refused("salon", mixed_kohl(50), ["R0"], "Refund 660.00, exchange 1140.00")

prices = [{"product": f"product {k}", "price": (1000 + 17 * k * k) / 100} for k in range(1, 25)]
for receipt, days in [("A", 10), ("B", 5)]:
    tote = {"product": "tote", "minimum_spend": 650}
    buy("twice", receipt=receipt, date=days_ago(days), items=prices, gifts=[tote])

one_of_each = [item(line["product"]) for line in prices]
expect_exact_or_refused("twice", one_of_each, ["A", "B"], "Refund 846.00, exchange 227.00")

# Each of ten thousand purchases has a gift at stake.
units = [{"product": "cream", "paid": 80, "role": "single"}, {"product": "tote", "paid": 0, "role": {"gift": 75}}]
purchases = {f"R{number}": {"date": days_ago(5), "units": units} for number in range(10_000)}
both = visit([item("cream"), item("tote")], list(purchases))
lines = answer("quote", save("totes", {"purchases": purchases}), both, seconds=10)
assert lines is None or lines[-1] == "Refund 80.00, exchange 0.00", lines[-1]

buy_kohl("small salon", 40, 420)
assert answer("quote", "small salon", visit(mixed_kohl(10)))[-1] == "Refund 180.00, exchange 180.00"
