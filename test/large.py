#!/usr/bin/env python3
"""Runs large histories and awkward visits through the built program, $PROGRAM."""
import datetime

from driver import TODAY, buy, item, run, save


def expect_totals(history, products, totals, receipts=("R0",)):
    items = [item(name) for name in products]
    visit = save("visit", {"date": str(TODAY), "receipts": receipts, "items": items})
    quoted = run("quote", history, visit)
    assert quoted.splitlines()[-1] == totals, (history, quoted.splitlines()[-1])
    assert run("accept", history, visit, "--slip", "S-1") == quoted
    assert run("show", history).count("slip S-1") == len(products)


def names(count):
    return [f"product {number}" for number in range(count)]


# Ten thousand purchases, over more than ten years.
units = [{"product": name, "paid": 10, "role": "single"} for name in names(5)]
dates = [str(TODAY - datetime.timedelta(number // 2)) for number in range(10_000)]
long = {"purchases": {f"R{n}": {"date": date, "units": units} for n, date in enumerate(dates)}}
expect_totals(save("long", long), names(5) * 2, "Refund 50.00, exchange 50.00")

# With no receipts, identical items compete for the same suggestions.
expect_totals(save("long", long), names(5) * 4, "Refund 0.00, exchange 200.00", receipts=())

# The largest quantity at the highest price.
buy("bulk", items=[{"product": "cream", "price": 1_000_000_000, "quantity": 1000}])
expect_totals("bulk", ["cream"] * 1000, "Refund 0.00, exchange 1000000000000.00", receipts=())

# One and a half advent calendars, and twenty and a half party favors.
for history, size, bought, whole, totals in [
    ("calendars", 24, 2, 1, "Refund 120.00, exchange 60.00"),
    ("favors", 4, 40, 20, "Refund 400.00, exchange 10.00"),
]:
    pieces = [{"product": name} for name in names(size)]
    buy(history, sets=[{"price": 5 * size, "pieces": pieces, "quantity": bought}])
    expect_totals(history, names(size) * whole + names(size // 2), totals)

# Forty even prices add up to 1640, and the gift leaves room for 821, which none of their sums hits.
prices = [{"product": name, "price": 2 * (number + 1)} for number, name in enumerate(names(40))]
buy("knapsack", items=prices, gifts=[{"product": "tote", "minimum_spend": 819}])
expect_totals("knapsack", names(40), "Refund 820.00, exchange 820.00")
