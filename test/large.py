#!/usr/bin/env python3
"""Runs large histories and awkward visits through the built program, $PROGRAM."""
from driver import buy, run, save, save_visit
from samples import gift, item, one, purchase, set_of, unit


def expect_totals(history, products, totals, receipts=("R0",)):
    visit = save_visit([item(name) for name in products], receipts)
    quoted = run("quote", history, visit)
    assert quoted.splitlines()[-1] == totals, (history, quoted.splitlines()[-1])
    assert run("accept", history, visit, "--slip", "S-1") == quoted
    assert run("show", history).count("slip S-1") == len(products)


def names(count):
    return [f"product {number}" for number in range(count)]


# Ten thousand purchases, over more than ten years.
units = [unit(name, 10) for name in names(5)]
long = {"purchases": {f"R{n}": purchase(units, days_ago=n // 2) for n in range(10_000)}}
expect_totals(save("long", long), names(5) * 2, "Refund 50.00, exchange 50.00")

# With no receipts, identical items compete for the same suggestions.
expect_totals(save("long", long), names(5) * 4, "Refund 0.00, exchange 200.00", receipts=())

# The largest quantity at the highest price.
buy("bulk", items=[one("cream", 1_000_000_000, 1000)])
expect_totals("bulk", ["cream"] * 1000, "Refund 0.00, exchange 1000000000000.00", receipts=())

# One and a half advent calendars, and twenty and a half party favors.
for history, size, bought, whole, totals in [
    ("calendars", 24, 2, 1, "Refund 120.00, exchange 60.00"),
    ("favors", 4, 40, 20, "Refund 400.00, exchange 10.00"),
]:
    buy(history, sets=[set_of(names(size), 5 * size, bought)])
    expect_totals(history, names(size) * whole + names(size // 2), totals)

# Forty even prices add up to 1640, and the gift leaves room for 821, which none of their sums hits.
prices = [one(name, 2 * (number + 1)) for number, name in enumerate(names(40))]
buy("knapsack", items=prices, gifts=[gift("tote", 819)])
expect_totals("knapsack", names(40), "Refund 820.00, exchange 820.00")
