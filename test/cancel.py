#!/usr/bin/env python3
"""Cancels returns in the largest histories, through the built program, $PROGRAM."""
import json

from driver import answer, save
from samples import purchase, returned, unit


def history(receipts):
    return {"purchases": {name: purchase(units) for name, units in receipts}}


def faulty_on(slip, outcome="exchanged"):
    return returned(slip, "faulty", outcome) if slip else None


def expect_cancelled(before, slip, totals, after):
    assert answer("cancel", save("history", before), "--slip", slip) == [f"Cancelled {slip}: {totals}"]
    with open("history") as file:
        assert json.load(file) == after, totals


# One return has every piece of ten thousand sets, at the highest price.
def sets(slip):
    pieces = [unit(f"door {n}", 1_000_000_000, {"piece": 1}, faulty_on(slip, "refunded")) for n in range(10)]
    return history((f"R{number}", pieces) for number in range(10_000))


expect_cancelled(sets("S"), "S", "take back 100000000000000.00, credit withdrawn 0.00", sets(None))

# One return had fifty thousand gifts replaced, which are all alike or all different.
NOTHING = "take back 0.00, credit withdrawn 0.00"
for kinds in [1, 50_000]:
    gifts = lambda slip: [unit(f"tote {n % kinds}", 0, {"gift": 0}, faulty_on(slip)) for n in range(50_000)]
    replaced = history([("A", gifts("S") + gifts(None))])
    expect_cancelled(replaced, "S", NOTHING, history([("A", gifts(None))]))


# One gift has been replaced again and again.
def chain(count):
    slips = [f"S-{number}" for number in range(count)]
    totes = [unit("tote", 0, {"gift": 0}, faulty_on(slip)) for slip in slips + [None]]
    return history([("A", totes)]) | {"slips": {slip: {"broken_set": "exchange"} for slip in slips}}


expect_cancelled(chain(99_999), "S-99998", NOTHING, chain(99_998))
