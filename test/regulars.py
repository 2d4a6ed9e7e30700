#!/usr/bin/env python3
"""Quotes ordinary visits for customers who own many sets, with the built program, $PROGRAM."""
import random

from driver import buy, run, save, save_visit
from samples import MIXED_KOHL, gift, item, one, set_of


def quote(history, items, receipts=(), **policy):
    visit = save_visit(items, receipts)
    return run("quote", history, visit, "--policy", save("policy", policy)).splitlines()


# The first two toners that came back would be refunded as the dearer ones.
buy("favors", items=[one("toner", 50, 2)], sets=[set_of(["soap", "toner", "balm", "kohl"], 20, 300)])
assert quote("favors", [item("soap")], ["R0"])[2:] == [
    "   For a refund, bring the set's toner (sealed), the set's balm (sealed),"
    " the set's kohl (sealed), another toner (sealed) and another toner (sealed).",
    "Refund 0.00, exchange 5.00",
]

# A thousand identical sets call for one suggestion, and not for a thousand tries at it.
buy("calendars", sets=[set_of([f"door {number}" for number in range(100)], 100, 1000)])
assert quote("calendars", [item("door 0")], ["R0"])[2].count("the set's door") == 99

# With its receipt, the gift would tie all of these together, which is too much to try.
buy("salon", items=[one("kohl", 12, 1000)], gifts=[gift("tote", 11_000)])
assert quote("salon", MIXED_KOHL * 100)[-3] == (
    "There were too many things to try, so bringing something else may help too."
)


def any_sales(rng):
    """Up to 24 sales of a few products, and of three sets that have pieces in common."""
    prices = {f"product {number}": rng.randrange(5, 80) for number in range(rng.choice([6, 12, 30]))}
    shelf = []
    for _ in range(3):
        names = rng.sample(list(prices), min(len(prices), rng.choice([2, 3, 4, 6, 12, 24])))
        shelf.append(set_of(names, rng.randrange(30, 150)))

    for number in range(rng.choice([6, 12, 24])):
        names = rng.sample(list(prices), rng.randrange(4))
        items = [one(name, prices[name], rng.choice([1, 1, 2])) for name in names]
        sets = [{**rng.choice(shelf), "quantity": rng.choice([1, 1, 2, 3])}] * rng.randrange(2)
        spend = sum(line["price"] * line["quantity"] for line in items + sets)
        gifts = [gift("tote", 75)] if spend >= 75 else []
        days_ago = rng.randrange(rng.choice([30, 90, 365]))
        yield {"receipt": f"R{number}", "days_ago": days_ago, "items": items, "sets": sets, "gifts": gifts}


# Each customer brings back some of two purchases, and has to get an answer.
for seed in range(60):
    rng = random.Random(seed)
    sales = list(any_sales(rng))
    for sale in sales:
        buy(f"regular {seed}", **sale)

    things = []
    for sale in rng.sample(sales, 2):
        things += sale["items"] + sale["gifts"] + [p for line in sale["sets"] for p in line["pieces"]]

    share = rng.choice([0.1, 0.6, 1])
    conditions, reasons = ["sealed"] * 8 + ["opened", "used"], ["unwanted"] * 4 + ["faulty"]
    brought = [thing["product"] for thing in things if rng.random() < share]
    items = [item(product, rng.choice(conditions), rng.choice(reasons)) for product in brought]
    receipts = [sale["receipt"] for sale in sales if rng.randrange(2)]
    lines = quote(f"regular {seed}", items, receipts, broken_set=rng.choice(["exchange", "nothing"]))
    assert sum(line[0].isdigit() for line in lines) == len(items), seed
