#!/usr/bin/env python3
"""Returns one product in bulk, in mixed conditions, through the built program, $PROGRAM."""
import random

from driver import buy, run, save_visit
from samples import KINDS, MIXED_KOHL, gift, item, one


def totals(history, items):
    return run("quote", history, save_visit(items, ["R0"])).splitlines()[-1]


buy("salon", items=[one("kohl", 12, 1000)])
assert totals("salon", MIXED_KOHL * 250) == "Refund 6000.00, exchange 3000.00"

# Any mix of everything that a clerk can enter, at several prices, beside a gift that's safe.
for seed in range(12):
    rng = random.Random(seed)
    lines = [(rng.randint(10, 50), rng.randint(100, 330)) for _ in range(rng.randint(1, 3))]
    prices = sorted((price for price, quantity in lines for _ in range(quantity)), reverse=True)
    kinds = rng.choices(rng.sample(KINDS, rng.randint(4, 12)), k=rng.randint(100, len(prices)))
    taken = [kind for kind in kinds if kind[:2] != ("used", "unwanted")]
    refunds = sum(not swaps and (state == "sealed" or why == "faulty") for state, why, swaps in taken)
    minimum = sum(prices[kinds.count(("sealed", "unwanted", False)):])
    bought = [one("kohl", price, quantity) for price, quantity in lines]
    buy(f"mix {seed}", items=bought, gifts=[gift("tote", minimum)])

    items = [item("kohl", *kind) for kind in kinds]
    expected = f"Refund {sum(prices[:refunds])}.00, exchange {sum(prices[refunds:len(taken)])}.00"
    assert totals(f"mix {seed}", items) == expected, seed
