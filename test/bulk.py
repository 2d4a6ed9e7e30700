#!/usr/bin/env python3
"""Returns one product in bulk, in mixed conditions, through the built program, $PROGRAM."""
import itertools
import random

from driver import TODAY, buy, item, run, save


def totals(history, items):
    visit = save("visit", {"date": str(TODAY), "receipts": ["R0"], "items": items})
    return run("quote", history, visit).splitlines()[-1]


buy("salon", items=[{"product": "kohl", "price": 12, "quantity": 1000}])
mixed = [item("kohl"), item("kohl", "opened"), item("kohl", "used"), item("kohl", reason="faulty")]
assert totals("salon", mixed * 250) == "Refund 6000.00, exchange 3000.00"

# Any mix of everything that a clerk can enter, at several prices, beside a gift that's safe.
KINDS = list(itertools.product(["sealed", "opened", "used"], ["unwanted", "faulty"], [False, True]))
for seed in range(12):
    rng = random.Random(seed)
    lines = [(rng.randint(10, 50), rng.randint(100, 330)) for _ in range(rng.randint(1, 3))]
    prices = sorted((price for price, quantity in lines for _ in range(quantity)), reverse=True)
    kinds = rng.choices(rng.sample(KINDS, rng.randint(4, 12)), k=rng.randint(100, len(prices)))
    taken = [kind for kind in kinds if kind[:2] != ("used", "unwanted")]
    refunds = sum(not swaps and (state == "sealed" or why == "faulty") for state, why, swaps in taken)
    minimum = sum(prices[kinds.count(("sealed", "unwanted", False)):])
    buy(
        f"mix {seed}",
        items=[{"product": "kohl", "price": price, "quantity": count} for price, count in lines],
        gifts=[{"product": "tote", "minimum_spend": minimum}],
    )

    items = [item("kohl", state, why, prefers_exchange=swaps) for state, why, swaps in kinds]
    expected = f"Refund {sum(prices[:refunds])}.00, exchange {sum(prices[refunds:len(taken)])}.00"
    assert totals(f"mix {seed}", items) == expected, seed
