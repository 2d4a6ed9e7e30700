"""Draws customers and visits of every shape, from a handful of items to tens of thousands."""
import datetime
import itertools
import random

from driver import TODAY, answer, item, save

# The largest history that README.md's bound covers.
MAX_PURCHASES, MAX_UNITS = 10_000, 100_000
KINDS = list(itertools.product(["sealed", "opened", "used"], ["unwanted", "faulty"], [False, True]))


def up_to(rng, limit):
    """A number from 1 to the limit, which is as likely to have one length as another."""
    return round(limit ** rng.random())


def any_purchases(rng):
    count = up_to(rng, MAX_PURCHASES)
    room = up_to(rng, MAX_UNITS // count)
    products = [f"product {number}" for number in range(up_to(rng, min(count * room, 20_000)))]
    dearest, oldest = up_to(rng, 100_000), rng.choice([30, 30, 60, 365, 3000])
    quantity, set_size = up_to(rng, min(room, 1000)), rng.choice([1, up_to(rng, room)])
    gift_count = rng.choice([0, 1, 1, up_to(rng, room)])
    purchases = {}
    for number in range(count):
        units, sets = [], itertools.count(1)
        while len(units) < room:
            size = rng.choice([1, set_size, set_size])
            line = [(rng.choice(products), rng.randint(0, dearest)) for _ in range(size)]
            for _ in range(min(quantity, max(1, room // size))):
                role = {"piece": next(sets)} if size > 1 else "single"
                units += [{"product": name, "paid": cents / 100, "role": role} for name, cents in line]

        units = units[:max(1, room - gift_count)]
        spend = sum(round(unit["paid"] * 100) for unit in units)
        for _ in range(min(gift_count, room)):
            minimum = {"gift": int(spend * rng.choice([0.1, 0.6, 0.9, 1])) / 100}
            units.append({"product": rng.choice(["tote", products[0]]), "paid": 0, "role": minimum})

        date = TODAY - datetime.timedelta(rng.randint(0, oldest))
        purchases[f"R{number}"] = {"date": str(date), "units": units}

    return purchases


def any_visit(rng, purchases):
    receipts = list(purchases)
    sources = rng.sample(receipts, up_to(rng, len(receipts)))
    names = [unit["product"] for receipt in sources for unit in purchases[receipt]["units"]]
    count = up_to(rng, rng.choice([len(names), len(names), 30_000]))
    brought = rng.choice([
        names[:count],
        rng.choices(names, k=count),
        names[:1] * count,
        names[:count] + [f"stray {number}" for number in range(count)],
    ])
    kinds = rng.choice([KINDS[:1], KINDS[:1] * 20 + KINDS, rng.sample(KINDS, up_to(rng, len(KINDS)))])
    drawn = zip(brought, rng.choices(kinds, k=len(brought)))
    items = [item(name, state, why, prefers_exchange=swaps) for name, (state, why, swaps) in drawn]
    return {"date": str(TODAY), "receipts": rng.choice([[], sources, receipts]), "items": items}


def any_policy(rng):
    settings = rng.choice([[], ["opened", "used", "no_receipt", "broken_set"]])
    return {name: rng.choice(["nothing", "exchange", "refund"]) for name in settings}


def draw(seed):
    """Saves a history, a visit and a policy, and returns the arguments that name them."""
    rng = random.Random(seed)
    purchases = any_purchases(rng)
    history = save(f"history {seed}", {"purchases": purchases})
    visit = save(f"visit {seed}", any_visit(rng, purchases))
    return history, visit, "--policy", save(f"policy {seed}", any_policy(rng))


def expect_answers(seeds):
    for seed in seeds:
        lines = answer("accept", *draw(seed), "--slip", "S-1")
        assert lines is None or lines[-1].startswith("Refund "), seed
