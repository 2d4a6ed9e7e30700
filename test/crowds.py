"""Draws customers and visits of every shape, from a handful of items to tens of thousands."""
import itertools
import random

import samples
from driver import answer, save
from samples import KINDS, item

# The largest history that README.md's bound covers.
MAX_PURCHASES, MAX_UNITS, MAX_NAME_BYTES = 10_000, 100_000, 50_000_000


def up_to(rng, limit):
    """A number from 1 to the limit, which is as likely to have one length as another."""
    return round(limit ** rng.random())


def any_purchases(rng):
    count = up_to(rng, MAX_PURCHASES)
    room = up_to(rng, MAX_UNITS // count)
    products = [f"product {number}" for number in range(up_to(rng, min(count * room, 20_000)))]
    dearest, oldest = up_to(rng, 100_000), rng.choice([30, 30, 60, 365, 3000])
    quantity, set_size = up_to(rng, min(room, 1000)), rng.choice([1, up_to(rng, room)])
    gift_count = rng.choice([0, 1, 1, up_to(rng, room)])
    purchases = {}
    for number in range(count):
        units, sets = [], itertools.count(1)
        while len(units) < room:
            size = rng.choice([1, set_size, set_size])
            line = [(rng.choice(products), rng.randint(0, dearest)) for _ in range(size)]
            for _ in range(min(quantity, max(1, room // size))):
                role = {"piece": next(sets)} if size > 1 else "single"
                units += [samples.unit(name, cents / 100, role) for name, cents in line]

        units = units[:max(1, room - gift_count)]
        spend = sum(round(unit["paid"] * 100) for unit in units)
        for _ in range(min(gift_count, room)):
            minimum = {"gift": int(spend * rng.choice([0.1, 0.6, 0.9, 1])) / 100}
            units.append(samples.unit(rng.choice(["tote", products[0]]), 0, minimum))

        purchases[f"R{number}"] = samples.purchase(units, rng.randint(0, oldest))

    return purchases


def spend_credit(rng, purchases):
    """Has credit pay for some or all of most purchases, and returns the slips that it came from."""
    spent = 0
    for purchase in purchases.values():
        price = sum(round(unit["paid"] * 100) for unit in purchase["units"])
        credit = left = int(price * rng.choice([0, rng.random(), 0.999, 1]))
        spent += credit
        for unit in purchase["units"]:
            part = min(left, round(unit["paid"] * 100))
            unit["credit"], left = part / 100, left - part
            if "gift" in unit["role"]:
                unit["role"] = {"gift": max(0, round(unit["role"]["gift"] * 100) - credit) / 100}

    voucher = samples.unit("voucher", spent / 100, returned=samples.returned("S-0", days_ago=4000))
    purchases["V"] = samples.purchase([voucher], days_ago=4000)
    return {"S-0": samples.credit(0, days_ago=4000)}


def any_visit(rng, purchases):
    receipts = list(purchases)
    sources = rng.sample(receipts, up_to(rng, len(receipts)))
    names = [unit["product"] for receipt in sources for unit in purchases[receipt]["units"]]
    count = up_to(rng, rng.choice([len(names), len(names), 30_000]))
    brought = rng.choice([
        names[:count],
        rng.choices(names, k=count),
        names[:1] * count,
        names[:count] + [f"stray {number}" for number in range(count)],
    ])
    kinds = rng.choice([KINDS[:1], KINDS[:1] * 20 + KINDS, rng.sample(KINDS, up_to(rng, len(KINDS)))])
    drawn = zip(brought, rng.choices(kinds, k=len(brought)))
    items = [item(name, *kind) for name, kind in drawn]
    return samples.visit(items, rng.choice([[], sources, receipts]))


def any_policy(rng):
    settings = rng.choice([[], ["opened", "used", "no_receipt", "broken_set"]])
    return {name: rng.choice(["nothing", "exchange", "refund"]) for name in settings}


def any_habit(rng):
    """Thousands of purchases of one small basket, and a visit with some of it and every receipt."""
    basket = [("cream", "single")] * rng.randint(0, 2) + [("tote", {"gift": 75})] * rng.randint(0, 2)
    basket += [(f"piece {number}", {"piece": 1}) for number in range(rng.choice([2, 4, 0]))]
    basket = [("cream", "single")] + basket
    spread, purchases = rng.choice([0, 10]), {}
    for number in range(rng.randint(1000, MAX_PURCHASES)):
        price = 80 + rng.randint(0, spread)
        units = [samples.unit(name, 0 if "gift" in role else price, role) for name, role in basket]
        purchases[f"R{number}"] = samples.purchase(units, rng.randint(0, spread))

    items = [item(name) for name, _ in rng.choice([basket, basket[1:], basket[:-1]])]
    return purchases, samples.visit(items, purchases)


def lengthen(rng, purchases, visit):
    """Pads the products' names, the receipts' or both, so that they differ only at the end."""
    units = [unit for purchase in purchases.values() for unit in purchase["units"]]
    longest = MAX_NAME_BYTES // (len(units) + len(visit["items"]))
    length = rng.choice([200, longest, up_to(rng, longest)])
    for_products, for_receipts = rng.choice([(length, 0), (0, length), (length, length)])
    for thing in units + visit["items"]:
        thing["product"] = thing["product"].rjust(for_products, "x")

    visit["receipts"] = [receipt.rjust(for_receipts, "x") for receipt in visit["receipts"]]
    return {receipt.rjust(for_receipts, "x"): purchase for receipt, purchase in purchases.items()}


def draw(seed, has_credit=False, has_long_names=False, is_habit=False):
    """Saves a history, a visit and a policy, and returns the arguments that name them."""
    rng = random.Random(seed)
    if is_habit:
        purchases, visit = any_habit(rng)
    else:
        purchases = any_purchases(rng)
        visit = any_visit(rng, purchases)

    policy = save("policy", any_policy(rng))
    saved = {"credits": spend_credit(rng, purchases)} if has_credit else {}
    if has_long_names:
        purchases = lengthen(rng, purchases, visit)

    return save("history", {"purchases": purchases, **saved}), save("visit", visit), "--policy", policy


def expect_answers(seeds, **kind):
    for seed in seeds:
        lines = answer("accept", *draw(seed, **kind), "--slip", "S-1")
        assert lines is None or lines[-1].startswith("Refund "), seed
