#!/usr/bin/env python3
"""Spends credit, and brings it back, at the largest sizes through the built program, $PROGRAM."""
import crowds
from driver import TODAY, answer, item, run, save

crowds.expect_answers(range(32), has_credit=True)


def sale(**lines):
    return save("sale", {"receipt": "X", "date": str(TODAY), **lines})


# One sale draws on ten thousand slips, for 90,000 units. The last slip is only partly needed.
slips = [f"S-{number}" for number in range(9_999)]
purchases = {}
for slip in slips:
    returned = {"slip": slip, "date": str(TODAY), "reason": "unwanted", "outcome": "exchanged"}
    unit = {"product": "cream", "paid": 9.01, "role": "single", "returned": returned}
    purchases[f"for {slip}"] = {"date": str(TODAY), "units": [unit]}

credits = {slip: {"date": str(TODAY), "left": 9.01} for slip in slips}
save("hoard", {"purchases": purchases, "credits": credits})
doors = [{"product": f"door {number}"} for number in range(90)]
calendars = sale(sets=[{"price": 90.09, "pieces": doors, "quantity": 1000}], slips=slips)
assert answer("buy", "hoard", calendars) == ["Credit used 90090.00, to pay 0.00, credit left 0.99"]
assert answer("show", "hoard")[-1] == "Slip S-9998 has 0.99 of credit left."

whole = [item(door["product"]) for door in doors]
visit = save("visit", {"date": str(TODAY), "receipts": ["X"], "items": whole})
assert answer("quote", "hoard", visit)[-1] == "Refund 0.00, exchange 90.09"

# A slip can hold more than the highest price.
dearest = [{"product": "cream", "price": 1_000_000_000, "quantity": 1000}]
run("buy", "bulk", sale(receipt="A", items=dearest))
visit = save("visit", {"date": str(TODAY), "items": [item("cream")] * 1000})
run("accept", "bulk", visit, "--slip", "S-1")
assert answer("buy", "bulk", sale(items=dearest * 2, slips=["S-1"])) == [
    "Credit used 1000000000000.00, to pay 1000000000000.00, credit left 0.00"
]
