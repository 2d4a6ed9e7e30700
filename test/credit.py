#!/usr/bin/env python3
"""Spends credit, and brings it back, at the largest sizes through the built program, $PROGRAM."""
import crowds
from driver import answer, buy, run, save, save_visit
from samples import credit, item, one, purchase, returned, sale, set_of, unit

crowds.expect_answers(range(32), has_credit=True)

# One sale draws on ten thousand slips, for 90,000 units. The last slip is only partly needed.
slips = [f"S-{number}" for number in range(9_999)]
purchases = {f"for {slip}": purchase([unit("cream", 9.01, returned=returned(slip))]) for slip in slips}
save("hoard", {"purchases": purchases, "credits": {slip: credit(9.01) for slip in slips}})
doors = [f"door {number}" for number in range(90)]
calendars = save("sale", sale("X", sets=[set_of(doors, 90.09, 1000)], slips=slips))
assert answer("buy", "hoard", calendars) == ["Credit used 90090.00, to pay 0.00, credit left 0.99"]
assert answer("show", "hoard")[-1] == "Slip S-9998 has 0.99 of credit left."

whole = save_visit([item(door) for door in doors], ["X"])
assert answer("quote", "hoard", whole)[-1] == "Refund 0.00, exchange 90.09"

# A slip can hold more than the highest price.
dearest = [one("cream", 1_000_000_000, 1000)]
buy("bulk", receipt="A", items=dearest)
run("accept", "bulk", save_visit([item("cream")] * 1000), "--slip", "S-1")
assert answer("buy", "bulk", save("sale", sale("X", items=dearest * 2, slips=["S-1"]))) == [
    "Credit used 1000000000000.00, to pay 1000000000000.00, credit left 0.00"
]
