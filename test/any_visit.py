#!/usr/bin/env python3
"""Whatever the visit, the built program, $PROGRAM, has to answer promptly and in 1 GB."""
import crowds
from driver import answer

crowds.expect_answers(range(32))
crowds.expect_answers(range(4), is_habit=True)

# Before any visit was refused, each of these took just under a second, and came to these totals.
for seed, totals in [
    (80, "Refund 2265.00, exchange 1261.76"),
    (161, "Refund 0.00, exchange 82677.91"),
    (337, "Refund 0.48, exchange 0.00"),
    (477, "Refund 0.00, exchange 2.53"),
    (543, "Refund 0.00, exchange 0.38"),
    (1042, "Refund 3192.30, exchange 1077.78"),
    (1464, "Refund 5160.56, exchange 11870.97"),
]:
    assert answer("quote", *crowds.draw(seed))[-1] == totals, seed
