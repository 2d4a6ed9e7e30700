#!/usr/bin/env python3
"""Brings visits with long names to the built program, $PROGRAM, which has to answer promptly."""
import crowds
from driver import answer, save, save_visit
from samples import item, purchase, unit

crowds.expect_answers(range(24), has_long_names=True)

# None of these was bought, though each is named almost like all that were.
for length in [200, 600]:
    names = [f"{number:05}".rjust(length, "x") for number in range(8900)]
    units = [unit(name, 10) for name in names[:5000]] * 20
    purchases = {f"R{n}": purchase(units[n * 10:n * 10 + 10]) for n in range(10_000)}
    history = save("history", {"purchases": purchases})
    visit = save_visit([item(name, reason="faulty") for name in names[6000:]])
    lines = answer("accept", history, visit, "--slip", "S-1", seconds=10)
    assert lines[-1] == "Refund 0.00, exchange 0.00", lines[-1]
