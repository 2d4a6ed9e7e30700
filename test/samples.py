"""Short ways to write the sales, visits and saved histories that the scripts use."""
import datetime
import itertools

TODAY = datetime.date(2027, 1, 8)

# All that a clerk can enter for an item: its condition, its reason and whether it prefers an exchange.
KINDS = list(itertools.product(["sealed", "opened", "used"], ["unwanted", "faulty"], [False, True]))


def date_of(days_ago):
    return str(TODAY - datetime.timedelta(days_ago))


def one(product, price, quantity=1):
    return {"product": product, "price": price, "quantity": quantity}


def set_of(products, price, quantity=1):
    return {"price": price, "pieces": [{"product": name} for name in products], "quantity": quantity}


def gift(product, minimum_spend):
    return {"product": product, "minimum_spend": minimum_spend}


def sale(receipt="R0", days_ago=0, **lines):
    return {"receipt": receipt, "date": date_of(days_ago), **lines}


def item(product, condition="sealed", reason="unwanted", prefers_exchange=False):
    entered = {"product": product, "condition": condition, "reason": reason}
    return entered | ({"prefers_exchange": True} if prefers_exchange else {})


MIXED_KOHL = [item("kohl"), item("kohl", "opened"), item("kohl", "used"), item("kohl", reason="faulty")]


def visit(items, receipts=()):
    return {"date": date_of(0), "receipts": list(receipts), "items": items}


def returned(slip, reason="unwanted", outcome="exchanged", days_ago=0):
    return {"slip": slip, "date": date_of(days_ago), "reason": reason, "outcome": outcome}


def unit(product, paid, role="single", returned=None):
    return {"product": product, "paid": paid, "role": role} | ({"returned": returned} if returned else {})


def purchase(units, days_ago=0):
    return {"date": date_of(days_ago), "units": units}


def credit(left, days_ago=0):
    return {"date": date_of(days_ago), "left": left}
