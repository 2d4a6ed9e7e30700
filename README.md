# Beauty Counter Returns

A library, with a small command, that decides whether returned cosmetics earn a refund, an exchange or nothing. It matches the items to the most favorable purchases in the customer's history, applies the store's policy, checks any free gifts, and says what else the customer could bring for a better remedy.

## Try it

    stet build
    tmp/main buy tmp/ann.json examples/sale.json
    tmp/main quote tmp/ann.json examples/visit.json

Ann has brought an opened cream and half a gift set, with no receipt:

    1. night cream (opened, unwanted): exchange, 48.00
       From receipt R-100. No refund, as it has been opened, there's no receipt and a free gift would no longer qualify.
    2. cleanser (sealed, unwanted): exchange, 15.00
       From receipt R-100. No refund, as there's no receipt and it would break up a set.
       For a refund, bring receipt R-100, the set's serum (sealed) and the free tote (sealed).
    The free tote from receipt R-100 still qualifies: it needs 75.00, and 108.00 counts.
    Refund 0.00, exchange 63.00

A quote changes nothing. She comes back with the rest, and the clerk records the return:

    tmp/main accept tmp/ann.json examples/second_visit.json --slip S-1
    tmp/main show tmp/ann.json

Each customer has one history file, which the first `buy` creates. The command exits with 0 when it has an answer, even if that's "nothing"; 1 for a repeated receipt or slip, an unknown receipt or a gift that wasn't earned; 2 for a bad file or command line; and 3 if the work was done but the output was lost.

## What to enter

**A sale** (examples/sale.json) has `items`, `sets` and `gifts`. A price is what was paid for one, up to 1,000,000,000. An item or a set may have a `quantity`, up to 1,000. A set's price is shared among its pieces by their `worth`, which is 1 if it's left out.

**A visit** (examples/second_visit.json) lists the `receipts` that the customer shows, and each thing on the counter, including set pieces and gifts. A `condition` is `sealed`, `opened` or `used`, and a `reason` is `unwanted` or `faulty`. `accept` gives each item its best remedy, so add `"prefers_exchange": true` to one that the customer would rather exchange, and quote again.

**The policy** is a JSON object that's given by `--policy FILE`, with any of these settings:

| Setting | Default | Meaning |
|-|-|-|
| `refund_days` | 30 | The last day after the sale on which an unwanted item is refunded |
| `exchange_days` | 60 | The last on which it's exchanged. At least `refund_days` |
| `faulty_days` | 365 | The last for a faulty item. At least `exchange_days` |
| `opened` | `"exchange"` | The best remedy for an unwanted item that's been opened |
| `used` | `"nothing"` | The same for one that's been used |
| `no_receipt` | `"exchange"` | The same for one without its receipt |
| `broken_set` | `"exchange"` | The same for a piece of a set, unless all its other pieces get more too |

Within its window, a faulty item that was paid for is refunded whatever its condition, receipt, set or gift. An unwanted one isn't refunded if that would take its purchase below a gift's `minimum_spend`, unless the gift is given back.

## The library

It's all of src/ but main.stet, and it uses no files and no clock. src/counter.stet is the way in:

    var past = History.new()
    past.add_sale(sale)
    offer = counter.quote(Policy {}, past, visit)
    done = counter.accept(Policy {}, edit past, visit, "S-1")

A decision has a verdict for each item, with its `remedies()`, `value`, `explanation` and `suggestions`, and a check of each gift. `to_json` and `History.from_json` save and load a history.

The search is exact. Twenty items against 10,000 purchases take about 0.1 s. Its worst case is exponential: 16 different products that are each on two recent receipts, with both gifts kept, took 5 s and 700 MB. Enter a visit like that in parts.

## What's proved, checked and tested

**Proved,** for calls that return:
- A unit that's recorded as returned stays so, and can't be recorded again. `counter.accept` records every unit that it takes, and changes nothing if it fails.
- Whether a faulty item was sealed, opened or used makes no difference to any part of a quote.
- For an item with a given purchase, the policy allows a fault that's reported in time an exchange, and a refund unless it's a gift or the customer prefers an exchange. Reporting a fault never allows less. It never allows a refund for a gift, or any remedy after the last window.
- The shares of a set's price add up to that price.

**Checked on every call:** each item that's taken is a different unit, of the same product, that the customer bought and still holds, and the policy allows its remedy, sets and gifts included. Given that check, it's proved that each item is valued at what was paid for its unit.

**Only tested:**
- That the customer gets the most favorable purchases, and that sets, gifts and the other settings are applied as described here. Thousands of small random histories are compared with a model that tries every plan.
- That a suggestion earns its remedy and asks for nothing needless. Each is tried before it's offered, but one that involves several purchases at once may be missed.
- The explanations, the totals, the saved file and the command, including clerks who work at the same time, crashes and power cuts.
