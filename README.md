# Beauty Counter Returns

This is a library, with a small command, that decides whether returned cosmetics earn a refund, an exchange or nothing. A clerk enters what's on the counter. The program finds the purchases that those things could have come from, applies the store's policy, and checks whether any free gift still qualifies. It also says what else the customer could bring for a better remedy.

It makes three promises:
1. No purchased unit is ever returned twice.
2. When several purchases could explain an item, the customer gets the most favorable one.
3. A return that's reported as faulty is never refused merely because the package was opened.

The first and the third are proved, and the second is only tested. [What's proved and what's tested](#whats-proved-and-whats-tested) says more, and [Limits](#limits) says what the program can't do.

## Deciding a return

Each customer has one history file, which their first `buy` creates. Ann bought a night cream and a gift set, and got a free tote. She brings back the opened cream and half of the set, with no receipt. These commands build the program, record her purchase and quote her return:

    stet build
    tmp/main buy tmp/ann.json examples/sale.json
    tmp/main quote tmp/ann.json examples/visit.json

The quote gives each item's remedy, and the reason for it:

    1. night cream (opened, unwanted): exchange, 48.00
       From receipt R-100. No refund, as it has been opened, there's no receipt and a free gift would no longer qualify.
    2. cleanser (sealed, unwanted): exchange, 15.00
       From receipt R-100. No refund, as there's no receipt and it would break up a set.
       For a refund, bring receipt R-100, the set's serum (sealed) and the free tote (sealed).
    The free tote from receipt R-100 still qualifies: it needs 75.00, and 108.00 counts.
    Refund 0.00, exchange 63.00

A quote changes nothing. Ann comes back with the rest, and the clerk records the return on a slip. A slip's name can be used only once for each customer, so entering a return again can't pay twice:

    tmp/main accept tmp/ann.json examples/second_visit.json --slip S-1
    tmp/main show tmp/ann.json

The return ends "Refund 60.00, exchange 48.00", since the night cream was opened. `show` then lists all that she has bought and returned.

The command exits with one of these codes:

| Code | Meaning |
|-|-|
| 0 | It has an answer, even if that's "nothing". |
| 1 | It refused a repeated receipt or slip, an unknown receipt, a slip that can't be spent or cancelled, a gift that wasn't earned, or a visit that's too hard. |
| 2 | A file or the command line was bad. |
| 3 | The work was done, but the output was lost. |

## What to enter

**A sale** has a `receipt`, a `date`, and any `items`, `sets` and `gifts`, as in examples/sale.json. A `price` is what was paid for one, and an item or a set may have a `quantity`. A set's price is shared among its `pieces` by their `worth`, which is 1 if it's left out. A gift has the `minimum_spend` that earns it.

**A visit** has a `date`, the `receipts` that the customer shows, and the `items` on the counter, as in examples/second_visit.json. Each piece of a set is an item, and so is a gift. An item's `condition` is `sealed`, `opened` or `used`, and its `reason` is `unwanted` or `faulty`. `accept` gives each item its best remedy, so add `"prefers_exchange": true` to one that the customer would rather exchange, and quote again.

**The policy** is a JSON object that's given by `--policy FILE`. It may have any of these settings:

| Setting | Default | Meaning |
|-|-|-|
| `refund_days` | 30 | The last day after the sale on which an unwanted item is refunded |
| `exchange_days` | 60 | The last on which it's exchanged. At least `refund_days` |
| `faulty_days` | 365 | The last for a faulty item. At least `exchange_days` |
| `opened` | `"exchange"` | The best remedy for an unwanted item that's been opened |
| `used` | `"nothing"` | The same for one that's been used |
| `no_receipt` | `"exchange"` | The same for one without its receipt |
| `broken_set` | `"exchange"` | The same for a piece of a set, unless all its other pieces get more too |

Within its window, a faulty item that was paid for is refunded whatever its condition, receipt, set or gift. An unwanted one isn't refunded if that would take the money spent on its purchase below a gift's minimum, unless the gift is given back.

## The advice in a quote

To follow a suggestion, enter what it asks for after the other items. Each product may be in any of the conditions that are listed for it, as in "the set's serum (sealed or opened)".

A refund can be worth less than the exchange that it replaces. The quote says so if following a suggestion, with its products sealed, would lower the whole value of the items that are now on the counter:

    1. cream (sealed, unwanted): exchange, 80.00
       From receipt A. No refund, as it was bought too long ago.
       For a refund, bring the set's soap (sealed).
       That would lower the value of what's here from 80.00 to 10.00.

It also says when a refunded item would be worth more as an exchange:

    1. cream (sealed, unwanted): refund or exchange, 30.00
       From receipt A.
       As an exchange it would be worth 48.00, from receipt B.

## Spending an exchange

A return's exchange total goes on its slip as credit, which doesn't expire. Ann has 48.00 on slip S-1, and takes a day cream at 55.00. That's entered as a sale that has `"slips": ["S-1"]`:

    tmp/main buy tmp/ann.json examples/exchange_sale.json

It tells the clerk to take 7.00 from her:

    Credit used 48.00, to pay 7.00, credit left 0.00

A sale draws on its slips in the order that it lists them. Credit pays for each unit in full before the next, items before sets, and only the money counts toward a gift. The sale is refused, and spends nothing, if a slip is unknown, is listed twice, is dated after the sale or has nothing left.

If Ann exchanged the day cream, or it turned out faulty, it would be worth all 55.00, and a fault is refunded in money. But she changes her mind, and brings it back sealed:

    tmp/main accept tmp/ann.json examples/third_visit.json --slip S-2

She gets her 7.00 back, and the 48.00 goes on slip S-2:

    1. day cream (sealed, unwanted): refund or exchange, 55.00, of which 48.00 stays credit
       From receipt R-101.
    Refund 7.00, exchange 48.00

Had credit paid for all of it, she could only have exchanged it. For a piece, that applies only if credit paid for its whole set.

## Putting a mistake right

Bea has made the same purchase, and her night cream is faulty. The clerk enters it as unwanted, so the return ends "Refund 0.00, exchange 48.00". Cancelling takes the whole return out, even days later, and even if others have followed it:

    tmp/main buy tmp/bea.json examples/sale.json
    tmp/main accept tmp/bea.json examples/mistaken_visit.json --slip S-1
    tmp/main cancel tmp/bea.json --slip S-1

It prints the return's totals, so that the clerk can put the till right:

    Cancelled S-1: take back 0.00, credit withdrawn 48.00

The return leaves no trace. Its units are held again on their old terms, any replacement gift that it gave is taken off, and the slip's name is free. The corrected return ends "Refund 48.00, exchange 0.00":

    tmp/main accept tmp/bea.json examples/corrected_visit.json --slip S-1

A cancellation is refused, and changes nothing, in these cases:
- The slip is unknown, or has been cancelled already.
- Any of its credit has been spent, even on something that has since come back.
- The replacement gift that it gave has come back on another slip.
- It gave a gift back, and another refund has left too little spending for that gift.
- Another slip's piece got more than its policy gave a broken set, because this slip had part of that set.

In the last three cases, cancel the other slip first, and then enter both again.

## The library

Add this folder to a project with `stet add DIR shop/returns`. The library uses no files and no clock, and returns.stet lists all that it offers.

    import shop/returns { History, Policy, Sale }

    var past = History.new()
    past.add_sale(sale)
    offer = returns.quote(Policy {}, past, visit)
    done = returns.accept(Policy {}, edit past, visit, "S-1")
    paid = past.add_sale(Sale { receipt: "R-101", date, items, slips: ["S-1"] })

A decision has a verdict for each item, and a check of each gift. Its `total(:refund)` is money, and its `total(:exchange)` is credit. A verdict has the item's `remedies()`, its whole `value`, the part of a refund that `stays_credit`, its `explanation`, its `suggestions` and any `dearer_exchange`. A suggestion has the `conditions` for each of its products, and if it `lowers_value`, that has the figures `from` and `to`.

`add_sale` returns the `credit_used`, what's left `to_pay`, and the `credit_left` on the listed slips. `past.credit_left(slip)` is what one slip holds, and a unit's `credit` is the part of its price that credit paid.

`past.cancel(slip)` returns the money to `take_back` and the `credit_withdrawn`, or fails with `slip_unknown` or `not_cancellable`. Taking off a replacement gift changes the `UnitId` of any later one in its purchase.

`to_json` and `History.from_json` save and load a history.

## What's proved and what's tested

The proofs are about the library's calls on one history, and say nothing of a call that panics. The search for the best plan isn't proved. Its plan is checked on every call, and one that failed would end the call with a panic before anything was recorded.

### The three promises

1. **It's proved that no unit is returned twice.** A unit that's recorded as returned keeps that record, and can't be recorded again, until its slip is cancelled.
2. **It's only tested that the customer gets the most favorable purchases.** Thousands of small random histories are compared with a model that tries every plan, and settles ties as NOTES.md says. Larger ones have to do equally well when they're shuffled.
3. **It's proved that opening a faulty item changes nothing.** Its condition makes no difference to any part of a quote, or to whether the visit is too hard.

### Also proved

**Returns.** `accept` gives just what a quote would, and records just that. It fails only if the quote would or the slip has been used, and then it changes nothing. A quote fails only if a receipt is unknown or the visit is too hard. A decision's totals are the sums of its verdicts. For the same item from the same purchase, the policy never allows less if it's reported as faulty. Wherever it allows a refund, it allows an exchange.

**Sales and credit.** A sale is refused, and changes nothing, just when its receipt is repeated, a slip can't be spent or a gift isn't earned. Its units' prices add up to what it cost, and it uses as much credit as it can, in the order that's given above. No credit is spent twice or lost. The money refunded and the credit that's left never add up to more than the money paid, and a saved history is only opened if that's true of it.

**Cancelling.** A cancellation reports what the slip gave, and only happens if all its credit is still there. The slip's units are then held again, every gift that's held qualifies, and every sale and other return is as it was. But if the slip exchanged a gift, how many of that gift are then held is only tested. It's refused if an unwanted piece of the same set, on another slip, got more than a broken set would. That's proved only where the history has the other return's `broken_set` setting on record. A refusal changes nothing.

**Advice.** A customer who follows one suggestion that day, with the same items and its products sealed, gets its remedy for that item or an identical one. Its `lowers_value` is set just when the value would fall, and has the right figures. A customer who takes up one dearer exchange that day gets that value, and no other item does worse. Neither is then refused as too hard. Advice is tried before it's offered, and the proof is that the next quote agrees with that trial.

### Checked on every call

It's proved that a plan which passes the check has all of these. src/fairness.stet states the policy for that proof, apart from the code. Another project can't record a return without the check.
- Each item that's taken is a different unit of its product, which the customer had bought by then and still holds. It's valued at that unit's price.
- Its remedy is one that the policy allows. No gift is refunded, and a change of mind turns no credit into money.
- Each gift that the customer keeps still qualifies, after any series of sales and returns.
- A fault that's reported in time gets a remedy, if the customer holds a unit that no other item is taken to be. That's a refund if the unit was paid for, unless they prefer an exchange. The one exception is an item that's given back as a gift that no longer qualifies.

### Only tested

- The search's plan always passes that check, and no item, visit or cancellation is refused needlessly, within the limits below.
- Visits end within the time and memory that are given below. The scripts in test/ draw visits of every shape and size, and slow/any_visit.py draws more.
- No suggestion or dearer exchange is missed, and no suggestion asks for more than it needs, within the limits below. A suggestion works in each condition that it lists, and for all the identical items that it's made to.
- A sale becomes the right units, with the right share for each piece. An exchanged gift has exactly one replacement, and a slip's credit has its return's date.
- Cancelling the return that was just entered leaves the history as it was, byte for byte. A return's order and `broken_set` setting are saved when cancelling needs them. Thousands of random series are compared with a till that remembers each return.
- The explanations, the printed lines, the saved file and the command are right. Those tests include clerks who work at the same time, crashes and power cuts.

## Limits

### Size

A price can be up to 1,000,000,000, and a quantity up to 1,000.

Every visit ends in the exact decision or a refusal, within about ten seconds and 1 GB. That covers a history of up to 10,000 purchases and 100,000 units, and a visit of up to a million items. Names may be of any length, as long as the history stays under about 100 MB and the visit under 300 MB. Twenty items against 10,000 purchases usually take about a second, and so do 1,000 of one product in mixed conditions, if no gift or set is at stake.

### Visits that are too hard

The library refuses such a visit by failing with `TooHard`, and the command by exiting with 1. Nothing is recorded, and the slip stays unused. Work is counted and not timed, so a visit is refused on every machine or on none. It can often be entered in parts, but that may refund less.
- Gifts or sets may tie too many items together. With a gift at stake, 72 of one product in four conditions are decided, and 80 are refused. So are 24 different products that are each on two receipts with gifts, though 18 are decided. Hundreds of pieces of identical sets can be too many as well.
- A small visit can be too hard if hundreds of purchases with gifts could explain its items. Showing just one receipt then helps, and entering the visit in parts doesn't.
- A visit may be too large. That takes thousands of items, or around a thousand if tens of thousands of purchased units have to be looked through for each.
- Long names add to the work, though with 200 characters a visit still needs thousands of items to be refused. Any visit is refused if the history's names come to about 130 MB, counting a receipt's once for each unit.

### Advice

- The search for advice stops after a fixed amount of work, which usually takes a few seconds. That can happen in a large visit or to a customer who owns many sets, and comes sooner if a product's or a receipt's name has more than 24 bytes. The quote then says that there were too many things to try, and the library sets `is_advice_cut_short`. The remedies are still exact and the advice still works, but some may be missing, or may ask for more than it needs.
- A suggestion that helps only by way of another item may be missed, as when it completes another set to free a unit.
- Identical items may be told "the free tote" and "the set's tote", though the one tote at home helps only one of them.
- The line about a lower value goes by sealed products. Bringing one opened, where that's listed, may give other figures.

### Entering and cancelling

- A visit's date is trusted, even if it's before one that's already recorded.
- Where broken sets get nothing, marking only one piece as preferring an exchange can get it nothing. Mark the whole set.
- Part of a return can't be cancelled, and nor can a sale.
- Repeating a `cancel` after the corrected return is entered on the same slip cancels that one.
- A gift that a mistake cost on a later slip stays lost until that slip is cancelled and entered again.

### Files and older programs

- A history that's reached by a hard link splits in two when it's saved.
- Update every till together. An older program may refuse to open a history that has credit, or in which pieces or gifts of one purchase came back on several slips.
- An exchange that was saved before there was credit was settled by hand. It gives no credit, and can't be cancelled.
- Cancelling a return that was saved before there was cancelling rests on guesses, which NOTES.md lists. They can refuse it needlessly, leave another piece with more than its policy gave, or take off a gift that was sold.
