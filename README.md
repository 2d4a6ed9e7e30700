# Beauty Counter Returns

A library, with a small command, that decides whether returned cosmetics earn a refund, an exchange or nothing. It matches the items to the most favorable purchases in the customer's history, applies the store's policy, checks any free gifts, and says what else the customer could bring for a better remedy, or would get from a dearer exchange. An exchange becomes credit, which pays for what the customer takes. A return that was entered by mistake can be cancelled.

## Try it

    stet build
    tmp/main buy tmp/ann.json examples/sale.json
    tmp/main quote tmp/ann.json examples/visit.json

Ann has brought an opened cream and half a gift set, with no receipt:

    1. night cream (opened, unwanted): exchange, 48.00
       From receipt R-100. No refund, as it has been opened, there's no receipt and a free gift would no longer qualify.
    2. cleanser (sealed, unwanted): exchange, 15.00
       From receipt R-100. No refund, as there's no receipt and it would break up a set.
       For a refund, bring receipt R-100, the set's serum (sealed) and the free tote (sealed).
    The free tote from receipt R-100 still qualifies: it needs 75.00, and 108.00 counts.
    Refund 0.00, exchange 63.00

A quote changes nothing. She comes back with the rest, and the clerk records the return:

    tmp/main accept tmp/ann.json examples/second_visit.json --slip S-1
    tmp/main show tmp/ann.json

Each customer has one history file, which the first `buy` creates. The command exits with 0 when it has an answer, even if that's "nothing"; 1 for a repeated receipt or slip, an unknown receipt, a slip that can't be spent or cancelled, a gift that wasn't earned or a visit that's too hard; 2 for a bad file or command line; and 3 if the work was done but the output was lost.

## An exchange, from start to end

That return ended "Refund 60.00, exchange 48.00", since the night cream had been opened. The exchange total goes on the slip as credit, which doesn't expire, so `show` ends:

    Slip S-1 has 48.00 of credit left.

Ann takes a day cream at 55.00 instead. It's entered as a sale that has `"slips": ["S-1"]`:

    tmp/main buy tmp/ann.json examples/exchange_sale.json

The clerk takes 7.00 from her, and `show` now has 48.00 in a Credit column beside the day cream:

    Credit used 48.00, to pay 7.00, credit left 0.00

If the day cream turned out faulty, she'd be refunded all 55.00 in money. But she changes her mind, and brings it back sealed:

    tmp/main accept tmp/ann.json examples/third_visit.json --slip S-2

She gets her 7.00 back, and the 48.00 goes on slip S-2:

    1. day cream (sealed, unwanted): refund or exchange, 55.00, of which 48.00 stays credit
       From receipt R-101.
    Refund 7.00, exchange 48.00

Had credit paid for all of it, she could only have exchanged it. For a piece, that applies only if credit paid for its whole set.

Exchanges that were saved before there was credit were settled by hand, and give none. Update every till together: an older program can read a history with credit, but treats it all as money, and drops the credit when it saves.

## Putting a mistake right

Bea has made the same purchase, and her night cream is faulty. The clerk enters it as unwanted, so the return ends "Refund 0.00, exchange 48.00":

    tmp/main buy tmp/bea.json examples/sale.json
    tmp/main accept tmp/bea.json examples/mistaken_visit.json --slip S-1

Cancelling takes the whole return out, even days later, and even if others have followed it:

    tmp/main cancel tmp/bea.json --slip S-1

It prints the return's refund total and exchange total, so that the clerk can put the till right:

    Cancelled S-1: take back 0.00, credit withdrawn 48.00

The cream is held again, with its old windows, and the slip's name is free. The corrected return ends "Refund 48.00, exchange 0.00":

    tmp/main accept tmp/bea.json examples/corrected_visit.json --slip S-1

A slip is refused, and nothing changes, if:
- It's unknown, or has been cancelled already.
- Any of its credit has been spent, or its exchange was settled by hand before there was credit.
- The replacement gift that it gave has come back on another slip.
- It gave a gift back, and another refund has left too little spending for that gift.
- Another slip's piece got more than a broken set would, because this slip had part of that set.

In the last three cases, cancel the other slip first, and then enter both again. Part of a return can't be cancelled, and nor can a sale.

When pieces or gifts of one purchase come back on several slips, the history keeps the order of the later returns, and what a broken set got under each one's policy. The program from before there was cancelling refuses to open such a history, so update every till together. Any other history is saved as it was.

## What to enter

**A sale** (examples/sale.json) has `items`, `sets` and `gifts`. A price is what was paid for one, up to 1,000,000,000. An item or a set may have a `quantity`, up to 1,000. A set's price is shared among its pieces by their `worth`, which is 1 if it's left out.

A sale may list `slips`, and draws on them in that order until it's paid for or they're empty. Credit pays for each unit in full before the next, items before sets, and only the money counts toward a gift. The sale is refused, and spends nothing, if a slip is unknown, is listed twice, is dated after the sale or has nothing left.

**A visit** (examples/second_visit.json) lists the `receipts` that the customer shows, and each thing on the counter, including set pieces and gifts. A `condition` is `sealed`, `opened` or `used`, and a `reason` is `unwanted` or `faulty`. `accept` gives each item its best remedy, so add `"prefers_exchange": true` to one that the customer would rather exchange, and quote again. A quote says when that's worth more:

    1. cream (sealed, unwanted): refund or exchange, 30.00
       From receipt A.
       As an exchange it would be worth 48.00, from receipt B.

To follow a suggestion, add what it asks for after the other items. Each product may be in any of the conditions that are listed for it, as in "the set's serum (sealed or opened)".

A refund can be worth less than the exchange that it replaces. If following a suggestion, with its products sealed, would lower the whole value of the items that are now on the counter, the quote says so:

    1. cream (sealed, unwanted): exchange, 80.00
       From receipt A. No refund, as it was bought too long ago.
       For a refund, bring the set's soap (sealed).
       That would lower the value of what's here from 80.00 to 10.00.

**The policy** is a JSON object that's given by `--policy FILE`, with any of these settings:

| Setting | Default | Meaning |
|-|-|-|
| `refund_days` | 30 | The last day after the sale on which an unwanted item is refunded |
| `exchange_days` | 60 | The last on which it's exchanged. At least `refund_days` |
| `faulty_days` | 365 | The last for a faulty item. At least `exchange_days` |
| `opened` | `"exchange"` | The best remedy for an unwanted item that's been opened |
| `used` | `"nothing"` | The same for one that's been used |
| `no_receipt` | `"exchange"` | The same for one without its receipt |
| `broken_set` | `"exchange"` | The same for a piece of a set, unless all its other pieces get more too |

Within its window, a faulty item that was paid for is refunded whatever its condition, receipt, set or gift. An unwanted one isn't refunded if that would take the money spent on its purchase below a gift's `minimum_spend`, unless the gift is given back.

## The library

Add this folder to a project with `stet add DIR shop/returns`. The library uses no files and no clock, and returns.stet lists all that it offers:

    import shop/returns { History, Policy }

    var past = History.new()
    past.add_sale(sale)
    offer = returns.quote(Policy {}, past, visit)
    done = returns.accept(Policy {}, edit past, visit, "S-1")
    paid = past.add_sale(Sale { receipt: "R-101", date, items, slips: ["S-1"] })

`add_sale` returns the `credit_used`, what's left `to_pay`, and the `credit_left` on the listed slips. `past.credit_left(slip)` is what one slip holds, and a unit's `credit` is the part of its price that credit paid.

`past.cancel(slip)` returns the money to `take_back` and the `credit_withdrawn`, or fails with `slip_unknown` or `not_cancellable`. Taking off a replacement gift changes the `UnitId` of any later one in its purchase.

A decision's `total(:refund)` is money, and its `total(:exchange)` is credit. It has a verdict for each item, with its `remedies()`, its whole `value`, the part of a refund that `stays_credit`, its `explanation`, `suggestions` and any `dearer_exchange`, and a check of each gift. A suggestion has the `conditions` for each of its products, and if it `lowers_value`, that has the figures `from` and `to`. `is_advice_cut_short` says that there were too many things to try, which can happen in a large visit, to a customer who owns many sets, or sooner if some name is long. `to_json` and `History.from_json` save and load a history.

## Visits that are too hard

Every visit ends in the exact decision or a refusal, within about ten seconds and 1 GB. That covers a history of up to 10,000 purchases and 100,000 units, and a visit of up to a million items. Names may be of any length, as long as the history stays under about 100 MB and the visit under 300 MB. Beyond those, just reading and saving the files can take more.

The library refuses by failing with `TooHard`, and the command by exiting with 1. Nothing is recorded, and the slip stays unused. The visit can be entered in parts, but that may refund less. Work is counted and not timed, so a visit is refused on every machine or on none, and a quote and a return agree.

A visit may be refused if:
- **Gifts or sets tie many of its items together.** With a gift at stake, 72 of one product in four conditions are decided, and 80 are refused. So are 24 different products that are each on two receipts with gifts, though 18 are decided. Hundreds of pieces of identical sets can be too many as well, and so can a few items that hundreds of purchases with gifts could explain.
- **It's very large.** That takes thousands of items, or around a thousand if tens of thousands of purchased units have to be looked through for each.
- **Its names are very long.** With names of 200 characters, a visit still needs thousands of items to be refused. Any visit is refused if the history's names come to about 130 MB, counting a receipt's once for each unit.

Twenty items against 10,000 purchases usually take about a second, and so do 1,000 of one product in mixed conditions, if no gift or set is at stake.

## What's proved, checked and tested

The proofs are about the library's calls on one history, and say nothing of a call that panics. They don't show that a given visit is decided, or that a given slip can be cancelled. That those aren't refused needlessly is only tested.

**Proved:**
- A unit that's recorded as returned stays so, with the same record, and can't be recorded again, until its slip is cancelled.
- `accept` gives just what a quote would. It records each unit that it takes with the slip, the date, the item's reason and the verdict's outcome, adds the replacement for each gift that's exchanged, adds the exchange total to that slip's credit, and changes no other unit or credit. It fails just when the quote would, or a unit is already recorded with the slip, and then changes nothing. A quote fails only if a receipt is unknown or the visit is too hard.
- A sale is recorded unless its receipt is already there, one of its slips can't be spent, or its money doesn't earn one of its gifts. A sale that's refused changes nothing.
- A sale uses as much credit as it can. It draws on its slips in order, touches no others, and pays for its units in order. The slips lose just what the units' credit parts gain, and no slip goes below zero. So within one history, no credit is spent twice or lost.
- After a cancellation, the customer holds the slip's units again on their old terms, and no unit or credit is left under its name. Every sale, every other return and every other slip's credit is as it was, with one gap: if the slip exchanged a gift, how many of that gift are then held is only tested. A cancellation that's refused changes nothing.
- A cancellation reports the money and the credit that the slip gave, and only happens if all that credit is still on the slip. Every gift that's then held qualifies.
- A slip isn't cancelled if an unwanted piece of the same set, on another slip, got more than a broken set would. That's proved where the history has the other return's `broken_set` setting. That it's saved whenever it's needed is only tested, and returns from before there was cancelling don't have it.
- However many sales, returns and cancellations there are, the money refunded and the credit that's left never add up to more than the money paid. A saved history is only opened if that's true of what it records.
- A verdict's `remedies()` has a refund just when it's refunded, and an exchange when it's refunded or exchanged.
- The prices of a sale's units add up to what the sale cost, and a gift's is 0. A decision's refund and exchange totals are the sums of its verdicts, with what stays credit moved from the first to the second.
- Whether a faulty item was sealed, opened or used makes no difference to any part of a quote, or to whether it's refused as too hard.
- For the same item from the same purchase, the policy never allows less if it's reported as faulty. Wherever it allows a refund, it allows an exchange.
- A customer who follows one suggestion that day, bringing the same items and its products sealed, gets its remedy and isn't refused as too hard. The remedy may go to an identical item that didn't have it, and faulty items count as identical whatever their condition. Nothing is promised for the other items. Each suggestion is tried before it's offered, and the proof is that the next quote agrees with that trial.
- A suggestion's `lowers_value` is set just when following it that day, with its products sealed, gives the items that are now on the counter a lower value in all. Its figures are what the two quotes give them. The line that's printed for it is only tested.
- A customer who takes up one dearer exchange that day gets that value from that receipt, which is more than the refund's whole value. No other item gets a worse remedy, a lower value or less money, and they aren't refused as too hard. That's tried first in the same way.

**Checked on every call.** The search isn't proved, so its plan is checked, and a plan that failed would end the call with a panic before anything was recorded. It's proved that a quote or a return that passes has all of these. src/fairness.stet states the policy for those proofs, apart from the code. `History.record` and `replace_gifts` skip the checks, so other projects can't see them, and package.stet lets only src/counter.stet call them.
- Each item that's taken is a different unit, of the same product, that the customer had bought by then and still holds. It's valued at that unit's whole price. If it's refunded as unwanted, its credit part stays credit, and otherwise none does.
- Its best remedy is one that the policy allows: the windows, its condition, its receipt and the rest of its set included. No gift is refunded, and nor is an unwanted item or set that credit paid for in full.
- Each gift that the history shows the customer as holding still qualifies, after any series of sales and returns. It goes by the money that was paid, less what was refunded for unwanted items. That includes the replacement for a faulty gift.
- A fault that's reported in time gets a remedy, if the customer holds a unit that no other item is taken to be. That's a refund if the unit was paid for, unless they prefer an exchange. The one exception is an item that's given back as a gift that no longer qualifies.

**Only tested:**
- That the customer gets the most favorable purchases, with each tie settled as NOTES.md says. That includes that an unwanted item isn't refused needlessly, and that the search's plan always passes the checks above. Thousands of small random histories, with varied policies, days and credit, are compared with a model that tries every plan. Larger ones have to do equally well when they're shuffled.
- Which visits are too hard, and the bound on time and memory. test/any_visit.py draws visits of every shape and size, test/credit.py adds credit to them, test/long_names.py pads their names, and slow/any_visit.py draws more of each.
- That a suggestion works, and isn't too hard, in the other conditions that it lists, and that they're the ones that the policy takes.
- That each dearer exchange is mentioned, unless the advice was cut short.
- That a suggestion is made whenever some of a unit's receipt, set and gifts would earn more, and that no smaller selection of what it asks for would do, unless the advice was cut short. That it works for all the identical items that it's made to. One that helps only by way of another item may be missed.
- Which units a sale becomes, and each piece's share of its set. That an exchanged gift has exactly one replacement.
- That a slip's credit has its return's date, which refusal a bad slip gets, and that an exchange from before there was credit gives none.
- That cancelling the return that was just entered leaves the history as it was, byte for byte. That just the slip's own replacement gifts are taken off, and that no slip is refused needlessly. Either can go wrong for returns from before there was cancelling, as NOTES.md says. That a return's order and `broken_set` setting are saved when they're needed. Thousands of random series of sales, returns and cancellations are compared with a till that remembers each one, including series that began before there was cancelling. test/cancel.py tries the largest histories.
- The explanations, the gift checks that a decision lists, the saved file and the command, including clerks who work at the same time, tills that spend or cancel the same slip at once, crashes and power cuts.
