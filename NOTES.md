# Notes

## Rules that must always hold
1. No purchased unit is ever returned twice.
2. When several purchases could explain my items, I get the most favorable ones, or else a refusal that changes nothing. Within README.md's limits, either comes in about ten seconds.
3. A return that I report as faulty is never refused merely because I opened the package. That makes no difference even to whether my visit is too hard.
4. Nobody gets a remedy that the policy forbids, or more money back than they paid, however many exchanges lie between. Changing my mind never turns credit into money or a free gift.
5. Nobody keeps a free gift after changing their mind about the spending that earned it.
6. If I do as a suggestion or an exchange line says, I get what it promised, and my visit isn't then refused as too hard. If a suggestion lowers the value of what I've brought, I'm told so first, with the right figures.
7. I'm never asked to bring something needless, unless I'm told that the advice was cut short.
8. Each cent of my credit is spent once at most, even at two tills at once, and none is lost.
9. A cancellation happens whole and once, or changes nothing, even at two tills at once. It leaves every other return and every sale as it was recorded, so cancelling the return that I've just entered leaves my history as it was before.

## Other rules

### Deciding a visit
- An item that no purchase in the history explains gets nothing, even if it's faulty. A purchase that's dated after the visit explains nothing.
- Products, receipts and slips are compared exactly as they're written.
- Each history stands alone, so the till must give each receipt to one customer.
- An allergic reaction is entered as faulty.
- A visit is judged as a whole: the most money refunded, and then the most value exchanged. So one item can lose so that another gains, as when a faulty cream is taken back as the free one to refund a dearer soap.
- Between plans of equal value, the customer keeps the most gifts, then the most faulty items get a remedy, then the most remedies are allowed (a refund allows an exchange too, so it counts as two), and then the oldest purchases are used, however they were paid for. So an item that cost nothing still gets its remedy. Among identical items, the first that was entered does best.
- A piece that came back on an earlier visit counts toward its set with the remedy that it got then. So once a piece is exchanged, even a faulty one, the rest can't be refunded as a whole set.
- A set or a gift isn't given as a reason against a refund if the pieces or the gift are on the counter and fit to go back, unless they're being refunded otherwise or make up another whole set.
- A return that takes nothing isn't recorded, and leaves its slip unused.

### Gifts
- A gift's minimum is measured against the money parts of its whole purchase, less the money refunded for unwanted items on any visit. Several gifts can be earned by the same spending.
- A gift is taken back only if a refund needs that, and only if it's faulty or in a condition that the policy would refund. Nobody can pay to keep one, so a gift that's been used up rules out the refunds that need it back.
- An unwanted gift that still qualifies gets nothing, and a faulty one is exchanged like for like. Its replacement is added to the same purchase, with the same minimum and windows.

### Credit
- Each slip that a sale lists is checked, even if the sale doesn't need it. A repeated receipt is reported before a bad slip. An empty list of slips is the same as none.
- If money paid for any of a set, each piece may be refunded, and suggested for a refund, even for no money. An item or a set that cost nothing wasn't paid for with credit.

### Advice
- Suggestions are for a better kind of remedy, and not for a larger amount of the same kind. Each is about one item, so two items may each need their own copy of a missing piece. Of those that differ only in order, an item gets only the first.
- Identical items can trade places, and the same suggestion goes to only as many of them as it would help. They take turns at the alternatives. So a thing isn't needless if the rest would help only the identical items that were told to bring it.
- Each product in a suggestion lists the conditions in which the policy would take it for that remedy. If the suggestion might not work in every mix of those, or there are too many mixes to try, the product lists only "sealed". A gift lists those in which it would be taken back.
- A refunded item is told what it would be worth as an exchange if, with it alone marked as preferring one, that's more than its whole value now and no other item gets a worse remedy, a lower value or less money. Giving back an unwanted gift doesn't count as worse.

### Saved histories
- A saved history is refused if one of its gifts has a price, or is still held and doesn't qualify. It's also refused if a unit's credit part is more than its price, if a slip holds more than it was given, or if the credit that's spent and left comes to more than was given.
- Returns that were saved before there was cancelling have no order or policy on record. Their identical gifts are taken to have been replaced in the order that they're listed. Their broken sets are taken to have been exchanged, unless that set shows otherwise, by a piece that wasn't refunded or an unwanted one on the slip that's being cancelled.
- If a gift's exchange was saved without a replacement, the history doesn't gain one. Cancelling it takes none off, unless an identical gift of that sale can't be told from one.
