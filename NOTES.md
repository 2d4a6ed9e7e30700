# Notes

## Open questions for the owner
- **What should happen to a visit that's too hard to decide exactly?** Today the search goes on until it ends or memory runs out, which can take as few as 20 items (see README.md). Entering them in parts can refund less. It could instead refuse such a visit, or give the best plan that it finds in a few seconds and say so, which bends rule 2.
- **What is the store's policy?** SPEC.md gives no windows or terms, so they are settings. The defaults in README.md are a guess.
- **What is "most favorable" when items compete for purchases?** The visit is judged as a whole: the most money refunded, and then the most value exchanged. So a refund of 30.00 beats an exchange worth 50.00. One item can also lose so that another gains. A faulty cream may be taken back for nothing as the free one, to refund a dearer soap. And if one purchase has to explain two creams, the one that the customer would rather exchange gets nothing. The alternative is to settle faulty items first, or items in the order that they're entered.
- **May a customer pay to keep a gift that no longer qualifies?** Today nothing is ever deducted from a refund. The gift comes back, or else the item is only exchanged. So a gift that's been used up rules out those refunds for good.
- **Can what a paid item is exchanged for be returned?** An exchange uses up the purchased unit. What the customer picks is unknown to the history, so it gets nothing, even if it's faulty. The store could record it as a sale, but then it can be refunded, which gets around whatever ruled out the first refund, a gift included.
- **Should suggestions go further?** Today they always ask for a sealed product, even where the policy would take an opened one, and they can miss something that helps an item only by moving another to a different purchase. Finding more would make quotes slower.
- **Can one receipt be entered for two customers?** Each history stands alone, so today it can, and then its units can be returned once from each. Stopping that takes a record for the whole store.
- **Is an allergic reaction a fault?** The only reasons are `unwanted` and `faulty`, and the clerk chooses.

## Rules that must always hold
1. No purchased unit is ever returned twice.
2. When several purchases could explain my items, I get the most favorable ones.
3. A return that I report as faulty is never refused merely because I opened the package.
4. Nobody gets a remedy that the policy forbids, or more money back than they paid.
5. Nobody keeps a free gift after changing their mind about the spending that earned it.
6. If I'm told that bringing something else would earn a better remedy, then it does.

## Other rules
- An item that no purchase in the history explains gets nothing, even if it's faulty. A purchase that's dated after the visit explains nothing.
- Products, receipts and slips are compared exactly as they're written.
- Between plans of equal value, the customer keeps the most gifts, then the most faulty items get a remedy, then the most remedies are allowed (a refund allows an exchange too, so it counts as two), and then the oldest purchases are used. So an item that cost nothing still gets its remedy. Among identical items, the first that was entered does best.
- A piece that came back on an earlier visit counts toward its set with the remedy that it got then. So once a piece is exchanged, even a faulty one, the rest can't be refunded as a whole set.
- A gift's minimum is measured against its whole purchase, less the refunds of unwanted items on any visit. Several gifts can be earned by the same spending.
- A gift is taken back only if a refund needs that, and only if it's faulty or in a condition that the policy would refund. A faulty gift that still qualifies is exchanged, and an unwanted one gets nothing.
- A faulty gift is exchanged like for like. Its replacement is added to the same purchase, with the same minimum and windows. A history doesn't gain one for an exchange that was saved without it.
- A set or a gift isn't given as a reason against a refund if the pieces or the gift are on the counter and fit to go back, unless they're being refunded otherwise or make up another whole set.
- Suggestions are for a better kind of remedy, and not for a larger amount of the same kind. Each is about one item, so two items may each need their own copy of a missing piece. Identical items can trade places, and the same suggestion goes to only as many of them as it would help. They take turns at the alternatives.
- The search for suggestions stops after a fixed amount of work, which usually takes a few seconds. The decision then says so. Its remedies are still exact and its suggestions still work, but one may be missing or ask for more than it needs.
- A saved history is refused if one of its gifts has a price, or is still held and doesn't qualify.
- A slip's name can be used once for each customer, so entering a return again can't pay twice. A return that takes nothing isn't recorded.
