# Notes

## Open questions for the owner
- **What is the store's policy?** SPEC.md gives no windows or terms, so they are settings. The defaults in README.md are a guess.
- **What is "most favorable" when items compete for purchases?** The visit is judged as a whole: the most money refunded, and then the most value exchanged. So a refund of 30.00 beats an exchange worth 50.00.
- **May a customer pay to keep a gift that no longer qualifies?** Today nothing is ever deducted from a refund. The gift comes back, or else the item is only exchanged. So a gift that's been used up rules out those refunds for good.
- **Can the replacement from an exchange be returned?** An exchange uses up the purchased unit. The replacement is unknown to the history unless the store records it as a sale. For the same reason, a faulty gift that was exchanged holds back no refund on a later visit.
- **Is an allergic reaction a fault?** The only reasons are `unwanted` and `faulty`, and the clerk chooses.

## Rules that must always hold
1. No purchased unit is ever returned twice.
2. When several purchases could explain my items, I get the most favorable ones.
3. A return that I report as faulty is never refused merely because I opened the package.
4. Nobody gets a remedy that the policy forbids, or more money back than they paid.
5. Nobody keeps a free gift after changing their mind about the spending that earned it.
6. If I'm told that bringing something else would earn a better remedy, then it does.
