# Reviews

## 2027-01-08, of c653948

One bug, in the bound on time. No wrong total, lost record or panic was seen, apart from the known gaps that are listed for the owner.

### What was tried
- About 5,600 random histories through the built command, with 44,000 returns, 11,000 cancellations and changing policies. Totals agreed with a separate model that tries every plan, wherever that was small enough to run. Each return was cancelled on a copy, which came back byte for byte. 6,900 suggestions were followed.
- Two cancellations and two sales racing for one slip, 100 times. Exactly one won each time.
- Empty, cut and wrong files, links, a sale given as its own history, and a full disk for the output. Control characters in names, and the edges of prices and dates.
- Histories written by three earlier releases, and cancelled by this one.
- Small visits against 5 to 10,000 purchases that each have a gift or a set.

### Bug: a visit of two items can take over twice the promised ten seconds
The input is 10,000 purchases of a cream with a free tote. One cream and one tote come back, with every receipt shown:

    import json
    units = [{"product": "cream", "paid": 80, "role": "single"},
             {"product": "tote", "paid": 0, "role": {"gift": 75}}]
    sales = {f"R{n}": {"date": "2027-01-03", "units": units} for n in range(10_000)}
    items = [{"product": p, "condition": "sealed", "reason": "unwanted"} for p in ["cream", "tote"]]
    json.dump({"purchases": sales}, open("history.json", "w"))
    json.dump({"date": "2027-01-08", "receipts": list(sales), "items": items}, open("visit.json", "w"))

Then run `tmp/main quote history.json visit.json`, or `accept`.

**The right answer** is "Refund 80.00, exchange 0.00", or a refusal, within about ten seconds. README.md promises that for up to 10,000 purchases and 100,000 units, and rule 2 in NOTES.md says that a refusal is prompt.

**The program** took 18 to 28 seconds, over several runs on an idle machine, and then refused the visit as too hard. With 5,000 purchases it gave the refund after 12 seconds. On the same machine, most other visits that were too hard were refused in 2 to 4 seconds, and `show` read this history in 0.03. It takes a history near README.md's limit, so few customers would meet it.

### For the owner to decide
The first five are gaps that README.md or NOTES.md names. Each case was run.

1. **Repeating a cancellation takes out the corrected return.** A cream at 48.00 is exchanged on S-1, cancelled, and refunded on S-1. Running the same `cancel` again prints "take back 48.00", and leaves no trace of either return. Nor can the totals be seen again if a cancellation's output is lost. Should cancellations be kept on record?
2. **Spending any credit makes a mistake permanent.** A cream is wrongly exchanged for 48.00, and 1.00 of that buys a soap. The slip can't be cancelled, even once the soap has come back, so a customer who was owed money never gets it.
3. **Cancelling a return from the oldest histories can erase a gift that was sold.** A sale has two identical totes, and release 3e41a4a exchanged one as faulty, saving no replacement. After `cancel`, `show` lists one tote, with no warning. The sale had two.
4. **Sets that came back before there was cancelling are judged by the default policy.** A cleanser was refunded as faulty on S-1, and its set's serum came back unwanted on S-2. If broken sets got nothing, S-1 can be cancelled, and the opened serum keeps 30.00 of credit that the policy forbids. If they were refunded, S-1 is refused, though the sealed serum never needed it.
5. **A small visit can be too hard, and entering it in parts may not help.** A cream and its tote were refused against 500 purchases in 30 days, at prices from 80.00 to 90.00. So were a set of four and its tote, against 100. README.md's causes are many tied items or a very large visit. In parts, the cream is only exchanged and the tote gets nothing. Showing just one receipt gets a refund at once, but the refusal doesn't suggest that.
6. **What a mistake cost on a later slip stays lost, and `cancel` doesn't mention it.** A cream and a soap at 50.00 each earn a tote at 40.00. The cream is refunded by mistake on S-1, so the soap's refund on S-2 takes the tote. Once S-1 is cancelled, the customer has spent enough for the tote, and is still without it. The ticket leaves other returns as they are, so the clerk has to notice, and enter S-2 again.

README.md also says that an older program reads a history with credit, and drops the credit. Release c7bbb03, built today, refuses such a history and changes nothing, which is safer.
