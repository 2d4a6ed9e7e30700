# Reviews

## 2027-01-08, of c653948

One bug, in the bound on time. No wrong total, lost record or panic was seen, apart from the known gaps that are listed for the owner.

### What was tried
- About 5,600 random histories through the built command, with 44,000 returns, 11,000 cancellations and changing policies. Totals agreed with a separate model that tries every plan, wherever that was small enough to run. Each return was cancelled on a copy, which came back byte for byte. 6,900 suggestions were followed.
- Two cancellations and two sales racing for one slip, 100 times. Exactly one won each time.
- Empty, cut and wrong files, links, a sale given as its own history, and a full disk for the output. Control characters in names, and the edges of prices and dates.
- Histories written by three earlier releases, and cancelled by this one.
- Small visits against 5 to 10,000 purchases that each have a gift or a set.

### Bug: a visit of two items can take over twice the promised ten seconds
The input is 10,000 purchases of a cream with a free tote. One cream and one tote come back, with every receipt shown:

    import json
    units = [{"product": "cream", "paid": 80, "role": "single"},
             {"product": "tote", "paid": 0, "role": {"gift": 75}}]
    sales = {f"R{n}": {"date": "2027-01-03", "units": units} for n in range(10_000)}
    items = [{"product": p, "condition": "sealed", "reason": "unwanted"} for p in ["cream", "tote"]]
    json.dump({"purchases": sales}, open("history.json", "w"))
    json.dump({"date": "2027-01-08", "receipts": list(sales), "items": items}, open("visit.json", "w"))

Then run `tmp/main quote history.json visit.json`, or `accept`.

**The right answer** is "Refund 80.00, exchange 0.00", or a refusal, within about ten seconds. README.md promises that for up to 10,000 purchases and 100,000 units, and rule 2 in NOTES.md says that a refusal is prompt.

**The program** took 18 to 28 seconds, over several runs on an idle machine, and then refused the visit as too hard. With 5,000 purchases it gave the refund after 12 seconds. On the same machine, most other visits that were too hard were refused in 2 to 4 seconds, and `show` read this history in 0.03. It takes a history near README.md's limit, so few customers would meet it.

### For the owner to decide
The first five are gaps that README.md or NOTES.md names. Each case was run.

1. **Repeating a cancellation takes out the corrected return.** A cream at 48.00 is exchanged on S-1, cancelled, and refunded on S-1. Running the same `cancel` again prints "take back 48.00", and leaves no trace of either return. Nor can the totals be seen again if a cancellation's output is lost. Should cancellations be kept on record?
2. **Spending any credit makes a mistake permanent.** A cream is wrongly exchanged for 48.00, and 1.00 of that buys a soap. The slip can't be cancelled, even once the soap has come back, so a customer who was owed money never gets it.
3. **Cancelling a return from the oldest histories can erase a gift that was sold.** A sale has two identical totes, and release 3e41a4a exchanged one as faulty, saving no replacement. After `cancel`, `show` lists one tote, with no warning. The sale had two.
4. **Sets that came back before there was cancelling are judged by the default policy.** A cleanser was refunded as faulty on S-1, and its set's serum came back unwanted on S-2. If broken sets got nothing, S-1 can be cancelled, and the opened serum keeps 30.00 of credit that the policy forbids. If they were refunded, S-1 is refused, though the sealed serum never needed it.
5. **A small visit can be too hard, and entering it in parts may not help.** A cream and its tote were refused against 500 purchases in 30 days, at prices from 80.00 to 90.00. So were a set of four and its tote, against 100. README.md's causes are many tied items or a very large visit. In parts, the cream is only exchanged and the tote gets nothing. Showing just one receipt gets a refund at once, but the refusal doesn't suggest that.
6. **What a mistake cost on a later slip stays lost, and `cancel` doesn't mention it.** A cream and a soap at 50.00 each earn a tote at 40.00. The cream is refunded by mistake on S-1, so the soap's refund on S-2 takes the tote. Once S-1 is cancelled, the customer has spent enough for the tote, and is still without it. The ticket leaves other returns as they are, so the clerk has to notice, and enter S-2 again.

README.md also says that an older program reads a history with credit, and drops the credit. Release c7bbb03, built today, refuses such a history and changes nothing, which is safer.

## 2027-01-08, second review, of 8a79271

Three minor bugs: two in suggestions, and one more in the bound on time. No wrong total, lost record or panic was seen. The code is the same as in the review above, and its bug is still there: that visit was refused after 19 seconds.

### What was tried
The review above looked at totals, cancelling and races. This one looked at the advice, the library and other kinds of large input.
- 28,600 small random visits through the built command, with varied policies, credit and earlier returns. 15,500 suggestions were followed in up to 30 mixes of their conditions, and all worked. They were also tried with things left out, and items that had none were tried with up to 80 choices of what was at home.
- 15,000 refunded items were quoted again as preferring an exchange. The line for a dearer exchange appeared just when it should, 704 times.
- The library, from another project: 30,000 random sales, returns and cancellations, with odd names. Refusals changed nothing, copies stayed separate, and every history came back the same from its JSON. Also the years 0 and 9999, and the longest windows.
- Repeated and unknown JSON keys, odd ways to write a price, a byte-order mark, `-` as a file, and a history's permissions after a save.
- About 25 large shapes: a set of 100,000 pieces, 100,000 gifts, a million items, 10,000 different suggestions and long product names. None took over 450 MB.

In the cases below, receipt A is five days old, every receipt is shown, items are sealed and unwanted, and the policy is the default, unless the case says otherwise.

### Bug 1: the only suggestion asks for three things, where one is enough
A has a soap at 20.00, a cream at 80.00 and a serum at 60.00. Its gifts are a second cream, with a minimum of 75.00, and a tote, with a minimum of 150.00. The soap alone is quoted.

**The right answer** is an exchange, with "For a refund, bring the free tote (sealed)." A quote for the soap and the tote does end "Refund 20.00, exchange 0.00", and she keeps both creams. README.md and NOTES.md let a suggestion ask for more than it needs only if the advice was cut short.

**The program** gives just this, and neither the command nor the library says that the advice was cut short:

    For a refund, bring the free cream (sealed), the free tote (sealed) and another cream (sealed).

If she does that, she gives up both creams. If she has opened either, she reads that the soap can't be refunded. Random visits showed needless things with sets too, where a product is in more than one.

### Bug 2: a suggestion is missed, within a single purchase
The policy is `{"broken_set": "refund"}`. A has a set at 60.00, of a cleanser worth 20 and a serum worth 40. Its gifts are a pouch, with a minimum of 20.00, and a tote, with a minimum of 60.00. The cleanser and the opened pouch are quoted.

**The right answer** for the cleanser is an exchange, with "For a refund, bring the free tote (sealed)." Adding the tote does get "Refund 20.00, exchange 0.00". SPEC.md promises anything else that could be brought for a better remedy. README.md and NOTES.md excuse only a suggestion that involves another purchase, or advice that was cut short.

**The program** gives the exchange with no suggestion, and doesn't say that the advice was cut short. With the pouch left off the counter, it does suggest the tote.

### Bug 3: long product names overrun the promised ten seconds

    import json
    name = lambda n: "x" * 195 + f"{n:05}"
    units = lambda k: [{"product": name((k * 10 + j) % 5000), "paid": 10, "role": "single"} for j in range(10)]
    sales = {f"R{k}": {"date": "2027-01-03", "units": units(k)} for k in range(10_000)}
    items = [{"product": name(6000 + j), "condition": "sealed", "reason": "faulty"} for j in range(2900)]
    json.dump({"purchases": sales}, open("history.json", "w"))
    json.dump({"date": "2027-01-08", "items": items}, open("visit.json", "w"))

Then run `tmp/main accept history.json visit.json --slip S`.

**The right answer** is "Refund 0.00, exchange 0.00", or a refusal, within about ten seconds. This is within README.md's limits, which set none on a name.

**The program** gave that answer after 18 to 19 seconds. It took 10.5 with names of 105 characters, and 5 with 60. A real customer is unlikely to meet this.

### For the owner to decide
Each case was run.

1. **Following a suggestion can leave the customer with far less.** A, forty days old here, has a cream at 80.00. B, five days old, has a set of a cream and a soap at 20.00. The cream alone is exchanged for 80.00, with "For a refund, bring the set's soap (sealed)." With the soap, the quote ends "Refund 20.00, exchange 0.00", and has no line for the exchange at 80.00. Money comes first, as the rules say. Should a suggestion say what it would pay?
2. **Choosing the exchange that's offered can get nothing.** `broken_set` is nothing. A has a cream at 80.00, and a set of a cream and a soap at 90.00. A cream and the soap each get "refund or exchange, 45.00". With the soap marked as preferring an exchange, it gets nothing, "as it would break up a set", and the cream is refunded at 80.00. That follows from judging a visit as a whole. Marking both gets 90.00 of credit, but nothing says so.
3. **A suggestion can be printed twice.** Two purchases have the same set of three, with its pieces listed in different orders. One piece is told to bring the other two, and is then told again in the other order.
4. **A history that's reached by a hard link splits in two.** After `accept`, the other name still shows the items as kept, and nothing warns of it. It matters only if tills share histories in that way.
