#!/bin/sh
# Another project adds the library and uses it, and can't record a return that wasn't decided.
set -eu

stet new till tool empty > /dev/null
library=$(cd "$(dirname "$0")/.." && pwd)
cd till
stet add "$library" shop/returns

cat > src/main.stet <<'END'
import time { Date }
import shop/returns { History, Item, Policy, Sale, SoldItem, Visit }

fn main() {
  date = Date { year: 2027, month: 1, day: 8 }
  var past = History.new()
  past.add_sale(Sale { receipt: "A", date, items: [SoldItem { product: "cream", price: 40 }] })
  visit = Visit { date, items: [Item { product: "cream", condition: :opened, reason: :faulty }] }
  done = returns.accept(Policy {}, edit past, visit, "S-1")
  again = returns.quote(Policy {}, History.from_json(past.to_json()), visit)
  Console.print("{done.total(:refund)} {again.total(:refund)}")
}
END
test "$(stet run src/main.stet)" = "40.00 0.00"

cat > src/exchange.stet <<'END'
import time { Date }
import shop/returns { History, Item, Payment, Policy, Sale, SoldItem, Visit }

fn main() {
  date = Date { year: 2027, month: 1, day: 8 }
  items = [SoldItem { product: "cream", price: 40 }].list()
  var past = History.new()
  past.add_sale(Sale { receipt: "A", date, items })
  visit = Visit { date, items: [Item { product: "cream", condition: :opened, reason: :unwanted }] }
  _ = returns.accept(Policy {}, edit past, visit, "S-1")
  held = past.credit_left("S-1")
  paid: Payment = past.add_sale(Sale { receipt: "X", date, items: items + items, slips: ["S-1"] })
  Console.print("{held} {paid.credit_used} {paid.to_pay} {paid.credit_left}")
}
END
test "$(stet run src/exchange.stet)" = "40.00 40.00 40.00 0.00"

cat > src/mistake.stet <<'END'
import time { Date }
import shop/returns { Cancellation, History, Item, Policy, Sale, SoldItem, Visit }

fn main() {
  date = Date { year: 2027, month: 1, day: 8 }
  var past = History.new()
  past.add_sale(Sale { receipt: "A", date, items: [SoldItem { product: "cream", price: 40 }] })
  visit = Visit { date, items: [Item { product: "cream", condition: :opened, reason: :unwanted }] }
  _ = returns.accept(Policy {}, edit past, visit, "S-1")
  undone: Cancellation = past.cancel("S-1")
  Console.print("{undone.take_back} {undone.credit_withdrawn} {past.has_slip("S-1")}")
}
END
test "$(stet run src/mistake.stet)" = "0.00 40.00 false"

cat > src/warning.stet <<'END'
import time { Date }
import shop/returns { History, Item, LoweredValue, Policy, Sale, SoldItem, Visit }

fn main() {
  date = Date { year: 2027, month: 1, day: 8 }
  var past = History.new()
  past.add_sale(Sale { receipt: "A", date, items: [SoldItem { product: "cream", price: 5 }] })
  past.add_sale(Sale { receipt: "B", date, items: [SoldItem { product: "cream", price: 90 }] })
  visit = Visit { date, items: [Item { product: "cream", condition: :sealed, reason: :unwanted }] }
  told = returns.quote(Policy {}, past, visit).verdicts[0].suggestions
  lowered: LoweredValue = told[0].lowers_value else return
  Console.print("{lowered.from} {lowered.to} {told[1].lowers_value is none}")
}
END
test "$(stet run src/warning.stet)" = "90.00 5.00 true"

for call in 'record("S-1", date, [])' 'replace_gifts([])'; do
  sed "s/^  var past = .*/&\\n  past.$call/" src/main.stet > src/misuse.stet
  if stet check src/misuse.stet > refusal 2>&1; then exit 1; fi
  grep -q "${call%%(*}.*internal" refusal
done
