#!/bin/sh
# Another project adds the library and uses it, and can't record a return that wasn't decided.
set -eu

stet new till tool empty > /dev/null
library=$(cd "$(dirname "$0")/.." && pwd)
cd till
stet add "$library" shop/returns

cat > src/main.stet <<'END'
import time { Date }
import shop/returns {
  Cancellation, Condition, History, Item, LoweredValue, Payment, Policy, Price, Reason, Sale,
  SoldItem, Visit,
}

const date = Date { year: 2027, month: 1, day: 8 }

fn creams(receipt: Str, prices: [Price]) -> Sale {
  Sale { receipt, date, items: prices.map(price => SoldItem { product: "cream", price }) }
}

fn visit(condition: Condition, reason: Reason) -> Visit {
  Visit { date, items: [Item { product: "cream", condition, reason }] }
}

fn with_cream(price: Price) -> History {
  var past = History.new()
  past.add_sale(creams("A", [price]))
  past
}

fn refund() {
  var past = with_cream(40)
  done = returns.accept(Policy {}, edit past, visit(:opened, :faulty), "S-1")
  again = returns.quote(Policy {}, History.from_json(past.to_json()), visit(:opened, :faulty))
  Console.print("refund {done.total(:refund)} {again.total(:refund)}")
}

fn exchange() {
  var past = with_cream(40)
  _ = returns.accept(Policy {}, edit past, visit(:opened, :unwanted), "S-1")
  held = past.credit_left("S-1")
  paid: Payment = past.add_sale(Sale { ..creams("X", [40, 40]), slips: ["S-1"] })
  Console.print("exchange {held} {paid.credit_used} {paid.to_pay} {paid.credit_left}")
}

fn mistake() {
  var past = with_cream(40)
  _ = returns.accept(Policy {}, edit past, visit(:opened, :unwanted), "S-1")
  undone: Cancellation = past.cancel("S-1")
  Console.print("mistake {undone.take_back} {undone.credit_withdrawn} {past.has_slip("S-1")}")
}

fn warning() {
  var past = with_cream(5)
  past.add_sale(creams("B", [90]))
  told = returns.quote(Policy {}, past, visit(:sealed, :unwanted)).verdicts[0].suggestions
  lowered: LoweredValue = told[0].lowers_value else return
  Console.print("warning {lowered.from} {lowered.to} {told[1].lowers_value is none}")
}

fn main() {
  refund()
  exchange()
  mistake()
  warning()
}
END
test "$(stet run src/main.stet)" = "refund 40.00 0.00
exchange 40.00 40.00 40.00 0.00
mistake 0.00 40.00 false
warning 90.00 5.00 true"

# Each of these calls would be right inside the library.
for call in 'record("S-1", date, [], :exchange)' 'replace_gifts([])'; do
  sed "s/^  var past = History.new()/&\\n  past.$call/" src/main.stet > src/misuse.stet
  if stet check src/misuse.stet > refusal 2>&1; then exit 1; fi
  grep -q "${call%%(*}.*internal" refusal
done
