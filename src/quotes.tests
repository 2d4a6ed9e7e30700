// Quotes a visit as the clerk would see it, for the tests that read what's printed.
import ./counter
import ./history { History }
import ./plan { Visit }
import ./policy { Item, Policy }
import ./report
import ./samples { date_of }

// A visit at which the customer shows every receipt.
pub fn with_receipts(past: History, items: [Item], days_ago: Int = 0) -> Visit {
  Visit { date: date_of(days_ago), receipts: past.purchases.keys(), items }
}

pub fn quoted(
  past: History,
  items: [Item],
  terms: Policy = Policy {},
  days_ago: Int = 0,
  has_receipts: Bool = true,
) -> Text {
  var visit = with_receipts(past, items, days_ago)
  if not has_receipts { visit.receipts.clear() }
  report.of_decision(items, counter.quote(terms, past, visit))
}

// The last line of a decision.
pub fn totals_in(decision: Str) -> Text { decision.lines().last() else panic("there are totals") }
