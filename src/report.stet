// Words a decision, a payment, a cancellation or a history for the clerk.
import printf
import unicode
import ./advice/extras { Extra }
import ./advice/suggestions { Suggestion }
import ./counter { Decision, GiftCheck, Verdict }
import ./history { Cancellation, History, Payment }
import ./policy { Condition, Item, Name, Remedy }
import ./purchase { Role, Unit }

pub fn of_decision(items: [Item], decision: Decision) -> Text {
  var lines = List<Text>()
  for at, verdict in decision.verdicts {
    item = items[at]
    lines.push("{at + 1}. {item.product} ({item.condition}, {item.reason}): {offer(verdict)}")
    lines.push("   {why(verdict)}")
    if verdict.dearer_exchange is some(dearer) {
      lines.push(
        "   As an exchange it would be worth {dearer.value}, from receipt {dearer.receipt}."
      )
    }

    for suggestion in verdict.suggestions {
      lines.push("   {advice_line(suggestion)}")
      if suggestion.lowers_value is some(lowered) {
        lines.push(
          "   That would lower the value of what's here from {lowered.from} to {lowered.to}."
        )
      }
    }
  }

  if decision.is_advice_cut_short {
    lines.push("There were too many things to try, so bringing something else may help too.")
  }

  for gift in decision.gifts { lines.push(gift_line(gift)) }
  lines.push("Refund {decision.total(:refund)}, exchange {decision.total(:exchange)}")
  printable(lines)
}

fn printable(lines: [Text]) -> Text {
  lines.map(line => printf.replace_control_chars(line) + "\n").join("")
}

fn offer(verdict: Verdict) -> Text {
  matched = verdict.matched else return "nothing"
  if matched.outcome is :given_back { return "to be given back" }
  if verdict.best() is :exchange and verdict.value == 0 { return "exchange, like for like" }
  whole = "{verdict.remedies().map(remedy => remedy.name).join(" or ")}, {verdict.value}"
  if verdict.stays_credit == 0 { return whole }
  "{whole}, of which {verdict.stays_credit} stays credit"
}

fn why(verdict: Verdict) -> Text {
  match verdict.explanation {
    :never_bought => "No purchase of it was found."
    :all_returned => "Every one that was bought has been returned, or is part of this return."
    :bought(receipt, []) => "From receipt {receipt}."
    :bought(receipt, obstacles) => {
      denial = if verdict.matched is none { "Refused" } else { "No refund" }
      "From receipt {receipt}. {denial}, as {listed(obstacles.map(obstacle => "{obstacle.message}"))}."
    }
  }
}

fn advice_line(suggestion: Suggestion) -> Text {
  phrases = suggestion.bring.map(extra => extra_phrase(extra, suggestion.conditions))
  "For {with_article(suggestion.remedy)}, bring {listed(phrases)}."
}

table with_article(remedy: Remedy) -> Str {
  :refund   => "a refund"
  :exchange => "an exchange"
  :nothing  => "nothing"
}

fn extra_phrase(extra: Extra, conditions: Map<Name, List<Condition>>) -> Text {
  match extra {
    :receipt(receipt) => "receipt {receipt}"
    :piece(product) => "the set's {product} ({any_of(conditions[product])})"
    :gift(product) => "the free {product} ({any_of(conditions[product])})"
    :spare(product) => "another {product} ({any_of(conditions[product])})"
  }
}

fn any_of(conditions: [Condition]) -> Text {
  listed(conditions.map(condition => "{condition}"), "or")
}

fn gift_line(gift: GiftCheck) -> Text {
  status = if gift.still_qualifies() { "still qualifies" } else { "no longer qualifies" }
  "The free {gift.product} from receipt {gift.unit.receipt} {status}: "
    + "it needs {gift.minimum_spend}, and {gift.spend} counts."
}

// As in "a, b and c".
fn listed(phrases: [Text], conjunction: Str = "and") -> Text {
  if phrases.size < 2 { return phrases.join("") }
  last = phrases.size - 1
  "{phrases[..last].join(", ")} {conjunction} {phrases[last]}"
}

pub fn of_payment(payment: Payment) -> Text {
  Payment { credit_used, to_pay, credit_left } = payment
  "Credit used {credit_used}, to pay {to_pay}, credit left {credit_left}\n"
}

pub fn of_cancellation(slip: Str, totals: Cancellation) -> Text {
  Cancellation { take_back, credit_withdrawn } = totals
  printable(["Cancelled {slip}: take back {take_back}, credit withdrawn {credit_withdrawn}"])
}

pub fn of_history(past: History) -> Text {
  var rows: List<List<Text>> = [
    ["Receipt", "Date", "Product", "Paid", "Credit", "Sold as", "Status"],
  ]
  for receipt, bought in past.purchases {
    for unit in bought.units {
      rows.push([
        receipt,
        "{bought.date}",
        unit.product,
        "{unit.paid}",
        if unit.credit > 0 { "{unit.credit}" } else { "" },
        sold_as(unit.role),
        status(unit),
      ])
    }
  }

  // The column for credit is left out if it would be blank.
  var alignments: List<unicode.Align> = [:left, :left, :left, :right, :right]
  credit_column = 4
  if rows[1..].all(row => row[credit_column].is_empty()) {
    for edit row in rows { _ = row.remove(credit_column) }
    _ = alignments.remove(credit_column)
  }

  balances = past.credits
    .filter((_, credit) => credit.left > 0)
    .map((slip, credit) => "Slip {slip} has {credit.left} of credit left.")
  unicode.format_table(rows, alignments) + printable(balances)
}

fn sold_as(role: Role) -> Text {
  match role {
    :single => "single"
    :piece(set) => "set {set}"
    :gift(minimum) => "gift at {minimum}"
  }
}

fn status(unit: Unit) -> Text {
  past = unit.returned else return "kept"
  "{past.outcome.name.replace("_", " ")} on {past.date}, slip {past.slip}"
}
