// `quote` decides a visit, and `accept` also records it.
import time
import ./advice
import ./advice/extras { with_extras }
import ./advice/promises
import ./advice/suggestions { Suggestion }
import ./books { cents_out_of_pocket, cents_unclaimed, credited_by, refunded_by }
import ./exchanges { DearerExchange }
import ./explain { Explanation }
import ./fairness { honors_faults, is_fair }
import ./gift_proof
import ./history { Entry, History, UnitId, has_same_dates, is_marked, is_replaced, stands_for }
import ./ledger { cents_of }
import ./plan { Case, Match, Plan, Visit }
import ./policy { Item, Name, Policy, Remedy }
import ./purchase { Money, Outcome, Price, Return }
import ./search
import ./work { TooHard }

// There's a verdict for each item, in order, and a check for each gift of the purchases involved.
pub data Decision {
  verdicts: List<Verdict>,
  gifts: List<GiftCheck>,
  is_advice_cut_short: Bool,  // Advice may then be missing, or ask for more than it needs.
}

pub data Verdict {
  matched: Match?,      // This is none if the customer keeps the item.
  value: Price,         // What it's refunded or exchanged for.
  stays_credit: Price,  // The part of a refund's value that goes on the slip, and isn't money.
  explanation: Explanation,
  dearer_exchange: DearerExchange?,  // What it would get in place of its refund, if that's more.
  suggestions: List<Suggestion>,
}

// `spend` is what counts toward the gift after this return.
pub data GiftCheck { unit: UnitId, product: Name, minimum_spend: Price, spend: Money }

pub fn GiftCheck.still_qualifies(self) -> Bool { @spend >= @minimum_spend }

pub fn Verdict.best(self) -> Remedy { @matched?.outcome.remedy else :nothing }

// The remedies that are allowed, best first. `accept` gives the first.
pub fn Verdict.remedies(self) -> List<Remedy> {
  claim result.has(:refund) == (@matched?.outcome == :refunded)
  claim result.has(:exchange) == (@matched?.outcome is some(:refunded | :exchanged))

  match @best() {
    :refund => [:refund, :exchange]
    :exchange => [:exchange]
    :nothing => []
  }
}

// The refund total is paid in money, and the exchange total is put on the slip.
pub fn Decision.total(self, remedy: Remedy) -> Money {
  claim if remedy is :refund {
    result.units == cents_with(@verdicts, :refunded) - cents_staying_credit(@verdicts)
  }

  claim if remedy is :exchange {
    result.units == cents_with(@verdicts, :exchanged) + cents_staying_credit(@verdicts)
  }

  var total: Money = 0
  for verdict in @verdicts {
    if verdict.best() == remedy { total += verdict.value }
    if remedy is :refund { total -= verdict.stays_credit }
    if remedy is :exchange { total += verdict.stays_credit }
  }

  total
}

spec fn cents_with(verdicts: [Verdict], outcome: Outcome) -> Int {
  verdicts.sum(verdict => if verdict.matched?.outcome == outcome { verdict.value.units } else { 0 })
}

spec fn cents_staying_credit(verdicts: [Verdict]) -> Int {
  verdicts.sum(verdict => verdict.stays_credit.units)
}

// Ignoring a mistyped receipt would quietly cost the customer a refund.
pub data UnknownReceipt { receipt: Text }

pub UnknownReceipt is Shown {
  fn text(self) -> Text { "receipt {@receipt} isn't in this customer's history" }
}

pub fn quote(terms: Policy, past: History, visit: Visit) -> Decision {
  claim (fails UnknownReceipt(_)) == visit.receipts.any(receipt => not past.purchases.has(receipt))
  claim if succeeds { is_accounted_for(past, visit.items, result.verdicts) }
  claim if succeeds { is_fair(terms, past, visit, matches_of(result)) }
  claim if succeeds { honors_faults(terms, past, visit, matches_of(result)) }

  decision = decide(terms, past, judged(visit))
  spec matches = matches_of(decision)
  spec items = judged(visit).items

  // Spending depends on each item's reason, and not on its condition.
  prove every receipt, bought in past.purchases {
    fairness.cents_left(bought, receipt, visit.items, matches)
      == fairness.cents_left(bought, receipt, items, matches)
  }

  decision
}

fn judged(visit: Visit) -> Visit { Visit { ..visit, items: visit.items.map(as_judged) } }

// Nothing past this point can see whether a faulty item was opened.
fn as_judged(item: Item) -> Item {
  if item.reason is :faulty { Item { ..item, condition: :sealed } } else { item }
}

pub proof fn opening_a_faulty_item_changes_nothing(
  terms: Policy,
  past: History,
  a: Visit,
  b: Visit,
) {
  require a.date == b.date, a.receipts == b.receipts, a.items.size == b.items.size
  require every at, item in a.items {
    b.items[at] == item
      or (item.reason is :faulty
        and b.items[at] == Item { ..item, condition: b.items[at].condition })
  }

  claim if quote(terms, past, a) returns first { quote(terms, past, b) == first }
  claim if quote(terms, past, a) fails TooHard(_) { quote(terms, past, b) fails TooHard(_) }
}

// A customer who brings just a faulty item, which they paid for and report in time, is refunded.
pub proof fn a_lone_fault_is_refunded(terms: Policy, past: History, visit: Visit, id: UnitId) {
  require past.gifts_qualify(), visit.items.size == 1

  spec item = visit.items[0]

  require item.reason is :faulty, not item.prefers_exchange
  require past.unit(id) is some(unit)
    and unit.product == item.product
    and unit.returned is none
    and unit.role is not :gift(_)
  require past.purchases.get(id.receipt) is some(bought)
    and bought.date <= visit.date
    and time.days_between(bought.date, visit.date) <= terms.faulty_days

  claim if quote(terms, past, visit) returns decision {
    decision.verdicts[0].matched?.outcome == :refunded
  }

  if quote(terms, past, visit) returns decision {
    matches = matches_of(decision)
    prove fairness.honors_fault(terms, past, visit, matches, item, matches[0])
    if matches[0] is some(matched) {
      prove fairness.is_fair_match(terms, past, visit, matches, item, matched)
      own = past.purchases[matched.unit.receipt]
      prove fairness.cents_left(own, matched.unit.receipt, visit.items, matches)
        == purchase.cents_spent(own)
    }
  }
}

// A customer who follows a suggestion that day gets its remedy for that item, or an identical one,
// and isn't refused as too hard.
pub proof fn a_suggestion_earns_its_remedy(
  terms: Policy,
  past: History,
  visit: Visit,
  at: Size,
  suggestion: Suggestion,
) {
  require at < visit.items.size

  spec items = visit.items.map(as_judged)

  claim if quote(terms, past, visit) returns first {
    if first.verdicts[at].suggestions.has(suggestion) {
      if quote(terms, past, with_extras(visit, suggestion.bring)) returns second {
        promises.count_with(items, matches_of(second), items[at], suggestion.remedy)
          > promises.count_with(items, matches_of(first), items[at], suggestion.remedy)
      }
    }
  }

  claim if quote(terms, past, visit) returns first {
    if first.verdicts[at].suggestions.has(suggestion) {
      quote(terms, past, with_extras(visit, suggestion.bring)) never fails TooHard(_)
    }
  }

  prove judged(with_extras(visit, suggestion.bring)) == with_extras(judged(visit), suggestion.bring)
}

// A suggestion says that it lowers the value just when the next quote would give the same items
// less in all, and its figures are those of the two quotes.
pub proof fn a_suggestion_says_what_it_costs(
  terms: Policy,
  past: History,
  visit: Visit,
  at: Size,
  suggestion: Suggestion,
) {
  require at < visit.items.size

  claim if quote(terms, past, visit) returns first {
    if first.verdicts[at].suggestions.has(suggestion) {
      if quote(terms, past, with_extras(visit, suggestion.bring)) returns second {
        now = first.verdicts.sum(verdict => verdict.value.units)
        then = second.verdicts[..visit.items.size].sum(verdict => verdict.value.units)
        match suggestion.lowers_value {
          some(lowered) => then < now and lowered.from.units == now and lowered.to.units == then
          none => then >= now
        }
      }
    }
  }

  prove judged(with_extras(visit, suggestion.bring)) == with_extras(judged(visit), suggestion.bring)

  if with_extras(visit, suggestion.bring) returns followed
      and quote(terms, past, visit) returns first
      and quote(terms, past, followed) returns second
      and first.verdicts[at].suggestions.has(suggestion) {
    case = Case { policy: terms, history: past, visit: judged(visit) }
    values_add_up(case, visit.items, first)
    values_add_up(case, followed.items, second)
    prove promises.tells_of(
      suggestion.lowers_value,
      promises.cents_here(case, matches_of(first)),
      promises.cents_here(case, matches_of(second)),
    )
  }
}

// The values in a decision's first verdicts are the prices of the units that they take.
proof fn values_add_up(case: Case, items: [Item], decision: Decision) {
  require is_accounted_for(case.history, items, decision.verdicts)
  require case.visit.items.size <= items.size

  claim decision.verdicts[..case.visit.items.size].sum(verdict => verdict.value.units)
    == promises.cents_here(case, matches_of(decision))
}

// A customer who takes up a dearer exchange that day gets it, at no cost to their other items, and
// isn't refused as too hard.
pub proof fn a_dearer_exchange_is_given(terms: Policy, past: History, visit: Visit, at: Size) {
  require at < visit.items.size

  spec marked = exchanges.preferring_exchange(visit, at)

  claim if quote(terms, past, visit) returns first {
    if first.verdicts[at].dearer_exchange is some(offer) {
      if quote(terms, past, marked) returns second {
        exchanges.is_kept(past, visit.items, matches_of(first), matches_of(second), at, offer)
      }
    }
  }

  claim if quote(terms, past, visit) returns first {
    if first.verdicts[at].dearer_exchange is not none {
      quote(terms, past, marked) never fails TooHard(_)
    }
  }

  prove judged(marked) == exchanges.preferring_exchange(judged(visit), at)
}

// Each item that's taken is a unit of its product that the customer held, and is valued at what was
// paid for it. No two are the same unit. A change of mind leaves its credit part as credit.
spec fn is_accounted_for(past: History, items: [Item], verdicts: [Verdict]) -> Bool {
  verdicts.size == items.size and every at, verdict in verdicts {
    if verdict.matched is some(matched) {
      is_change_of_mind = matched.outcome is :refunded and items[at].reason is :unwanted
      past.unit(matched.unit) is some(unit)
        and unit.returned is none
        and unit.product == items[at].product
        and verdict.value == unit.paid
        and verdict.stays_credit == (if is_change_of_mind { unit.credit } else { 0 })
        and every earlier in 0..at { verdicts[earlier].matched?.unit != matched.unit }
    } else {
      verdict.value == 0 and verdict.stays_credit == 0
    }
  }
}

spec fn matches_of(decision: Decision) -> [Match?] {
  decision.verdicts.map(verdict => verdict.matched)
}

// Whether a decision is the search's plan, with advice that the search has borne out.
spec fn is_as_searched(case: Case, decision: Decision) -> Bool {
  search.plan_if_found(case) is some(best)
    and matches_of(decision) == best.matches
    and every at, verdict in decision.verdicts {
      every suggestion in verdict.suggestions {
        promises.works(case, best, at, suggestion)
          and promises.is_warning_for(case, best, suggestion.bring, suggestion.lowers_value)
      }
    }
    and every at, verdict in decision.verdicts {
      if verdict.dearer_exchange is some(offer) { exchanges.works(case, best, at, offer) }
    }
}

fn decide(terms: Policy, past: History, visit: Visit) -> Decision {
  claim (fails UnknownReceipt(_)) == visit.receipts.any(receipt => not past.purchases.has(receipt))
  claim if fails TooHard(_) {
    search.best_plan(Case { policy: terms, history: past, visit }) fails
  }

  claim if succeeds { is_accounted_for(past, visit.items, result.verdicts) }
  claim if succeeds { is_fair(terms, past, visit, matches_of(result)) }
  claim if succeeds { honors_faults(terms, past, visit, matches_of(result)) }
  claim if succeeds {
    is_as_searched(Case { policy: terms, history: past, visit }, result)
  }

  if visit.receipts.first_where(shown => not past.purchases.has(shown)) is some(receipt) {
    fail UnknownReceipt { receipt }
  }

  case = Case { policy: terms, history: past, visit }
  found = search.run(case)
  best = found.plan
  if not case.allows(best) { panic("the search only proposes plans that are allowed") }
  if not case.honors_faults(best) { panic("the best plan leaves no fault without its remedy") }

  explanations = explain.explain(case, best)
  share = work.share_for_advice(case, found.spent)
  advised = advice.advise(case, best, share)
  dearer = exchanges.find(case, best, share / 2.0)
  Decision {
    verdicts: List.filled_by(visit.items.size, at => Verdict {
      matched: best.matches[at],
      value: case.value(best, at),
      stays_credit: case.stays_credit(best, at),
      explanation: explanations[at],
      dearer_exchange: dearer.offers[at],
      suggestions: advised.suggestions[at],
    }),
    gifts: check_gifts(case, best),
    is_advice_cut_short: advised.is_cut_short or dearer.is_cut_short,
  }
}

fn check_gifts(case: Case, best: Plan) -> List<GiftCheck> {
  var checks = List<GiftCheck>()
  for receipt in Set.of(best.matches.filter_map(entry => entry?.unit.receipt)) {
    spend = case.spend_after(best, receipt)
    for index, unit in case.purchase(receipt).units {
      minimum_spend = unit.minimum_spend() else continue
      checks.push(GiftCheck {
        unit: UnitId { receipt, index },
        product: unit.product,
        minimum_spend,
        spend,
      })
    }
  }

  checks
}

// Gives each item its best remedy, and records that. `slip` names this return, so that entering it
// again can't use up more units.
pub fn accept(terms: Policy, edit past: History, visit: Visit, slip: Name) -> Decision {
  // It gives what was quoted, unless the quote is refused or the slip has been used.
  claim fails == (quote(terms, old past, visit) fails or (old past).has_slip(slip))
  claim (fails TooHard(_)) == (quote(terms, old past, visit) fails TooHard(_))
  claim if succeeds { result == quote(terms, old past, visit) }
  claim if succeeds { is_accounted_for(old past, visit.items, result.verdicts) }
  claim if succeeds { is_fair(terms, old past, visit, matches_of(result)) }
  claim if succeeds { honors_faults(terms, old past, visit, matches_of(result)) }

  // Each unit that's taken is recorded with its item's reason and its verdict's outcome.
  claim if succeeds {
    every at, verdict in result.verdicts {
      if verdict.matched is some(matched) {
        is_marked(old past, past, matched.unit, Return {
          slip,
          date: visit.date,
          reason: visit.items[at].reason,
          outcome: matched.outcome,
        })
      }
    }
  }

  // The slip gains the exchange total, and the history shows the refund total as paid out.
  claim if succeeds {
    cents_of(past.credits, slip)
        == cents_of((old past).credits, slip) + result.total(:exchange).units
      and cents_out_of_pocket(past.purchases)
        == cents_out_of_pocket((old past).purchases) - result.total(:refund).units
  }

  // No other credit is made or lost.
  claim every other: Text {
    other == slip or past.credits.get(other) == (old past).credits.get(other)
  }

  claim cents_unclaimed(past) == cents_unclaimed(old past)

  // So entering it again can't pay twice.
  claim if succeeds and result.verdicts.any(verdict => verdict.matched is not none) {
    past.has_slip(slip)
  }

  // No return, or series of them, leaves the customer with a gift that doesn't qualify.
  claim if (old past).gifts_qualify() { past.gifts_qualify() }

  // That covers the replacement for a faulty gift, which the history shows as held.
  claim if succeeds {
    every verdict in result.verdicts {
      if verdict.matched is some(matched) and is_replaced(old past, matched.unit, matched.outcome) {
        any added: UnitId { stands_for(old past, past, added, matched.unit) }
      }
    }
  }

  // Nothing else changes.
  claim if succeeds {
    every id: UnitId {
      past.unit(id) == (old past).unit(id) or any verdict in result.verdicts {
        verdict.matched is some(matched)
          and (id == matched.unit
            or (is_replaced(old past, matched.unit, matched.outcome)
              and stands_for(old past, past, id, matched.unit)))
      }
    }
  }

  claim every id: UnitId {
    if (old past).has_returned(id) { past.has_returned(id) }
  }

  claim has_same_dates(past, old past)
  claim if fails { identical(past, old past) }

  spec before = past
  decision = quote(terms, past, visit)
  entries = entries_for(visit.items, decision.verdicts)
  past.record(slip, visit.date, entries, terms.broken_set)
  prove if before.gifts_qualify() {
    past.gifts_qualify() and gift_proof.replacements_are_earned(before, past, matches_of(decision))
  } by {
    gift_proof.gifts_still_qualify(terms, before, past, visit, slip, matches_of(decision))
  }

  past.replace_gifts(entries)
  decision
}

spec fn is_entry_for(entry: Entry, item: Item, verdict: Verdict) -> Bool {
  verdict.matched is some(matched)
    and entry == (Entry { unit: matched.unit, reason: item.reason, outcome: matched.outcome })
}

fn entries_for(items: [Item], verdicts: [Verdict]) -> List<Entry> {
  require items.size == verdicts.size
  claim every at, verdict in verdicts {
    verdict.matched is none or any entry in result { is_entry_for(entry, items[at], verdict) }
  }

  claim every entry in result {
    any verdict in verdicts {
      verdict.matched == (Match { unit: entry.unit, outcome: entry.outcome })
    }
  }

  claim if takes_each_once(verdicts) {
    every at, entry in result {
      every earlier in 0..at { result[earlier].unit != entry.unit }
    }
  }

  claim every past: History {
    if is_accounted_for(past, items, verdicts) { add_up_alike(past, result, verdicts) }
  }

  var entries = List<Entry>()
  for at, verdict in verdicts {
    invariant every past: History {
      if is_accounted_for(past, items, verdicts) { add_up_alike(past, entries, verdicts[..at]) }
    }

    matched = verdict.matched else continue
    entries.push(Entry { unit: matched.unit, reason: items[at].reason, outcome: matched.outcome })
  }

  entries
}

// Whether the entries pay the money and the credit that the verdicts offer.
spec fn add_up_alike(past: History, entries: [Entry], verdicts: [Verdict]) -> Bool {
  entries.sum(entry => refunded_by(past, entry))
      == cents_with(verdicts, :refunded) - cents_staying_credit(verdicts)
    and entries.sum(entry => credited_by(past, entry))
      == cents_with(verdicts, :exchanged) + cents_staying_credit(verdicts)
}

spec fn takes_each_once(verdicts: [Verdict]) -> Bool {
  every at, verdict in verdicts {
    verdict.matched is none
      or every earlier in 0..at { verdicts[earlier].matched?.unit != verdict.matched?.unit }
  }
}
