// Decides whether returned cosmetics earn a refund, an exchange or nothing. This is all that
// another project can use.

pub module

import ./src/advice/extras
import ./src/advice/suggestions
import ./src/advice/values
import ./src/counter
import ./src/exchanges
import ./src/explain
import ./src/history
import ./src/ledger
import ./src/plan
import ./src/policy
import ./src/purchase
import ./src/undo
import ./src/work

// The store's policy.
pub type Policy = policy.Policy
pub type Days = policy.Days
pub type Remedy = policy.Remedy
pub type Facts = policy.Facts

// A sale.
pub type Sale = purchase.Sale
pub type SoldItem = purchase.SoldItem
pub type SoldSet = purchase.SoldSet
pub type Pieces = purchase.Pieces
pub type Piece = purchase.Piece
pub type Gift = purchase.Gift
pub type Name = policy.Name
pub type Money = purchase.Money
pub type Price = purchase.Price
pub type Quantity = purchase.Quantity
pub type Worth = purchase.Worth
pub type Payment = history.Payment

// One customer's purchases, and what has come back from them.
pub type History = history.History
pub type Purchase = purchase.Purchase
pub type Unit = purchase.Unit
pub type UnitId = history.UnitId
pub type Role = purchase.Role
pub type Return = purchase.Return
pub type Outcome = purchase.Outcome
pub type Credit = ledger.Credit
pub type Balance = purchase.Balance
pub type Problem = history.Problem
pub type Cancellation = history.Cancellation
pub type Hindrance = undo.Hindrance

// What's on the counter.
pub type Visit = plan.Visit
pub type Item = policy.Item
pub type Condition = policy.Condition
pub type Reason = policy.Reason

// The answer.
pub type Decision = counter.Decision
pub type Verdict = counter.Verdict
pub type Match = plan.Match
pub type Explanation = explain.Explanation
pub type Obstacle = policy.Obstacle
pub type Suggestion = suggestions.Suggestion
pub type Extra = extras.Extra
pub type LoweredValue = values.LoweredValue
pub type DearerExchange = exchanges.DearerExchange
pub type GiftCheck = counter.GiftCheck
pub type UnknownReceipt = counter.UnknownReceipt
pub type TooHard = work.TooHard

// Decides a visit, and changes nothing.
pub fn quote(terms: Policy, past: History, visit: Visit) -> Decision
    fails UnknownReceipt | TooHard {
  claim same as counter.quote

  counter.quote(terms, past, visit)
}

// Gives each item its best remedy, and records that. `slip` names this return, and can't be reused.
pub fn accept(terms: Policy, edit past: History, visit: Visit, slip: Name) -> Decision
    fails UnknownReceipt | TooHard | Problem {
  claim same as counter.accept

  counter.accept(terms, edit past, visit, slip)
}
