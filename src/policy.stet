// The store's return policy: what one item may get, once it's known which purchase it came from.
import json { Json }

// From worst to best.
pub type Remedy = nothing | exchange | refund

pub fn Remedy.beats(self, other: Remedy) -> Bool { Int(self) > Int(other) }

pub fn better(a: Remedy, b: Remedy) -> Remedy {
  if a.beats(b) { a } else { b }
}

pub fn worse(a: Remedy, b: Remedy) -> Remedy {
  if a.beats(b) { b } else { a }
}

pub type Condition = sealed | opened | used
pub type Reason = unwanted | faulty
pub type Name = Text where not it.is_blank(), "can't be blank"

// One thing on the counter. Each piece of a set is an item, and so is a free gift.
pub data Item {
  product: Name,
  condition: Condition,
  reason: Reason,
  prefers_exchange: Bool = false,
}

pub type Days = Int where it >= 0

// A window includes its last day. A Remedy here is the best that an unwanted item gets in that
// case.
pub data Policy {
  refund_days: Days = 30,
  exchange_days: Days = 60,
  faulty_days: Days = 365,
  opened: Remedy = :exchange,
  used: Remedy = :nothing,
  no_receipt: Remedy = :exchange,
  broken_set: Remedy = :exchange,
}
  where refund_days <= exchange_days <= faulty_days,
    "needs refund_days <= exchange_days <= faulty_days"

pub Policy is Json

// What the policy needs to know about the purchased unit that an item is taken to be.
pub data Facts {
  age: Days,
  has_receipt: Bool,
  is_gift: Bool = false,
  rest_of_set: Remedy? = none,  // The worst that any other piece of its set gets.
  gift_needs_it: Bool = false,  // Without its money, a gift that's kept wouldn't qualify.
  is_all_credit: Bool = false,  // Credit paid for all of it, or all of its set if it's a piece.
}

pub table Obstacle | message: Str {
  too_late         | "it was bought too long ago"
  opened           | "it has been opened"
  used             | "it has been used"
  no_receipt       | "there's no receipt"
  broken_set       | "it would break up a set"
  gift_kept        | "a free gift would no longer qualify"
  free_gift        | "it was a free gift"
  paid_with_credit | "it was paid for with credit"
  prefers_exchange | "the customer prefers an exchange"
}

// All that stands between the item and this remedy.
pub fn Policy.obstacles(self, remedy: Remedy, item: Item, facts: Facts) -> List<Obstacle> {
  Obstacle.all.filter(obstacle => remedy.beats(@ceiling(obstacle, item, facts)))
}

pub fn Policy.allows(self, remedy: Remedy, item: Item, facts: Facts) -> Bool {
  // A fault that's reported in time earns an exchange, and a refund if the item was paid for.
  claim if item.reason is :faulty and facts.age <= @faulty_days {
    result == (remedy is not :refund or not (facts.is_gift or item.prefers_exchange))
  }

  // So does a sealed item with its receipt, if no set, gift or credit is involved.
  claim if item.condition is :sealed and not item.prefers_exchange and facts.age <= @refund_days {
    if facts == (Facts { age: facts.age, has_receipt: true }) { result }
  }

  // Nothing is taken after the last window, and no money is paid for a gift.
  claim if facts.age > @faulty_days { result == (remedy is :nothing) }
  claim if facts.is_gift and remedy is :refund { not result }

  not Obstacle.all.any(obstacle => remedy.beats(@ceiling(obstacle, item, facts)))
}

// The best remedy for an unwanted item in this condition.
pub fn Policy.best_when(self, condition: Condition) -> Remedy {
  match condition {
    :sealed => :refund
    :opened => @opened
    :used => @used
  }
}

// A gift counts as given back only in a condition that a paid item could be refunded in.
pub fn Policy.takes_gift_back(self, item: Item) -> Bool {
  if item.prefers_exchange { return false }
  item.reason is :faulty or @best_when(item.condition) is :refund
}

// The best remedy that this one obstacle leaves, which is a refund if it doesn't apply.
fn Policy.ceiling(self, obstacle: Obstacle, item: Item, facts: Facts) -> Remedy {
  is_unwanted = item.reason is :unwanted
  match obstacle {
    :too_late => @ceiling_at_age(facts.age, item.reason)
    :opened => if is_unwanted and item.condition is :opened { @opened } else { :refund }
    :used => if is_unwanted and item.condition is :used { @used } else { :refund }
    :no_receipt => if is_unwanted and not facts.has_receipt { @no_receipt } else { :refund }
    :broken_set => {
      if is_unwanted and facts.rest_of_set is some(rest) {
        better(rest, @broken_set)
      } else {
        :refund
      }
    }
    :gift_kept => if is_unwanted and facts.gift_needs_it { :exchange } else { :refund }
    :free_gift => if not facts.is_gift {
      :refund
    } else if is_unwanted {
      :nothing
    } else {
      :exchange
    }
    :paid_with_credit => if is_unwanted and facts.is_all_credit { :exchange } else { :refund }
    :prefers_exchange => if item.prefers_exchange { :exchange } else { :refund }
  }
}

fn Policy.ceiling_at_age(self, age: Days, reason: Reason) -> Remedy {
  match reason {
    :faulty if age <= @faulty_days => :refund
    :unwanted if age <= @refund_days => :refund
    :unwanted if age <= @exchange_days => :exchange
    :faulty | :unwanted => :nothing
  }
}

pub proof fn reporting_a_fault_never_hurts(
  policy: Policy,
  remedy: Remedy,
  item: Item,
  facts: Facts,
) {
  claim if policy.allows(remedy, item, facts) {
    policy.allows(remedy, Item { ..item, reason: :faulty }, facts)
  }
}

pub proof fn a_refund_may_be_taken_as_an_exchange(policy: Policy, item: Item, facts: Facts) {
  claim if policy.allows(:refund, item, facts) { policy.allows(:exchange, item, facts) }
}
