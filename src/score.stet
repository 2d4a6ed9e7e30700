// How favorable a plan is to the customer.
import ./policy { Days, Reason }
import ./purchase { Money, Outcome, Unit }

// Higher is better, and each field only settles ties in those above it.
pub data Score {
  refunded: Money = 0,
  exchanged: Money = 0,
  gifts: Int = 0,     // Each gift that's given back counts as -1.
  faults: Int = 0,    // Faulty items are taken before unwanted ones.
  remedies: Int = 0,  // This gets an item that cost nothing its remedy too.
  age: Int = 0,       // Using old purchases leaves the newer ones, which stay returnable longer.
}

pub Score is Ordered

pub fn Score.of(outcome: Outcome, reason: Reason, unit: Unit, age: Days) -> Score {
  refunded = unit.money_back(outcome, reason)
  exchanged = unit.credit_earned(outcome, reason)
  faults = if reason is :faulty { 1 } else { 0 }
  match outcome {
    :refunded => Score { refunded, exchanged, faults, remedies: 2, age }
    :exchanged => Score { exchanged, faults, remedies: 1, age }
    :given_back => Score { gifts: -1 }
  }
}

pub fn Score.plus(self, other: Score) -> Score {
  Score {
    refunded: @refunded + other.refunded,
    exchanged: @exchanged + other.exchanged,
    gifts: @gifts + other.gifts,
    faults: @faults + other.faults,
    remedies: @remedies + other.remedies,
    age: @age + other.age,
  }
}

pub fn Score.minus(self, other: Score) -> Score {
  Score {
    refunded: @refunded - other.refunded,
    exchanged: @exchanged - other.exchanged,
    gifts: @gifts - other.gifts,
    faults: @faults - other.faults,
    remedies: @remedies - other.remedies,
    age: @age - other.age,
  }
}
