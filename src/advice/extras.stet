// What a customer could bring beside the things that are on the counter.
import ../plan { Visit }
import ../policy { Item, Name }

// A spare is one more of a product, for when the first would be taken as some other purchase.
pub type Extra = receipt(Name) | piece(Name) | gift(Name) | spare(Name)

pub fn Extra.product(self) -> Str? {
  if self is :piece(name) | :gift(name) | :spare(name) { name } else { none }
}

// The same visit, with the extras on the counter too, and their products sealed.
pub fn with_extras(visit: Visit, extras: [Extra]) -> Visit {
  Visit {
    ..visit,
    receipts: visit.receipts + extras.filter_map(receipt_in),
    items: visit.items + extras.filter_map(item_in),
  }
}

fn receipt_in(extra: Extra) -> Name? {
  if extra is :receipt(receipt) { receipt } else { none }
}

fn item_in(extra: Extra) -> Item? {
  :piece(product) | :gift(product) | :spare(product) = extra else return none
  Item { product, condition: :sealed, reason: :unwanted }
}

// Lists that differ only in order come out the same.
pub fn in_one_order(extras: [Extra]) -> List<Extra> {
  extras.sorted_by(extra => match extra {
    :receipt(name) => (0, name[..])
    :piece(name) => (1, name[..])
    :gift(name) => (2, name[..])
    :spare(name) => (3, name[..])
  })
}

// At the counter, it makes no difference why a product was asked for.
pub type Thing = receipt(Name) | product(Name)
pub type Things = Map<Thing, Int>

pub fn things_in(extras: [Extra]) -> Things {
  var things = Map<Thing, Int>()
  for extra in extras { things.increment(thing_of(extra)) }
  things
}

pub fn thing_of(extra: Extra) -> Thing {
  match extra {
    :receipt(receipt) => :receipt(receipt)
    :piece(product) | :gift(product) | :spare(product) => :product(product)
  }
}

// Whether the extras have as many of each thing as are wanted.
pub fn has_enough(extras: [Extra], wanted: [Extra]) -> Bool {
  things = things_in(extras)
  things_in(wanted).all((thing, count) => count <= count_of(things, thing))
}

pub fn count_of(things: Things, thing: Thing) -> Int { things.get(thing) else 0 }

// Whether the whole has all of the part, and more.
pub fn is_part_of(part: [Extra], whole: [Extra]) -> Bool {
  part.size < whole.size and has_enough(whole, part)
}
