// What one household is given for one line of its order.
import bytes { Bytes }
import ./words { Item, Name, Quantity }

// One line of one household's order, as it stood at the cutoff.
pub data Need {
  household: Name,
  item: Item,
  wanted: Quantity,
  is_essential: Bool,
  substitutes: List<Item>,  // Best first.
}

pub type Share {
  pub readonly need: Need,
  pub readonly own: Quantity = 0,                     // Units of the item that was ordered.
  pub readonly instead: Map<Item, Quantity> = Map(),  // Units of each substitute.
  pub readonly total: Quantity = 0,
}
  claim @total == @own + @instead.values().sum()

  // Nobody is given more than they asked for, or a substitute that they didn't list.
  claim @total <= @need.wanted
  // allow(slow-guard): an order lists at most five substitutes for an item.
  claim every item, _ in @instead { @need.substitutes.has(item) }

pub Share is Bytes, Equal

pub fn Share.new(need: Need) -> Share { Share { need } }

pub fn Share.is_short(self) -> Bool { @total < @need.wanted }

// An essential that's wanted, and has nothing at all so far.
pub fn Share.is_waiting_essential(self) -> Bool {
  @need.is_essential and @total == 0 and @is_short()
}

pub spec fn Share.units_instead(self, item: Item) -> Int { @instead.get(item) else 0 }

pub spec fn Share.units_of(self, item: Item) -> Int {
  claim 0 <= @units_instead(item) <= @total - @own

  @units_instead(item) + if @need.item == item { @own } else { 0 }
}

pub fn Share.only_substitute(self) -> Item? {
  require @total <= 1
  claim every item: Item { (@units_instead(item) > 0) == (result == item) }

  @need.substitutes.first_where(item => @instead.get(item) == 1)
}

pub fn Share.add_own(edit self) {
  require @is_short()

  @own += 1
  @total += 1
}

pub fn Share.remove_own(edit self, units: Quantity) {
  require units <= @own

  @own -= units
  @total -= units
}

pub fn Share.add_substitute(edit self, item: Item) {
  require @is_short(), @need.substitutes.has(item)

  @instead.get_or_insert(item, 0) += 1
  @total += 1
}

// Takes back a share's only unit, which is a substitute.
pub fn Share.take_back(edit self, item: Item) {
  require @total == 1, @instead.get(item) == 1

  @instead.clear()
  @total = 0
}
