// What one household is given for one line of its order.
import bytes { Bytes }
import ./words { Item, Name, Quantity }

// One line of one household's order, as it stood at the cutoff.
pub data Need {
  household: Name,
  item: Item,
  wanted: Quantity,
  is_essential: Bool,
  substitutes: List<Item>,  // Best first.
}

pub type Share {
  pub readonly need: Need,
  pub readonly own: Quantity = 0,  // Units of the item that was ordered.
}
  // Nobody is given more than they asked for.
  claim @own <= @need.wanted

pub Share is Bytes, Equal

pub fn Share.new(need: Need) -> Share { Share { need } }

pub fn Share.is_short(self) -> Bool { @own < @need.wanted }

pub spec fn Share.units_of(self, item: Item) -> Int {
  if @need.item == item { @own } else { 0 }
}

pub fn Share.add_own(edit self) {
  require @is_short()

  @own += 1
}
