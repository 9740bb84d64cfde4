// Who goes first in each round.
import ./share { Need, Share }
import ./words { Item, Quantity }

// How a household did for an item that it didn't get all of. Substitutes don't make up for it.
pub data Shortfall {
  own: Quantity,
  total: Quantity,
  deliveries_without: Size,  // How many in a row have brought it none of the item.
}

// A household's shortfalls at the last delivery that it ordered from.
pub type History = Map<Item, Shortfall>

pub type Favour = short_of_it(Shortfall) | short_of_another | not_short

// `seat` settles a tie, and moves round from week to week.
pub data Turn { need: Need, favour: Favour, seat: Size }

pub fn favour(history: History, item: Item) -> Favour {
  claim (result is :short_of_it(_)) == history.has(item)
  claim (result is :not_short) == history.is_empty()

  if history.get(item) is some(shortfall) { return :short_of_it(shortfall) }
  if history.is_empty() { :not_short } else { :short_of_another }
}

pub fn next_history(history: History, shares: [Share]) -> History {
  var next = History()
  for share in shares {
    if share.own == share.need.wanted { continue }
    before = history.get(share.need.item)?.deliveries_without else 0
    deliveries_without = if share.own == 0 { before + 1 } else { 0 }
    next[share.need.item] = Shortfall { own: share.own, total: share.total, deliveries_without }
  }

  next
}

pub fn in_order(turns: [Turn]) -> List<Turn> {
  claim is_permutation(result, turns)
  claim every later in 0..result.size {
    every earlier in 0..later { not is_owed_more(result[later], result[earlier]) }
  }

  turns.sorted_by(turn => rank(turn))
}

spec fn is_owed_more(one: Turn, other: Turn) -> Bool {
  if one.need.is_essential != other.need.is_essential { return one.need.is_essential }
  match (one.favour, other.favour) {
    (:short_of_it(mine), :short_of_it(theirs)) => mine.own < theirs.own
    (:short_of_it(_), _) | (:short_of_another, :not_short) => true
    else => false
  }
}

// A shortfall is ranked by how little came, and not by how much was missing, or a household could
// get ahead by ordering more than it needs.
fn rank(turn: Turn) -> (Bool, Int, Int, Int, Int, Int) {
  is_optional = not turn.need.is_essential
  match turn.favour {
    :short_of_it(last) =>
      (is_optional, 0, last.own, -last.deliveries_without, last.total, turn.seat)
    :short_of_another => (is_optional, 1, 0, 0, 0, turn.seat)
    :not_short => (is_optional, 2, 0, 0, 0, turn.seat)
  }
}
