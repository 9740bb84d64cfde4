// Who goes first in each round.
import ./division { count_of, Goods }
import ./share { Need, Share }
import ./words { Item, Name, Quantity }

// How a household did for an item that it didn't get all of. Substitutes don't make up for it.
pub data Shortfall {
  own: Quantity,
  total: Quantity,
  deliveries_without: Size,  // How many in a row have brought it none of the item.
}

// A household's shortfalls at the last delivery that it ordered from.
pub type History = Map<Item, Shortfall>

pub type Favour = short_of_it(Shortfall) | short_of_another | not_short

pub data Turn {
  need: Need,
  favour: Favour,
  misses: Size = 0,  // The household's misses on earlier items, among lines with the same mark.
  seat: Size,        // This settles a tie, and moves round from week to week.
}

pub fn favour(history: History, item: Item) -> Favour {
  claim (result is :short_of_it(_)) == history.has(item)
  claim (result is :not_short) == history.is_empty()
  claim if result is :short_of_it(shortfall) { history.get(item) == shortfall }

  if history.get(item) is some(shortfall) { return :short_of_it(shortfall) }
  if history.is_empty() { :not_short } else { :short_of_another }
}

pub fn next_history(history: History, shares: [Share]) -> History {
  claim is_history_after(result, history, shares)

  var next = History()
  for at, share in shares {
    invariant is_history_after(next, history, shares[..at])

    if share.own == share.need.wanted { continue }
    before = history.get(share.need.item)?.deliveries_without else 0
    deliveries_without = if share.own == 0 { before + 1 } else { 0 }
    next[share.need.item] = Shortfall { own: share.own, total: share.total, deliveries_without }
  }

  next
}

// Each line that was short of the item itself is remembered, as it was packed, and nothing else is.
pub spec fn is_history_after(next: History, history: History, shares: [Share]) -> Bool {
  (every share in shares { share.own == share.need.wanted or next.has(share.need.item) })
    and every item, shortfall in next {
      any share in shares {
        share.need.item == item and records(shortfall, share, history)
      }
    }
}

pub spec fn records(shortfall: Shortfall, share: Share, history: History) -> Bool {
  run = if share.own > 0 {
    0
  } else {
    1 + (history.get(share.need.item)?.deliveries_without else 0)
  }

  share.own < share.need.wanted
    and shortfall.own == share.own
    and shortfall.total == share.total
    and shortfall.deliveries_without == run
}

// Fills in each turn's misses, by settling the items in the catalog's order. An item's first units
// go out in turn before any other use of it, so the turns past its count miss.
pub fn count_misses(edit turns: [Turn], arrived: Goods) {
  var by_item = Map<Item, List<Size>>(), missed = Map<(Name, Bool), Int>()
  for at, turn in turns { by_item.get_or_insert(turn.need.item, []).push(at) }

  for item in by_item.keys().sorted() {
    for at in by_item[item] {
      turns[at].misses = missed.get(tally_of(turns[at].need)) else 0
    }

    for place, at in by_item[item].sorted_by(at => rank(turns[at])) {
      if place >= count_of(arrived, item) { missed.increment(tally_of(turns[at].need)) }
    }
  }
}

// A household's missed essentials and its missed optional lines are counted apart.
fn tally_of(need: Need) -> (Name, Bool) { (need.household, need.is_essential) }

pub fn in_order(turns: [Turn]) -> List<Turn> {
  claim is_permutation(result, turns)
  claim every later in 0..result.size {
    every earlier in 0..later { not is_owed_more(result[later], result[earlier]) }
  }

  // Whoever has missed more is never behind someone who needs the item no more than they do,
  // unless that household was shorter of its item last time.
  claim every i, mine in result {
    every theirs in result[..i] {
      if mine.misses > theirs.misses and (mine.need.is_essential or not theirs.need.is_essential) {
        was_shorter(theirs.favour, mine.favour)
      }
    }
  }

  turns.sorted_by(turn => rank(turn))
}

spec fn is_owed_more(one: Turn, other: Turn) -> Bool {
  if one.need.is_essential != other.need.is_essential { return one.need.is_essential }
  if was_shorter(one.favour, other.favour) { return true }
  if was_shorter(other.favour, one.favour) { return false }
  if one.misses != other.misses { return one.misses > other.misses }
  if one.favour is :short_of_another and other.favour is :not_short { return true }
  if one.favour is :not_short and other.favour is :short_of_another { return false }
  one.seat < other.seat
}

// Of the item itself.
spec fn was_shorter(one: Favour, other: Favour) -> Bool {
  :short_of_it(mine) = one else return false
  :short_of_it(theirs) = other else return true
  if mine.own != theirs.own { return mine.own < theirs.own }
  if mine.deliveries_without != theirs.deliveries_without {
    return mine.deliveries_without > theirs.deliveries_without
  }

  mine.total < theirs.total
}

// A shortfall is ranked by how little came, and not by how much was missing, or a household could
// get ahead by ordering more than it needs.
fn rank(turn: Turn) -> (Bool, (Int, Int, Int, Int), Int, Bool, Int) {
  last_time: (Int, Int, Int, Int) = match turn.favour {
    :short_of_it(last) => (0, last.own, -last.deliveries_without, last.total)
    :short_of_another | :not_short => (1, 0, 0, 0)
  }

  (not turn.need.is_essential, last_time, -turn.misses, turn.favour is :not_short, turn.seat)
}
