// Who goes first in each round.
part proofs/turns

import codec
import sha256
import ./division { count_of, Goods }
import ./share { Need, Share }
import ./words { Item, Name, Quantity, Week }

// How a household did for an item that it didn't get all of. Substitutes don't make up for it.
pub data Shortfall {
  own: Quantity,
  total: Quantity,
  deliveries_without: Size,  // How many in a row have brought it none of the item.
}

// A household's shortfalls at the last delivery that it ordered from.
pub type History = Map<Item, Shortfall>

pub type Favour = short_of_it(Shortfall) | short_of_another | not_short

pub data Turn {
  need: Need,
  favour: Favour,
  misses: Size = 0,  // The household's misses on earlier items, among lines with the same mark.
  seat: Size,        // The household's place in the week's draw, which settles a tie.
}

// The lowest lot wins a tie. Anyone can work one out, as README.md shows.
pub fn lot(name: Name, week: Week) -> Text { codec.hex(sha256.sha256("{name},{week}")) }

pub fn favour(history: History, item: Item) -> Favour {
  claim (result is :short_of_it(_)) == history.has(item)
  claim (result is :not_short) == history.is_empty()
  claim if result is :short_of_it(shortfall) { history.get(item) == shortfall }

  if history.get(item) is some(shortfall) { return :short_of_it(shortfall) }
  if history.is_empty() { :not_short } else { :short_of_another }
}

pub fn next_history(history: History, shares: [Share]) -> History {
  claim is_history_after(result, history, shares)

  var next = History()
  for at, share in shares {
    invariant is_history_after(next, history, shares[..at])

    if share.own == share.need.wanted { continue }
    before = history.get(share.need.item)?.deliveries_without else 0
    deliveries_without = if share.own == 0 { before + 1 } else { 0 }
    next[share.need.item] = Shortfall { own: share.own, total: share.total, deliveries_without }
  }

  next
}

// Each line that was short of the item itself is remembered, as it was packed, and nothing else is.
pub spec fn is_history_after(next: History, history: History, shares: [Share]) -> Bool {
  (every share in shares { share.own == share.need.wanted or next.has(share.need.item) })
    and every item, shortfall in next {
      any share in shares {
        share.need.item == item and records(shortfall, share, history)
      }
    }
}

pub spec fn records(shortfall: Shortfall, share: Share, history: History) -> Bool {
  run = if share.own > 0 {
    0
  } else {
    1 + (history.get(share.need.item)?.deliveries_without else 0)
  }

  share.own < share.need.wanted
    and shortfall.own == share.own
    and shortfall.total == share.total
    and shortfall.deliveries_without == run
}

// Fills in each turn's misses, by settling the items in the catalog's order. An item's first units
// go out in turn before any other use of it, so the turns past its count miss.
pub fn count_misses(edit turns: [Turn], arrived: Goods) {
  proved require has_no_ties(turns)
  claim never panics
  claim differs_only_in_misses(turns, old turns)
  claim every turn in turns { turn.misses == misses_before(turns, turn.need, arrived) }

  by_item = positions_by_item(turns)
  items = by_item.keys().sorted()
  prove every j in 0..items.size {
    every i in 0..j { items[i] < items[j] }
  }

  prove every turn in turns { items.has(turn.need.item) }
  var missed = Map<(Name, Bool), Int>()
  for done, item in items {
    invariant every turn in turns {
      if items[..done].has(turn.need.item) {
        turn.misses == misses_before(turns, turn.need, arrived)
      }
    }

    invariant every tally: (Name, Bool) {
      (missed.get(tally) else 0) == misses_on(turns, arrived, tally, items[..done])
    }

    spec before = turns
    prove every turn in turns { items[..done].has(turn.need.item) == (turn.need.item < item) }
    prove every i, turn in turns { by_item[item].has(i) == (turn.need.item == item) }
    fill_in(edit turns, by_item[item], missed)
    proof item_is_settled(turns, before, arrived, item, items[..done])
    proof positions_stay(turns, old turns, item)
    add_misses(edit missed, turns, item, by_item[item], arrived)
  }
}

fn positions_by_item(turns: [Turn]) -> Map<Item, List<Size>> {
  claim every item, positions in result { positions == positions_of(turns, item, turns.size) }
  claim every turn in turns { result.has(turn.need.item) }

  var by_item = Map<Item, List<Size>>()
  for at, turn in turns {
    invariant every item: Item { (by_item.get(item) else []) == positions_of(turns, item, at) }
    invariant every done in turns[..at] { by_item.has(done.need.item) }

    by_item.get_or_insert(turn.need.item, []).push(at)
  }

  by_item
}

// Gives each of an item's lines the misses that its household has so far.
fn fill_in(edit turns: [Turn], positions: [Size], missed: Map<(Name, Bool), Int>) {
  proved require every at in positions { at < turns.size }
  proved require every tally: (Name, Bool) { 0 <= (missed.get(tally) else 0) <= turns.size }
  claim never panics
  claim differs_only_in_misses(turns, old turns)
  claim every i, turn in turns {
    if positions.has(i) {
      turn.misses == (missed.get(tally_of(turn.need)) else 0)
    } else {
      identical(turn, (old turns)[i])
    }
  }

  for at in positions {
    turns[at].misses = missed.get(tally_of(turns[at].need)) else 0
  }
}

// Adds an item's misses to the tallies.
fn add_misses(
  edit missed: Map<(Name, Bool), Int>,
  turns: [Turn],
  item: Item,
  positions: [Size],
  arrived: Goods,
) {
  proved require has_no_ties(turns) and positions == positions_of(turns, item, turns.size)
  proved require every tally: (Name, Bool) { (missed.get(tally) else 0) <= turns.size }
  claim every tally: (Name, Bool) {
    (missed.get(tally) else 0)
      == ((old missed).get(tally) else 0) + misses_on(turns, arrived, tally, [item])
  }

  queue = positions.sorted_by(at => rank(turns[at]))
  prove is_permutation(queue, positions_of(turns, item, turns.size))
  prove every at in queue { at < turns.size and turns[at].need.item == item }
  prove positions.all_distinct(at => at)
  prove queue.all_distinct(at => at)
  prove every j in 0..queue.size {
    every i in 0..j { is_owed_more(turns[queue[i]], turns[queue[j]]) }
  }

  for place, at in queue {
    invariant every tally: (Name, Bool) {
      (missed.get(tally) else 0)
        == ((old missed).get(tally) else 0) + queue[..place].count(
          done => tally_of(turns[done].need) == tally and is_miss(turns, turns[done], arrived)
        )
    }

    proof place_in_queue(turns, item, queue, place)
    if place >= count_of(arrived, item) { missed.increment(tally_of(turns[at].need)) }
  }

  prove every tally: (Name, Bool) {
    queue.count(at => tally_of(turns[at].need) == tally and is_miss(turns, turns[at], arrived))
      == misses_on(turns, arrived, tally, [item])
  } by {
    count_by_positions(
      turns,
      item,
      queue,
      turn => tally_of(turn.need) == tally and is_miss(turns, turn, arrived),
    )
  }
}

// A household's missed essentials and its missed optional lines are counted apart.
fn tally_of(need: Need) -> (Name, Bool) { (need.household, need.is_essential) }

pub fn in_order(turns: [Turn]) -> List<Turn> {
  claim is_permutation(result, turns)
  claim is_in_order(result)

  // Whoever has missed more is never behind someone who needs the item no more than they do,
  // unless that household was shorter of its item last time.
  claim every i, mine in result {
    every theirs in result[..i] {
      if mine.misses > theirs.misses and (mine.need.is_essential or not theirs.need.is_essential) {
        was_shorter(theirs.favour, mine.favour)
      }
    }
  }

  turns.sorted_by(turn => rank(turn))
}

// ## The terms that the claims use

pub spec fn is_in_order(turns: [Turn]) -> Bool {
  every later in 0..turns.size {
    every earlier in 0..later { not is_owed_more(turns[later], turns[earlier]) }
  }
}

// The seats part any two lines for the same item.
pub spec fn has_no_ties(turns: [Turn]) -> Bool {
  turns.all_distinct(turn => (turn.need.item, turn.seat))
}

pub spec fn are_seated_by_lot(turns: [Turn], week: Week) -> Bool {
  every one in turns {
    every other in turns {
      if lot(one.need.household, week) < lot(other.need.household, week) { one.seat < other.seat }
    }
  }
}

pub spec fn differs_only_in_misses(turns: [Turn], before: [Turn]) -> Bool {
  turns.size == before.size
    and every i, turn in turns { identical(turn, Turn { ..before[i], misses: turn.misses }) }
}

pub spec fn misses_before(turns: [Turn], need: Need, arrived: Goods) -> Int {
  turns.count(other => counts_for(other.need, need) and is_miss(turns, other, arrived))
}

// A line counts its own household's misses, on earlier items with the same mark.
pub spec fn counts_for(missed: Need, need: Need) -> Bool {
  missed.household == need.household
    and missed.is_essential == need.is_essential
    and missed.item < need.item
}

// The item runs out before this turn.
pub spec fn is_miss(turns: [Turn], turn: Turn, arrived: Goods) -> Bool {
  place_of(turns, turn) >= count_of(arrived, turn.need.item)
}

pub spec fn place_of(turns: [Turn], turn: Turn) -> Int {
  turns.count(other => goes_before(other, turn))
}

pub spec fn goes_before(one: Turn, other: Turn) -> Bool {
  one.need.item == other.need.item and is_owed_more(one, other)
}

pub spec fn is_owed_more(one: Turn, other: Turn) -> Bool {
  if one.need.is_essential != other.need.is_essential { return one.need.is_essential }
  if was_shorter(one.favour, other.favour) { return true }
  if was_shorter(other.favour, one.favour) { return false }
  if one.misses != other.misses { return one.misses > other.misses }
  if one.favour is :short_of_another and other.favour is :not_short { return true }
  if one.favour is :not_short and other.favour is :short_of_another { return false }
  one.seat < other.seat
}

// Of the item itself.
pub spec fn was_shorter(one: Favour, other: Favour) -> Bool {
  :short_of_it(mine) = one else return false
  :short_of_it(theirs) = other else return true
  if mine.own != theirs.own { return mine.own < theirs.own }
  if mine.deliveries_without != theirs.deliveries_without {
    return mine.deliveries_without > theirs.deliveries_without
  }

  mine.total < theirs.total
}

// A shortfall is ranked by how little came, and not by how much was missing, or a household could
// get ahead by ordering more than it needs.
fn rank(turn: Turn) -> (Bool, (Int, Int, Int, Int), Int, Bool, Int) {
  last_time: (Int, Int, Int, Int) = match turn.favour {
    :short_of_it(last) => (0, last.own, -last.deliveries_without, last.total)
    :short_of_another | :not_short => (1, 0, 0, 0)
  }

  (not turn.need.is_essential, last_time, -turn.misses, turn.favour is :not_short, turn.seat)
}
