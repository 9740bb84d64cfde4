// The pairing covers as many essentials as it can, but it may put two of an item in one box while
// another household waits for its first. Then a unit changes hands, which covers just as many. The
// line that lost it may in turn be owed another of its substitutes, which a later turn was given.
//
// Each handover either puts an item in one more box, or moves a unit up the queue. So they run out.
part proofs/handover

import ./division { box_has_none, boxes_wait_for_firsts, no_box_adds_to, waits_fairly }
import ./pairing { is_waiting, item_of, Pick }
import ./share { Share }
import ./words { Item, Name }

// `from` is the turn that gives up the unit.
pub data Handover { from: Size, to: Pick }

// A line's call on a unit of an item. A box's first unit outranks any box's second, and otherwise
// the earlier place in the queue wins.
data Call { is_second: Bool, place: Size }

Call is Ordered

// `held` has the calls that each item's units went to, with the weakest last.
data Boxes { contents: Set<(Name, Item)>, held: Map<Item, List<Call>> }

// The pairing's queue, with each turn's place in it.
pub type Queue { pub readonly turns: List<Size>, places: Map<Size, Size> }
  claim every turn, place in @places { @turns.get(place) == turn }
  claim every turn in @turns { @places.has(turn) }

pub fn Queue.new(take turns: List<Size>) -> Queue {
  claim result.turns == turns

  var places = Map<Size, Size>()
  for place, turn in turns { places[turn] = place }

  Queue { turns, places }
}

// Returns handovers that are due now. Making them may bring more due.
pub fn due(shares: [Share], queue: Queue) -> List<Handover> {
  proved require every share in shares { share.total <= 1 }
  proved require has_every_call(queue, shares)
  claim terminates
  claim never panics
  claim if result.is_empty() { boxes_wait_for_firsts(shares) }
  claim can_be_made(result, shares)
  claim result.is_empty()
    or is_progress(after(unit_of_each(shares), result, shares), unit_of_each(shares), queue)

  var boxes = boxes_of(shares, queue), handovers = List<Handover>()
  proof batch_begins(boxes, shares, queue)
  spec at_first = boxes
  for turn, share in shares {
    invariant if handovers.is_empty() {
      identical(boxes, at_first) and every done in shares[..turn] { waits_fairly(shares, done) }
    }

    invariant is_batch(handovers, boxes, shares, queue, turn)

    spec (earlier, earlier_boxes) = (handovers, boxes)
    proof batch_moves_on(handovers, boxes, shares, queue, turn)
    if not share.is_waiting_essential() { continue }
    for choice, item in share.need.substitutes {
      invariant if handovers.is_empty() {
        identical(boxes, at_first) and every done in share.need.substitutes[..choice] {
          if box_has_none(shares, share.need.household, done) { no_box_adds_to(shares, done) }
        }
      }

      invariant identical(handovers, earlier) and identical(boxes, earlier_boxes)

      weakest = boxes.held.get(item)?.last() else continue
      proof weakest_is_held(handovers, boxes, shares, queue, turn, item)
      call = Call {
        is_second: boxes.contents.has((share.need.household, item)),
        place: queue.places[turn],
      }

      if call < weakest {
        handovers.push(Handover { from: queue.turns[weakest.place], to: Pick { turn, choice } })
        _ = boxes.held[item].pop()
        _ = boxes.contents.add((share.need.household, item))
        proof batch_goes_on(handovers, boxes, earlier, earlier_boxes, shares, queue, turn, choice)
        break
      }
    }
  }

  handovers
}

fn boxes_of(shares: [Share], queue: Queue) -> Boxes {
  proved require every share in shares { share.total <= 1 }
  proved require has_every_call(queue, shares)
  claim terminates
  claim never panics
  claim every share in shares {
    if unit_of(share) is some(unit) { result.contents.has(unit) }
  }

  claim every item, calls in result.held {
    calls.is_sorted() and are_calls_on(calls, item, shares, queue, shares.size)
  }

  claim every household: Name {
    every item: Item {
      if result.contents.has((household, item)) { not box_has_none(shares, household, item) }
    }
  }

  claim every item: Item {
    no_box_adds_to(shares, item) or result.held.get(item)?.last()?.is_second == true
  }

  var contents = Set<(Name, Item)>(), held = Map<Item, List<Call>>()
  for turn, share in shares {
    invariant every done in shares[..turn] {
      done.own == 0 or contents.has((done.need.household, done.need.item))
    }

    invariant every unit in contents {
      any one in shares { one.own > 0 and unit == (one.need.household, one.need.item) }
    }

    if share.own > 0 { _ = contents.add((share.need.household, share.need.item)) }
  }

  for turn, share in shares {
    invariant every item: Item {
      every i, one in shares {
        if is_counted(one, item, i < turn) { contents.has((one.need.household, item)) }
      }
    }

    invariant every item: Item {
      has_second(held, item) or no_second_is_counted(shares, item, turn)
    }

    invariant every unit in contents {
      any i, one in shares {
        one.need.household == unit.0 and is_counted(one, unit.1, i < turn)
      }
    }

    invariant every item, calls in held { are_calls_on(calls, item, shares, queue, turn) }

    item = share.only_substitute() else continue
    is_second = not contents.add((share.need.household, item))
    prove is_second == is_a_second(shares, turn, item)
    held.get_or_insert(item, []).push(Call { is_second, place: queue.places[turn] })
  }

  prove every item: Item { has_second(held, item) or no_box_adds_to(shares, item) }
  spec unsorted = held
  for _, edit calls in held { calls.sort() }

  prove every item, calls in unsorted {
    held.has(item) and is_permutation(held[item], calls) and held[item].is_sorted()
  }

  Boxes { contents, held }
}

// ## The terms that the claims use

// The queue has each line that holds a substitute, or waits for one that another line holds.
pub spec fn has_every_call(queue: Queue, shares: [Share]) -> Bool {
  every item: Item {
    every i, holder in shares {
      if holder.units_instead(item) > 0 {
        queue.turns.has(i) and every j, share in shares {
          if is_waiting(share) and share.need.substitutes.has(item) { queue.turns.has(j) }
        }
      }
    }
  }
}

// Each is from a line that has the item to one that's waiting for it, and no line is in two.
pub spec fn can_be_made(handovers: [Handover], shares: [Share]) -> Bool {
  handovers.all_distinct(one => one.from)
    and handovers.all_distinct(one => one.to.turn)
    and every one in handovers {
      item_of(shares, one.to.turn, one.to.choice) is some(item)
        and is_waiting(shares[one.to.turn])
        and one.from < shares.size
        and shares[one.from].units_instead(item) > 0
    }
}

// A line's only unit, as the box that it's in and its item.
pub type Unit = (Name, Item)

pub spec fn unit_of(share: Share) -> Unit? {
  if share.own > 0 { return (share.need.household, share.need.item) }
  (
    share.need.household,
    try share.need.substitutes.first_where(item => share.units_instead(item) > 0),
  )
}

pub spec fn unit_of_each(shares: [Share]) -> [Unit?] { shares.map(share => unit_of(share)) }

pub spec fn after(units: [Unit?], handovers: [Handover], shares: [Share]) -> [Unit?] {
  claim result.size == units.size

  last = handovers.last() else return units
  moved(after(units, handovers[..handovers.size - 1], shares), last, shares)
}

pub spec fn moved(units: [Unit?], one: Handover, shares: [Share]) -> [Unit?] {
  item = item_of(shares, one.to.turn, one.to.choice) else return units
  if max(one.from, one.to.turn) >= units.size { return units }
  units
    .with_item_at(one.from, none)
    .with_item_at(one.to.turn, some((shares[one.to.turn].need.household, item)))
}

// Either fewer units are a box's second, or as many are and they've moved up the queue.
pub spec fn is_progress(units: [Unit?], before: [Unit?], queue: Queue) -> Bool {
  seconds(units) < seconds(before)
    or (seconds(units) == seconds(before)
      and places_held(units, queue) < places_held(before, queue))
}

pub spec fn seconds(units: [Unit?]) -> Int {
  claim result >= 0

  if units.size == 0 { return 0 }
  (others, last) = (units[..units.size - 1], units[units.size - 1])
  seconds(others) + Int(last is not none and others.has(last))
}

pub spec fn places_held(units: [Unit?], queue: Queue) -> Int {
  claim result >= 0

  range_list(0, units.size)
    .sum(turn => if units.get(turn) is some(some(_)) { queue.place_of(turn) } else { 0 })
}

spec fn Queue.place_of(self, turn: Int) -> Int {
  if Size.of(turn) is some(at) { @places.get(at) else 0 } else { 0 }
}
