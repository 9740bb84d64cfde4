// The pairing covers as many essentials as it can, but it may put two of an item in one box while
// another household waits for its first. Then a unit changes hands, which covers just as many. The
// line that lost it may in turn be owed another of its substitutes, which a later turn was given.
//
// Each handover either puts an item in one more box, or moves a unit up the queue. So they run out.
import ./division { box_has_none, boxes_wait_for_firsts, no_box_adds_to, waits_fairly }
import ./pairing { Pick }
import ./share { Share }
import ./words { Item, Name }

// `from` is the turn that gives up the unit.
pub data Handover { from: Size, to: Pick }

// A line's call on a unit of an item. A box's first unit outranks any box's second, and otherwise
// the earlier place in the queue wins.
data Call { is_second: Bool, place: Size }

Call is Ordered

// `held` has the calls that each item's units went to, with the weakest last.
data Boxes { contents: Set<(Name, Item)>, held: Map<Item, List<Call>> }

// Returns handovers that are due now. Making them may bring more due. `queue` is the pairing's.
pub fn due(shares: [Share], queue: [Size]) -> List<Handover> {
  proved require every share in shares { share.total <= 1 }
  claim if result.is_empty() { boxes_wait_for_firsts(shares) }

  var places = Map<Size, Size>()
  for place, turn in queue { places[turn] = place }

  var boxes = boxes_of(shares, places), handovers = List<Handover>()
  spec at_first = boxes
  for turn, share in shares {
    invariant if handovers.is_empty() {
      identical(boxes, at_first) and every done in shares[..turn] { waits_fairly(shares, done) }
    }

    if not (share.need.is_essential and share.total == 0 and share.is_short()) { continue }
    for choice, item in share.need.substitutes {
      invariant if handovers.is_empty() {
        identical(boxes, at_first) and every done in share.need.substitutes[..choice] {
          if box_has_none(shares, share.need.household, done) { no_box_adds_to(shares, done) }
        }
      }

      weakest = boxes.held.get(item)?.last() else continue
      call = Call {
        is_second: boxes.contents.has((share.need.household, item)),
        place: places[turn],
      }

      if call < weakest {
        handovers.push(Handover { from: queue[weakest.place], to: Pick { turn, choice } })
        _ = boxes.held[item].pop()
        _ = boxes.contents.add((share.need.household, item))
        break
      }
    }
  }

  handovers
}

fn boxes_of(shares: [Share], places: Map<Size, Size>) -> Boxes {
  proved require every share in shares { share.total <= 1 }
  claim every household: Name {
    every item: Item {
      if result.contents.has((household, item)) { not box_has_none(shares, household, item) }
    }
  }

  claim every item: Item {
    no_box_adds_to(shares, item) or result.held.get(item)?.last()?.is_second == true
  }

  var contents = Set<(Name, Item)>(), held = Map<Item, List<Call>>()
  for turn, share in shares {
    invariant every done in shares[..turn] {
      done.own == 0 or contents.has((done.need.household, done.need.item))
    }

    if share.own > 0 { _ = contents.add((share.need.household, share.need.item)) }
  }

  for turn, share in shares {
    invariant every item: Item {
      every i, one in shares {
        if is_counted(one, item, i < turn) { contents.has((one.need.household, item)) }
      }
    }

    invariant every item: Item {
      has_second(held, item) or has_only_firsts(shares, item, turn)
    }

    item = share.only_substitute() else continue
    is_second = not contents.add((share.need.household, item))
    held.get_or_insert(item, []).push(Call { is_second, place: places[turn] })
  }

  prove every item: Item { has_second(held, item) or no_box_adds_to(shares, item) }
  spec unsorted = held
  for _, edit calls in held { calls.sort() }

  prove every item, calls in unsorted {
    held.has(item) and is_permutation(held[item], calls) and held[item].is_sorted()
  }

  Boxes { contents, held }
}

// ## What holds while the boxes are counted

// What was ordered is counted first, and then the substitutes in turn.
spec fn is_counted(share: Share, item: Item, is_reached: Bool) -> Bool {
  (share.own > 0 and share.need.item == item) or (is_reached and share.units_instead(item) > 0)
}

spec fn has_second(held: Map<Item, List<Call>>, item: Item) -> Bool {
  held.get(item) is some(calls) and calls.any(call => call.is_second)
}

spec fn has_only_firsts(shares: [Share], item: Item, turn: Int) -> Bool {
  every i, one in shares {
    every j, other in shares {
      if i < turn and i != j and one.need.household == other.need.household {
        one.units_instead(item) == 0 or not is_counted(other, item, j < turn)
      }
    }
  }
}
