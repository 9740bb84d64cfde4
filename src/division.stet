// Shares out a delivery in README.md's four rounds.
//
// A round keeps the shares even by raising them one level at a time. A level is a number of units,
// and raising the shares to it is one pass over the turns, in which each gains at most one.
part proofs/division

import ./handover { unit_of_each }
import ./pairing
import ./share { Need, Share }
import ./words { Count, Item, Name }

const top_level = words.max_quantity

pub type Goods = Map<Item, Count>

pub fn count_of(goods: Goods, item: Item) -> Count { goods.get(item) else 0 }

// `needs` are in turn order. Returns a share for each.
pub fn divide(needs: [Need], arrived: Goods) -> List<Share> {
  claim terminates
  claim never panics
  claim result.size == needs.size and every i, need in needs { result[i].need == need }

  // No more is packed than arrived.
  claim every item: Item { packed(result, item) <= count_of(arrived, item) }

  // Nobody has a second unit of an item while someone who ordered it has none.
  claim every waiting in result {
    if waiting.need.wanted > 0 and waiting.own == 0 { nobody_has_two(result, waiting.need.item) }
  }

  // Nor can they get one by another line of their order, as a substitute.
  claim every waiting in result {
    if waiting.need.wanted > 0 and waiting.own == 0 {
      every other in result { other.units_instead(waiting.need.item) == 0 }
    }
  }

  // No line has two of a substitute while someone who listed it has nothing for an essential.
  claim every waiting in result {
    if waiting.need.is_essential and waiting.need.wanted > 0 and waiting.total == 0 {
      every item in waiting.need.substitutes { nobody_has_two(result, item) }
    }
  }

  // Nor can a box make up two from different lines, unless the waiting household has one already.
  claim boxes_wait_for_firsts(result)

  claim follows_turns(result)
  claim substitutes_are_even(result)

  // Nobody goes short, or gets a substitute, while what they ordered is left over.
  claim every share in result {
    if share.own < share.need.wanted {
      packed(result, share.need.item) == count_of(arrived, share.need.item)
    }
  }

  // Nobody goes short while one of their substitutes is left over.
  claim every share in result {
    if share.total < share.need.wanted {
      every item in share.need.substitutes { packed(result, item) == count_of(arrived, item) }
    }
  }

  var division = Division { arrived, left: arrived, shares: needs.map(need => Share(need)) }
  division.share_first_units()
  division.cover_essentials()
  division.share_further_units()
  division.share_leftovers()
  division.shares
}

// ## The terms that the claims use

pub spec fn packed(shares: [Share], item: Item) -> Int { shares.sum(share => share.units_of(item)) }

pub spec fn nobody_has_two(shares: [Share], item: Item) -> Bool {
  every share in shares { share.units_of(item) <= 1 }
}

pub spec fn boxes_wait_for_firsts(shares: [Share]) -> Bool {
  every share in shares { waits_fairly(shares, share) }
}

pub spec fn waits_fairly(shares: [Share], waiting: Share) -> Bool {
  if waiting.need.is_essential and waiting.need.wanted > 0 and waiting.total == 0 {
    every item in waiting.need.substitutes {
      if box_has_none(shares, waiting.need.household, item) { no_box_adds_to(shares, item) }
    }
  }
}

pub spec fn box_has_none(shares: [Share], household: Name, item: Item) -> Bool {
  every share in shares {
    share.need.household != household or share.units_of(item) == 0
  }
}

// Where a line has the item as a substitute, no other line in the same box has any of it.
pub spec fn no_box_adds_to(shares: [Share], item: Item) -> Bool {
  every i, one in shares {
    every j, other in shares {
      if i != j and one.need.household == other.need.household and one.units_instead(item) > 0 {
        other.units_of(item) == 0
      }
    }
  }
}

// The line has nothing, and its box has none of its substitutes.
spec fn is_left_out(shares: [Share], share: Share) -> Bool {
  share.need.wanted > 0
    and share.total == 0
    and every item in share.need.substitutes { box_has_none(shares, share.need.household, item) }
}

// Any unit of the item that a line has gained is the only one in its box.
spec fn adds_only_firsts(shares: [Share], before: [Share], item: Item) -> Bool {
  shares.size == before.size and every i, one in shares {
    if one.units_of(item) > before[i].units_of(item) {
      one.units_of(item) == 1 and every j, other in shares {
        i == j or other.need.household != one.need.household or other.units_of(item) == 0
      }
    }
  }
}

// Someone who is short of an item has as many of it as anyone whose turn is later, and at most one
// fewer than anyone whose turn is earlier.
pub spec fn follows_turns(shares: [Share]) -> Bool {
  every i, short in shares {
    every j, other in shares {
      if short.own < short.need.wanted and other.need.item == short.need.item {
        other.own <= short.own + if j < i { 1 } else { 0 }
      }
    }
  }
}

// A substitute never takes someone more than one unit past another who is short and listed it.
spec fn substitutes_are_even(shares: [Share]) -> Bool {
  every short in shares {
    every item in short.need.substitutes {
      every other in shares {
        if short.is_short() and other.units_instead(item) > 0 {
          other.own + other.units_instead(item) <= short.total + 1
        }
      }
    }
  }
}

// ## A division in progress

type Division { arrived: Goods, left: Goods, shares: List<Share> }
  claim every item: Item {
    packed(@shares, item) + count_of(@left, item) == count_of(@arrived, item)
  }

// ## Round 1: one unit of each item that was ordered

fn Division.share_first_units(edit self) {
  proved require every share in @shares { share.total == 0 }
  claim never panics
  claim builds_on(self, old self) and follows_turns(@shares)
  claim every share in @shares { is_at_level(share, @left, 1) and share.total == share.own }

  @raise_with_ordered(1)
}

// Gives each share that is short a unit of the item that it ordered, while that lasts.
fn Division.raise_with_ordered(edit self, level: Int) {
  proved require level >= 1 and follows_turns(@shares)
  proved require every share in @shares { is_at_level(share, @left, level - 1) }
  claim never panics
  claim builds_on(self, old self) and follows_turns(@shares)
  claim every share in @shares { is_at_level(share, @left, level) }
  claim every i, share in @shares { identical(share.instead, (old @shares)[i].instead) }

  for turn in 0..@shares.size {
    invariant every i, share in @shares {
      is_at_level(share, @left, if i < turn { level } else { level - 1 })
    }

    share = @shares[turn]
    if share.is_short() and count_of(@left, share.need.item) > 0 { @give_own(turn) }
  }
}

// ## Round 2: a substitute for each essential that got nothing

// This comes before anyone's second unit, and is the only time that a substitute isn't from the
// leftovers.
fn Division.cover_essentials(edit self) {
  proved require follows_turns(@shares)
  proved require every share in @shares { is_at_level(share, @left, 1) }
  proved require every share in @shares { share.total == share.own }
  claim terminates
  claim never panics
  claim builds_on(self, old self) and follows_turns(@shares)
  claim every share in @shares { is_at_level(share, @left, 1) }
  claim every share in @shares {
    if share.need.is_essential { is_topped_up(share, @left, 1) }
  }

  claim boxes_wait_for_firsts(@shares)

  queue = handover.Queue(pairing.waiting_turns(@shares, @left))
  @give_picks(pairing.pick(@shares, @left))
  loop {
    invariant builds_on(self, old self) and follows_turns(@shares)
    invariant is_within_round_2(@shares)
    decreases (
      lines_without(@shares),
      handover.seconds(unit_of_each(@shares)),
      handover.places_held(unit_of_each(@shares), queue),
    )

    // The pairing should have left nothing to do. That's only tested, so the claim that essentials
    // are topped up rests on this.
    @top_up_essentials()

    proof queue_has_every_call(queue, self, old self)
    handovers = handover.due(@shares, queue)
    if handovers.is_empty() { return }
    @hand_over_all(handovers)
  }
}

fn Division.top_up_essentials(edit self) {
  proved require is_within_round_2(@shares)
  claim never panics
  claim builds_on(self, old self) and is_within_round_2(@shares)
  claim every i, share in @shares { share.own == (old @shares)[i].own }
  claim every share in @shares {
    if share.need.is_essential { is_topped_up(share, @left, 1) }
  }

  claim identical(@shares, old @shares) or lines_without(@shares) < lines_without(old @shares)

  for turn in 0..@shares.size {
    if @shares[turn].need.is_essential { @top_up(turn, 1) }
  }
}

fn Division.hand_over_all(edit self, handovers: [handover.Handover]) {
  proved require is_within_round_2(@shares) and handover.can_be_made(handovers, @shares)
  claim never panics
  claim only_moves_substitutes(self, old self) and is_within_round_2(@shares)
  claim lines_without(@shares) == lines_without(old @shares)
  claim unit_of_each(@shares) == handover.after(unit_of_each(old @shares), handovers, old @shares)

  for at, one in handovers {
    invariant only_moves_substitutes(self, old self) and is_within_round_2(@shares)
    invariant lines_without(@shares) == lines_without(old @shares)
    invariant unit_of_each(@shares)
      == handover.after(unit_of_each(old @shares), handovers[..at], old @shares)
    invariant every i, share in @shares {
      identical(share, (old @shares)[i])
        or any done in handovers[..at] { done.from == i or done.to.turn == i }
    }

    spec before = @shares
    prove every done in handovers[..at] {
      done.from != one.from
        and done.to.turn != one.from
        and done.from != one.to.turn
        and done.to.turn != one.to.turn
    }

    prove identical(@shares[one.from], (old @shares)[one.from])
      and identical(@shares[one.to.turn], (old @shares)[one.to.turn])
    @hand_over(one)
    prove handovers[..at + 1][..at] == handovers[..at]
    prove handover.moved(unit_of_each(before), one, before)
      == handover.moved(unit_of_each(before), one, old @shares)
  }
}

fn Division.hand_over(edit self, one: handover.Handover) {
  proved require is_within_round_2(@shares) and handover.can_be_made([one], @shares)
  claim never panics
  claim only_moves_substitutes(self, old self) and is_within_round_2(@shares)
  claim every i, share in @shares {
    i == one.from or i == one.to.turn or identical(share, (old @shares)[i])
  }

  claim lines_without(@shares) == lines_without(old @shares)
  claim unit_of_each(@shares) == handover.moved(unit_of_each(old @shares), one, old @shares)

  item = @shares[one.to.turn].need.substitutes[one.to.choice]
  prove @shares[one.from].units_of(item) == 1 and packed(@shares, item) >= 1
  @take_back(one.from, item)
  @give_substitute(one.to.turn, one.to.choice)
  proof handover.unit_is_held(@shares[one.from])
  proof handover.unit_is_held(@shares[one.to.turn])
}

fn Division.give_picks(edit self, picks: [pairing.Pick]) {
  proved require is_within_round_2(@shares) and pairing.can_be_given(picks, @shares, @left)
  claim never panics
  claim builds_on(self, old self) and is_within_round_2(@shares)
  claim every i, share in @shares { share.own == (old @shares)[i].own }

  for at, pick in picks {
    invariant builds_on(self, old self) and is_within_round_2(@shares)
    invariant every i, share in @shares { share.own == (old @shares)[i].own }
    invariant every later in picks[at..] { @shares[later.turn].total == 0 }
    invariant every item: Item {
      picks[at..].count(later => pairing.item_of(old @shares, later.turn, later.choice) == item)
        <= count_of(@left, item)
    }

    prove count_of(@left, @shares[pick.turn].need.substitutes[pick.choice]) > 0
    @give_substitute(pick.turn, pick.choice)
  }
}

// ## Round 3: the rest of each item that was ordered

fn Division.share_further_units(edit self) {
  proved require follows_turns(@shares)
  proved require every share in @shares { is_at_level(share, @left, 1) }
  claim never panics
  claim builds_on(self, old self) and follows_turns(@shares)
  claim every share in @shares { is_at_level(share, @left, top_level) }

  for level in 2..top_level + 1 {
    // Everyone who could have had a unit at each level has, which is what keeps the shares even.
    invariant every share in @shares { is_at_level(share, @left, level - 1) }

    @raise_with_ordered(level)
  }
}

// ## Round 4: what's left over, as substitutes

fn Division.share_leftovers(edit self) {
  proved require follows_turns(@shares)
  proved require is_ready_for_substitutes(self) and substitutes_are_even(@shares)
  claim never panics
  claim builds_on(self, old self) and follows_turns(@shares)
  claim is_ready_for_substitutes(self) and substitutes_are_even(@shares)
  claim every share in @shares { is_topped_up(share, @left, top_level) }

  // Rule 20.
  claim every share in @shares {
    if is_left_out(@shares, share) {
      every item in share.need.substitutes { adds_only_firsts(@shares, old @shares, item) }
    }
  }

  @share_first_substitutes()
  spec after_firsts = self

  // Level 1 serves the lines that waited.
  for level in 1..top_level + 1 {
    invariant builds_on(self, after_firsts) and follows_turns(@shares)
    invariant keeps_every_unit(@shares, after_firsts.shares)
    invariant is_ready_for_substitutes(self) and substitutes_are_even(@shares)
    invariant every share in @shares { is_topped_up(share, @left, level - 1) }

    @raise_with_substitutes(level)
  }
}

// Gives each line that has nothing the best of its substitutes that's left, unless its box has some
// of that already. Such a line waits, and doesn't try its next best.
fn Division.share_first_substitutes(edit self) {
  proved require follows_turns(@shares)
  proved require is_ready_for_substitutes(self) and substitutes_are_even(@shares)
  claim never panics
  claim builds_on(self, old self) and follows_turns(@shares)
  claim is_ready_for_substitutes(self) and substitutes_are_even(@shares)
  claim every item: Item { adds_only_firsts(@shares, old @shares, item) }
  claim every share in @shares {
    if is_left_out(@shares, share) { is_topped_up(share, @left, 1) }
  }

  var contents = contents_of(@shares)
  for turn in 0..@shares.size {
    invariant builds_on(self, old self) and follows_turns(@shares)
    invariant are_contents_of(contents, @shares)

    // Only first units go out. So a line that's passed over either waits, or has lost all of its
    // substitutes to those.
    invariant every item: Item { adds_only_firsts(@shares, old @shares, item) }
    invariant every i, share in @shares {
      i >= turn
        or is_topped_up(share, @left, 1)
        or any item in share.need.substitutes { contents.has((share.need.household, item)) }
    }

    share = @shares[turn]
    if share.total > 0 or not share.is_short() { continue }
    choice = share.need.substitutes.find_where(item => count_of(@left, item) > 0) else continue
    spec (before, earlier, item) = (@shares, contents, share.need.substitutes[choice])
    if not contents.add((share.need.household, share.need.substitutes[choice])) { continue }
    @give_substitute(turn, choice)
    prove adds_a_first(@shares, before, turn, item)
    proof first_is_alone(@shares, before, old @shares, turn, item)
    proof first_is_listed(contents, earlier, @shares, before, turn, item)
  }
}

// Each household, with each item that its box has some of.
fn contents_of(shares: [Share]) -> Set<(Name, Item)> {
  claim never panics
  claim are_contents_of(result, shares)

  var contents = Set<(Name, Item)>()
  for at, share in shares {
    invariant are_contents_of(contents, shares[..at])

    if share.own > 0 { _ = contents.add((share.need.household, share.need.item)) }
    spec earlier = contents
    for item, units in share.instead {
      invariant every unit: (Name, Item) {
        contents.has(unit)
          == (earlier.has(unit)
            or (unit.0 == share.need.household
              and share.units_instead(unit.1) > 0
              and not _rest.has(unit.1)))
      }

      if units > 0 { _ = contents.add((share.need.household, item)) }
    }
  }

  contents
}

// Ordered units count too, so someone with two of those gets no substitute until level 3.
fn Division.raise_with_substitutes(edit self, level: Int) {
  proved require level >= 1 and follows_turns(@shares)
  proved require is_ready_for_substitutes(self) and substitutes_are_even(@shares)
  proved require every share in @shares { is_topped_up(share, @left, level - 1) }
  claim never panics
  claim builds_on(self, old self) and follows_turns(@shares)
  claim is_ready_for_substitutes(self) and substitutes_are_even(@shares)
  claim every share in @shares { is_topped_up(share, @left, level) }
  claim keeps_every_unit(@shares, old @shares)

  for turn in 0..@shares.size {
    // The earlier turns have reached this level, and the rest are one behind.
    invariant every i, share in @shares {
      is_topped_up(share, @left, if i < turn { level } else { level - 1 })
    }

    @top_up(turn, level)
  }
}

// ## One unit at a time

// Gives a share that is below `level` a unit of the best of its substitutes that's left.
fn Division.top_up(edit self, turn: Size, level: Int) {
  proved require turn < @shares.size
  claim never panics
  claim builds_on(self, old self) and keeps_every_unit(@shares, old @shares)
  claim identical(@shares[turn], (old @shares)[turn])
    or @shares[turn].total > (old @shares)[turn].total
  claim every i, share in @shares { i == turn or identical(share, (old @shares)[i]) }
  claim @shares[turn].own == (old @shares)[turn].own
  claim @shares[turn].total <= max((old @shares)[turn].total, level)
  claim is_topped_up(@shares[turn], @left, min(level, (old @shares)[turn].total + 1))
  claim every item: Item {
    if @shares[turn].units_instead(item) != (old @shares)[turn].units_instead(item) {
      count_of(old @left, item) > 0 and @shares[turn].total <= level
    }
  }

  share = @shares[turn]
  if share.total >= level or not share.is_short() { return }
  choice = share.need.substitutes.find_where(item => count_of(@left, item) > 0) else return
  @give_substitute(turn, choice)
}

fn Division.give_own(edit self, turn: Size) {
  item = @shares[turn].need.item
  @left[item] = count_of(@left, item) - 1
  @shares[turn].add_own()
}

// `choice` is a position in the share's list of substitutes.
fn Division.give_substitute(edit self, turn: Size, choice: Size) {
  item = @shares[turn].need.substitutes[choice]
  @left[item] = count_of(@left, item) - 1
  @shares[turn].add_substitute(item)
}

fn Division.take_back(edit self, turn: Size, item: Item) {
  @shares[turn].take_back(item)
  @left[item] = count_of(@left, item) + 1
}
