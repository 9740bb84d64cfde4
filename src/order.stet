// One household's order. Other modules can change it only through these methods.
import bytes { Bytes }
import ./words { Item, Quantity }

// What a household has said about one item.
pub data Line {
  standing: Quantity = 0,
  this_week: Quantity? = none,  // Replaces `standing` until the next cutoff.
  is_essential: Bool = false,
  substitutes: List<Item> = [],  // Best first.
}

pub fn Line.wanted(self) -> Quantity { @this_week else @standing }

// The part of a line that carries on from week to week.
pub spec fn lasting(line: Line) -> Line { Line { ..line, this_week: none } }

pub type Order {
  pub readonly lines: Map<Item, Line> = Map(),
  pub readonly is_skipped: Bool = false,  // Until the next cutoff.
}

pub Order is Bytes, Equal

pub fn Order.new() -> Order { Order {} }

// The line for an item that isn't on the order. SKIP covers it too, in case it's added later.
pub fn Order.blank_line(self) -> Line {
  if @is_skipped { Line { this_week: 0 } } else { Line {} }
}

pub fn Order.line(self, item: Item) -> Line { @lines.get(item) else @blank_line() }

pub fn Order.items(self) -> List<Item> { @lines.keys().sorted() }

fn Order.put(edit self, item: Item, line: Line) {
  claim @line(item) == line
  claim every other: Item { other == item or @line(other) == (old self).line(other) }

  if line == @blank_line() { _ = @lines.swap_remove(item) } else { @lines[item] = line }
}

// ## The standing order

pub fn Order.set_standing(edit self, item: Item, quantity: Quantity) {
  @put(item, Line { ..@line(item), standing: quantity })
}

pub fn Order.set_essential(edit self, item: Item, is_essential: Bool) {
  @put(item, Line { ..@line(item), is_essential })
}

pub fn Order.set_substitutes(edit self, item: Item, substitutes: List<Item>) {
  @put(item, Line { ..@line(item), substitutes })
}

pub fn Order.drop(edit self, item: Item) { @put(item, @blank_line()) }

// ## Changes for one week

// A quantity of none goes back to the standing one.
pub fn Order.change_week(edit self, item: Item, quantity: Quantity?) {
  claim every any_item: Item {
    lasting(@line(any_item)) == lasting((old self).line(any_item))
  }

  claim @line(item).this_week == quantity
  claim every other: Item { other == item or @line(other) == (old self).line(other) }

  @put(item, Line { ..@line(item), this_week: quantity })
}

pub fn Order.skip_week(edit self) {
  claim every item: Item {
    @line(item) == Line { ..(old self).line(item), this_week: 0 }
  }

  claim @is_skipped

  @is_skipped = true
  for _, edit line in @lines { line.this_week = 0 }
}

pub fn Order.for_next_week(self) -> Order {
  var next = copy self
  next.forget_week()
  next
}

// Leaves exactly the standing order.
pub fn Order.forget_week(edit self) {
  claim every item: Item { @line(item) == lasting((old self).line(item)) }

  @is_skipped = false
  for _, edit line in @lines { line.this_week = none }
  @lines.retain((_, line) => line != Line {})
}
