// What a box costs. A bill isn't stored, since its list and its week's prices are, and can't
// change.
import ./money { Amount, Dollars, Prices }
import ./packing { PackingList }
import ./share { Share }
import ./words { Item, Quantity }

// Units of `packed`, which is either the item that was ordered or a substitute for it.
data Line { ordered: Item, packed: Item, units: Quantity, price: Amount }

fn Line.cost(self) -> Dollars { @price * @units }

pub fn total(list: PackingList, prices: Prices) -> Dollars {
  claim result.units == cents_for_box(list, prices)

  list.allotments.values().sum(allotment => cost_of(allotment.share, prices))
}

fn cost_of(share: Share, prices: Prices) -> Dollars {
  claim result.units == cents_for_share(share, prices)

  lines_of(share, prices).sum(line => line.cost())
}

pub spec fn cents_for_box(list: PackingList, prices: Prices) -> Int {
  list.allotments.values().sum(line => cents_for_share(line.share, prices))
}

pub spec fn cents_for_share(share: Share, prices: Prices) -> Int {
  own_price = cents_each(prices, share.need.item)
  share.own * own_price
    + share.instead.entry_list().sum(it => it.value * min(cents_each(prices, it.key), own_price))
}

pub spec fn cents_each(prices: Prices, item: Item) -> Int { prices.get(item)?.units else 0 }

// The item's own units, and then its substitutes, best first.
fn lines_of(share: Share, prices: Prices) -> List<Line> {
  claim result.sum(line => line.units * line.price.units) == cents_for_share(share, prices)

  // Only the units in the box are billed, and none costs more than the item that was ordered.
  claim result.sum(line => line.units) == share.total
  claim every line in result { line.price.units <= cents_each(prices, share.need.item) }

  ordered = share.need.item
  price = price_of(prices, ordered)
  var lines = share.instead.entry_list().map(it => {
    Line { ordered, packed: it.key, units: it.value, price: min(price_of(prices, it.key), price) }
  })

  lines.sort_by(line => share.need.substitutes.find(line.packed) else panic("it was listed"))
  lines.insert(0, Line { ordered, packed: ordered, units: share.own, price })
  lines
}

fn price_of(prices: Prices, item: Item) -> Amount {
  prices.get(item) else panic("a billed week has a price for all that was wanted or arrived")
}

pub fn show(list: PackingList, prices: Prices) -> List<Text> {
  lines = list.shares().flat_map(share => lines_of(share, prices)).filter(line => line.units > 0)
  lines.map(describe) + ["total {money.show(total(list, prices))}"]
}

fn describe(line: Line) -> Text {
  replaced = if line.packed == line.ordered { "" } else { " for {line.ordered}" }
  "{line.units} {line.packed}{replaced} at {money.show(line.price)}: {money.show(line.cost())}"
}
