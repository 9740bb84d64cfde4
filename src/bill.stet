// What a box costs. A bill isn't stored, since its list and its week's prices are, and can't
// change.
import ./money { Amount, Dollars, Prices }
import ./packing { PackingList }
import ./share { Share }
import ./words { Item, Quantity }

// Units of `packed`, which is either the item that was ordered or a substitute for it.
data Line { ordered: Item, packed: Item, units: Quantity, price: Amount }

fn Line.cost(self) -> Dollars { @price * @units }

pub fn total(list: PackingList, prices: Prices) -> Dollars {
  list.shares().sum(share => lines_of(share, prices).sum(line => line.cost()))
}

// The item's own units, and then its substitutes, best first.
fn lines_of(share: Share, prices: Prices) -> List<Line> {
  ordered = share.need.item
  var packed = share.instead.map((item, units) => (item, units))
  packed.sort_by(
    ((item, _)) => share.need.substitutes.find(item)
      else panic("a share has only listed substitutes")
  )
  packed.insert(0, (ordered, share.own))
  packed.filter(((_, units)) => units > 0).map(((item, units)) => {
    Line {
      ordered,
      packed: item,
      units,
      price: min(price_of(prices, item), price_of(prices, ordered)),
    }
  })
}

fn price_of(prices: Prices, item: Item) -> Amount {
  prices.get(item) else panic("a billed week has a price for all that was wanted or arrived")
}

pub fn show(list: PackingList, prices: Prices) -> List<Text> {
  lines = list.shares().flat_map(share => lines_of(share, prices))
  lines.map(describe) + ["total {money.show(total(list, prices))}"]
}

fn describe(line: Line) -> Text {
  replaced = if line.packed == line.ordered { "" } else { " for {line.ordered}" }
  "{line.units} {line.packed}{replaced} at {money.show(line.price)}: {money.show(line.cost())}"
}
