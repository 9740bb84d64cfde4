import ./helpers { new_shop }

test "a proposal is current until it's confirmed, or a price or a count withdraws it" {
  var shop = new_shop()
  shop.run("ann", ["SET milk 2"])
  life: List<(Text, Status)> = [
    ("CLOSE 1", :undivided),
    ("ARRIVED milk 2", :undivided),
    ("PRICE milk 4.00", :undivided),
    ("PROPOSE", :current(1)),
    ("PROPOSE", :current(1)),
    ("DAMAGED ann milk 1 1", :current(2)),
    ("PRICE milk 3.00", :withdrawn_by_price),
    ("PRICE milk 2.00", :withdrawn_by_price),
    ("ARRIVED milk 2 1 2", :undivided),
    ("PROPOSE", :current(3)),
    ("ARRIVED milk 1 1 3", :undivided),
    ("PRICE milk 1.00", :undivided),
    ("PROPOSE", :current(4)),
    ("PRICE milk 0.50", :withdrawn_by_price),
    ("PROPOSE", :current(5)),
    ("CONFIRM 5", :undivided),
  ]
  for (line, expected) in life {
    shop.run("keeper", [line])
    expect status(shop.state) == expected
  }
}
