import ./helpers { new_shop }

test "the line holds 500 households, and a removal makes room" {
  var shop = new_shop()
  for number in shop.state.households.size()..500 {
    _ = enrol(edit shop.state, Name("home-{number}"), "code")
  }

  expect shop.send("keeper", "ENROL di") == "ERR full: the line holds 500 households"
  shop.run("keeper", ["REMOVE cy", "ENROL di"])
}
